// An actor runtime that shares a few threads among many bounded mailboxes, and restarts failed
// actors according to a tree of supervisors.

pub module

import ./policies
import ./supervision
import ./trees

pub type Period = policies.Period

pub type Strategy = policies.Strategy
pub type Policy = policies.Policy

pub type Tree<Role: Owned> = trees.Tree<Role>
pub type Address = trees.Address
pub type Supervisor = trees.Supervisor
pub type Capacity = trees.Capacity
pub type Restart = supervision.Restart
