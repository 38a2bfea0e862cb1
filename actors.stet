// An actor runtime that shares a few threads among many bounded mailboxes, and restarts failed
// actors according to a tree of supervisors.

pub module

import ./policies

pub type Period = policies.Period

pub type Strategy = policies.Strategy
pub type Policy = policies.Policy
