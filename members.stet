// The actors that were added to a running system, from their adding until their ends.
//
// Each has a seat, which a later actor may get, with the next generation in its address. The seats
// under one supervisor are linked in order, so that one can leave however many siblings it has.

import ./trees { Address, Capacity, Supervisor, Tree }

type SeatNumber = u32

spec data Rank { value: Int }

// Only the generation means anything unless it's taken.
data Seat<Role: Owned> {
  is_taken: Bool = false,
  role: Role? = none,  // It's lent out while the actor starts.
  capacity: Capacity = 1,
  parent: Supervisor,
  generation: u32 = 0,
  previous: SeatNumber? = none,
  next: SeatNumber? = none,
  rank: ProofOnly<Rank> = proof_only(Rank { value: 0 }),
}

// One supervisor's members.
data Group { last: SeatNumber? = none, count: Size = 0, limit: Size? }

internal type Members<Role: Owned> {
  pub readonly built_count: Size,  // This is also the index in the first seat's addresses.
  groups: List<Group>,
  seats: List<Seat<Role>> = [],
  vacant: List<SeatNumber> = [],
  next_rank: ProofOnly<Rank> = proof_only(Rank { value: 0 }),
}
  claim @next_rank.value >= 0
  claim every seat in @seats { seat.generation > 0 }
  claim every seat in @seats {
    if seat.is_taken {
      seat.parent.index < @groups.size and 0 <= seat.rank.value < @next_rank.value
    }
  }

  // The links lead through all of a supervisor's members, in order of rank.
  claim every at, seat in @seats {
    if seat.is_taken and seat.previous is some(previous) {
      @seats.get(previous) is some(elder)
        and are_in_order(elder, seat)
        and elder.next is some(next)
        and next == at
    }
  }
  claim every at, seat in @seats {
    if seat.is_taken and seat.next is some(next) {
      @seats.get(next) is some(younger)
        and are_in_order(seat, younger)
        and younger.previous is some(previous)
        and previous == at
    }
  }
  claim every at, seat in @seats {
    every other_at, other in @seats {
      if are_siblings(other, seat) and other.rank.value <= seat.rank.value and other_at != at {
        seat.previous is some(previous)
          and @seats.get(previous) is some(elder)
          and other.rank.value <= elder.rank.value
      }
    }
  }
  claim every seat in @seats {
    if seat.is_taken {
      @groups.get(seat.parent.index)?.last is some(last)
        and @seats.get(last) is some(youngest)
        and seat.rank.value <= youngest.rank.value
    }
  }
  claim every index, group in @groups {
    if group.last is some(last) { @seats.get(last) is some(seat) and seat.is_under(index) }
  }
  claim every at, seat in @seats {
    if seat.is_taken and seat.next is none {
      @groups.get(seat.parent.index)?.last is some(last) and last == at
    }
  }

  // No supervisor has more members than its limit.
  claim every index, group in @groups { group.count == @count_under(index) }
  claim every group in @groups {
    if group.limit is some(limit) { group.count <= limit }
  }

  // Each seat that can be used again is on the list, once.
  claim every number in @vacant { number < @seats.size }
  claim every at, seat in @seats {
    @vacant.count(number => number == at)
      == Int(not seat.is_taken and seat.generation < u32.max_value())
  }

  claim every method {
    @built_count == old @built_count and @groups.size == old @groups.size
  }
  claim every method {
    every index, group in old @groups { @groups[index].limit == group.limit }
  }

internal fn Members.empty() -> Members<Role> {
  claim result.index_count() == 0

  Members { built_count: 0, groups: [] }
}

internal fn Members.of(tree: Tree<Role>) -> Members<Role> {
  claim result.built_count == tree.actors.size and result.seats.size == 0
  claim result.groups.size == tree.supervisors.size
  claim every index, entry in tree.supervisors {
    result.groups[index].limit == entry.policy.max_added
  }

  Members {
    built_count: tree.actors.size,
    groups: tree.supervisors.map(entry => Group { limit: entry.policy.max_added }),
  }
}

// Every address so far, built or added, has a smaller index than this.
internal fn Members.index_count(self) -> Size { @built_count + @seats.size }

// Returns the generation of the newest address that has this index.
internal fn Members.generation_at(self, index: Size) -> u32 {
  require index < @index_count()

  if index < @built_count { 0 } else { @seats[index - @built_count].generation }
}

internal fn Members.address_at(self, index: Size) -> Address {
  Address.new(u32(index), @generation_at(index))
}

internal fn Members.has(self, actor: Address) -> Bool {
  @seats.get(actor.index - @built_count) is some(seat)
    and seat.generation == actor.generation
    and seat.is_taken
}

internal fn Members.parent_of(self, actor: Address) -> Supervisor? {
  if @has(actor) { @seats[actor.index - @built_count].parent } else { none }
}

internal fn Members.capacity_of(self, actor: Address) -> Capacity? {
  if @has(actor) { @seats[actor.index - @built_count].capacity } else { none }
}

// Puts `role` in the place of a member's, and returns what was there.
internal fn Members.swap_role(edit self, actor: Address, take role: Role?) -> Role? {
  require @has(actor)

  claim identical(result, (old self).role_of(actor)) and identical(@role_of(actor), old role)
  claim every other: Address { @keeps_place_of(other, old self) }
  claim every other: Address {
    other == actor or identical(@role_of(other), (old self).role_of(other))
  }

  claim @index_count() == (old self).index_count()

  replace(edit @seats[actor.index - @built_count].role, role)
}

internal fn Members.has_supervisor(self, parent: Supervisor) -> Bool { parent.index < @groups.size }

internal fn Members.has_room_under(self, parent: Supervisor) -> Bool {
  require @has_supervisor(parent)

  claim result
    == if @groups[parent.index].limit is some(limit) {
      @count_under(parent.index) < limit
    } else {
      true
    }

  group = @groups[parent.index]
  group.count < (group.limit else return true)
}

// Gives a supervisor a new last member.
internal fn Members.add(
  edit self,
  parent: Supervisor,
  take role: Role,
  capacity: Capacity,
) -> Address {
  require @has_supervisor(parent) and @has_room_under(parent)

  // Its address has never been given before.
  claim not (old self).has_given(result) and @has_given(result) and not result.is_built()
  claim @parent_of(result) == parent and @capacity_of(result) == capacity
  claim @role_of(result) is some(kept) and identical(kept, old role)

  // It comes after all the others, and leaves them alone.
  claim every other: Address {
    if (old self).has(other) { @rank_of(other) < @rank_of(result) }
  }

  claim every other: Address {
    other == result
      or (@keeps_place_of(other, old self)
        and identical(@role_of(other), (old self).role_of(other)))
  }

  // There's only a new seat if no old one can be used.
  claim @index_count() == max((old self).index_count(), result.index + 1)
    and result.index <= (old self).index_count()
  claim @index_count() == (old self).index_count()
    or every seat in old @seats { seat.is_taken or seat.generation == u32.max_value() }

  number = @vacant.pop() else SeatNumber(@seats.size)
  if number == @seats.size { @seats.push(Seat { parent }) }

  edit group = @groups[parent.index]
  previous = replace(edit group.last, number)
  group.count += 1
  if previous is some(elder) { @seats[elder].next = number }

  generation = @seats[number].generation + 1
  @seats[number] = Seat {
    is_taken: true,
    role,
    capacity,
    parent,
    generation,
    previous,
    rank: @next_rank,
  }

  @next_rank = proof_only(Rank { value: @next_rank.value + 1 })
  Address.new(u32(@built_count + number), generation)
}

internal fn Members.remove(edit self, actor: Address) {
  require @has(actor)

  claim not @has(actor) and @has_given(actor) and @index_count() == (old self).index_count()
  claim every other: Address {
    other == actor
      or (@keeps_place_of(other, old self)
        and identical(@role_of(other), (old self).role_of(other)))
  }

  number = SeatNumber(actor.index - @built_count)
  (parent, previous, next) = (@seats[number].parent, @seats[number].previous, @seats[number].next)
  @seats[number].is_taken = false
  @seats[number].role = none

  edit group = @groups[parent.index]
  group.count -= 1
  if previous is some(elder) { @seats[elder].next = next }
  if next is some(younger) { @seats[younger].previous = previous } else { group.last = previous }

  // A seat that has run out of generations is never used again.
  if actor.generation < u32.max_value() { @vacant.push(number) }
}

// Returns a supervisor's members in order. If `first` is given, it begins with that one.
internal fn Members.under(self, parent: Supervisor, first: Address? = none) -> List<Address> {
  spec lowest = if first is some(actor) { @rank_of(actor) } else { 0 }

  require if first is some(actor) { @parent_of(actor) == parent }

  claim every other: Address {
    result.count_of(other) == Int(@parent_of(other) == parent and @rank_of(other) >= lowest)
  }

  var found = List<Address>(), at = @groups.get(parent.index)?.last
  while at is some(number) {
    invariant if at is some(next) {
      @seats.get(next) is some(seat) and seat.is_under(parent.index) and seat.rank.value >= lowest
    }

    invariant every other: Address {
      found.count_of(other) == Int(
        @parent_of(other) == parent
          and @rank_of(other) >= lowest
          and if at is some(next) { @rank_of(other) > @seats[next].rank.value }
      )
    }

    decreases if at is some(next) { @seats[next].rank.value + 1 } else { 0 }

    actor = @address_at(@built_count + number)
    found.push(actor)
    at = if first == actor { none } else { @seats[number].previous }
  }

  found.reverse()
  found
}

// A member that was added later has a higher rank.
internal spec fn Members.rank_of(self, actor: Address) -> Int {
  claim if @has(actor) { result >= 0 }

  if @seats.get(actor.index - @built_count) is some(seat) { seat.rank.value } else { 0 }
}

// Whether `add` has ever returned this address.
internal spec fn Members.has_given(self, actor: Address) -> Bool {
  @seats.get(actor.index - @built_count) is some(seat) and 0 < actor.generation <= seat.generation
}

internal spec fn Members.role_of(self, actor: Address) -> Role? {
  if @has(actor) { @seats[actor.index - @built_count].role } else { none }
}

// Whether all but its role is as it was for this address, member or not.
internal spec fn Members.keeps_place_of(self, actor: Address, before: Members<Role>) -> Bool {
  @has_given(actor) == before.has_given(actor)
    and @parent_of(actor) == before.parent_of(actor)
    and @capacity_of(actor) == before.capacity_of(actor)
    and if @has(actor) { @rank_of(actor) == before.rank_of(actor) }
}

spec fn Members.count_under(self, supervisor: Int) -> Int {
  @seats.count(seat => seat.is_under(supervisor))
}

spec fn Seat.is_under(self, supervisor: Int) -> Bool { @is_taken and @parent.index == supervisor }

spec fn are_siblings<Role: Owned>(a: Seat<Role>, b: Seat<Role>) -> Bool {
  a.is_taken and b.is_taken and a.parent == b.parent
}

spec fn are_in_order<Role: Owned>(elder: Seat<Role>, younger: Seat<Role>) -> Bool {
  are_siblings(elder, younger) and elder.rank.value < younger.rank.value
}
