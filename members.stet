// The actors that were added to a running system, from their adding until their ends.
//
// Each has a seat, which a later actor may get, with the next generation in its address. The seats
// under one supervisor are linked in order, so that one can leave however many siblings it has.

import ./trees { Address, Capacity, Supervisor, Tree }

// Leaving out the largest number keeps an optional one to four bytes.
type SeatNumber = u32 where it < 0xffff_ffff

spec data Rank { value: Int }

// Only the generation means anything unless it's taken.
data Seat<Role: Owned> {
  is_taken: Bool = false,
  role: Role? = none,  // It's lent out while the actor starts.
  capacity: Capacity = 1,
  parent: Supervisor,
  generation: u32 = 0,
  previous: SeatNumber? = none,
  next: SeatNumber? = none,
  rank: ProofOnly<Rank> = proof_only(Rank { value: 0 }),
}

// One supervisor's members.
data Group { last: SeatNumber? = none, count: Size = 0, limit: Size? }

internal type Members<Role: Owned> {
  pub readonly built_count: Size,  // This is also the index in the first seat's addresses.
  groups: List<Group>,
  seats: List<Seat<Role>> = [],
  vacant: List<SeatNumber> = [],
  next_rank: ProofOnly<Rank> = proof_only(Rank { value: 0 }),
}

internal fn Members.empty() -> Members<Role> { Members { built_count: 0, groups: [] } }

internal fn Members.of(tree: Tree<Role>) -> Members<Role> {
  Members {
    built_count: tree.actors.size,
    groups: tree.supervisors.map(entry => Group { limit: entry.policy.max_added }),
  }
}

// Every address so far, built or added, has a smaller index than this.
internal fn Members.index_count(self) -> Size { @built_count + @seats.size }

// Returns the newest address that has this index.
internal fn Members.address_at(self, index: Size) -> Address {
  require index < @index_count()

  Address.new(
    u32(index),
    if index < @built_count { 0 } else { @seats[index - @built_count].generation },
  )
}

internal fn Members.has(self, actor: Address) -> Bool {
  @seats.get(actor.index - @built_count) is some(seat)
    and seat.generation == actor.generation
    and seat.is_taken
}

internal fn Members.parent_of(self, actor: Address) -> Supervisor? {
  if @has(actor) { @seats[actor.index - @built_count].parent } else { none }
}

internal fn Members.capacity_of(self, actor: Address) -> Capacity? {
  if @has(actor) { @seats[actor.index - @built_count].capacity } else { none }
}

// Puts `role` in the place of a member's, and returns what was there.
internal fn Members.swap_role(edit self, actor: Address, take role: Role?) -> Role? {
  require @has(actor)

  replace(edit @seats[actor.index - @built_count].role, role)
}

internal fn Members.has_supervisor(self, parent: Supervisor) -> Bool { parent.index < @groups.size }

internal fn Members.has_room_under(self, parent: Supervisor) -> Bool {
  require @has_supervisor(parent)

  group = @groups[parent.index]
  group.count < (group.limit else return true)
}

// Gives a supervisor a new last member.
internal fn Members.add(
  edit self,
  parent: Supervisor,
  take role: Role,
  capacity: Capacity,
) -> Address {
  require @has_supervisor(parent) and @has_room_under(parent)

  number = @vacant.pop() else SeatNumber(@seats.size)
  if number == @seats.size { @seats.push(Seat { parent }) }

  edit group = @groups[parent.index]
  previous = replace(edit group.last, number)
  group.count += 1
  if previous is some(elder) { @seats[elder].next = number }

  generation = @seats[number].generation + 1
  @seats[number] = Seat {
    is_taken: true,
    role,
    capacity,
    parent,
    generation,
    previous,
    rank: @next_rank,
  }

  @next_rank = proof_only(Rank { value: @next_rank.value + 1 })
  Address.new(u32(@built_count + number), generation)
}

internal fn Members.remove(edit self, actor: Address) {
  parent = @parent_of(actor) else panic("only a member can leave")
  number = SeatNumber(actor.index - @built_count)
  (previous, next) = (@seats[number].previous, @seats[number].next)
  @seats[number].is_taken = false
  @seats[number].role = none

  edit group = @groups[parent.index]
  group.count -= 1
  if previous is some(elder) { @seats[elder].next = next }
  if next is some(younger) { @seats[younger].previous = previous } else { group.last = previous }

  // A seat that has run out of generations is never used again.
  if actor.generation < u32.max_value() { @vacant.push(number) }
}

// Returns a supervisor's members in order. If `first` is one of them, it begins there.
internal fn Members.under(self, parent: Supervisor, first: Address? = none) -> List<Address> {
  var found = List<Address>(), at = @groups.get(parent.index)?.last
  while at is some(number) {
    actor = @address_at(@built_count + number)
    found.push(actor)
    at = if first == actor { none } else { @seats[number].previous }
  }

  found.reverse()
  found
}

// A member that was added later has a higher rank.
internal spec fn Members.rank_of(self, actor: Address) -> Int {
  if @seats.get(actor.index - @built_count) is some(seat) { seat.rank.value } else { 0 }
}
