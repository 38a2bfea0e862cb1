// The actors that were added to a running system, from their adding until their ends.
//
// Each has a seat, which a later actor may get, with the next generation in its address. The seats
// under one supervisor are linked in order, so that one can leave however many siblings it has.

import ./trees { Address, Capacity, Supervisor, Tree }

// Leaving out the largest number keeps an optional one to four bytes.
type SeatNumber = u32 where it < 0xffff_ffff

spec data Rank { value: Int }

internal data Member<Role: Owned> {
  role: Frozen<Role>,  // It's shared, so that a thread can start the actor without holding a lock.
  capacity: Capacity,
  parent: Supervisor,
}

// The links and the rank only mean something while it has a member.
data Seat<Role: Owned> {
  member: Member<Role>? = none,
  generation: u32 = 0,
  previous: SeatNumber? = none,
  next: SeatNumber? = none,
  rank: ProofOnly<Rank> = proof_only(Rank { value: 0 }),
}

// One supervisor's members.
data Group { last: SeatNumber? = none, count: Size = 0, limit: Size? }

internal type Members<Role: Owned> {
  pub readonly built_count: Size,  // This is also the index in the first seat's addresses.
  groups: List<Group>,
  seats: List<Seat<Role>> = [],
  vacant: List<SeatNumber> = [],
  next_rank: ProofOnly<Rank> = proof_only(Rank { value: 0 }),
}

internal fn Members.empty() -> Members<Role> { Members { built_count: 0, groups: [] } }

internal fn Members.of(tree: Tree<Role>) -> Members<Role> {
  Members {
    built_count: tree.actors.size,
    groups: tree.supervisors.map(entry => Group { limit: entry.policy.max_added }),
  }
}

// Every address so far, built or added, has a smaller index than this.
internal fn Members.index_count(self) -> Size { @built_count + @seats.size }

// Returns the newest address that has this index.
internal fn Members.address_at(self, index: Size) -> Address {
  require index < @index_count()

  Address.new(
    u32(index),
    if index < @built_count { 0 } else { @seats[index - @built_count].generation },
  )
}

internal fn Members.get(self, actor: Address) -> read Member<Role>? {
  seat = try @seats.get(actor.index - @built_count)
  if seat.generation != actor.generation { return none }
  try seat.member
}

internal fn Members.has_supervisor(self, parent: Supervisor) -> Bool { parent.index < @groups.size }

internal fn Members.has_room_under(self, parent: Supervisor) -> Bool {
  require @has_supervisor(parent)

  group = @groups[parent.index]
  group.count < (group.limit else return true)
}

// Makes this its supervisor's last member.
internal fn Members.add(edit self, take member: Member<Role>) -> Address {
  require @has_supervisor(member.parent) and @has_room_under(member.parent)

  number = @vacant.pop() else SeatNumber(@seats.size)
  if number == @seats.size { @seats.push(Seat {}) }

  edit group = @groups[member.parent.index]
  previous = replace(edit group.last, number)
  group.count += 1
  if previous is some(elder) { @seats[elder].next = number }

  generation = @seats[number].generation + 1
  @seats[number] = Seat { member, generation, previous, rank: @next_rank }
  @next_rank = proof_only(Rank { value: @next_rank.value + 1 })
  Address.new(u32(@built_count + number), generation)
}

internal fn Members.remove(edit self, actor: Address) {
  parent = (@get(actor) else panic("only a member can leave")).parent
  number = SeatNumber(actor.index - @built_count)
  (previous, next) = (@seats[number].previous, @seats[number].next)
  @seats[number].member = none

  edit group = @groups[parent.index]
  group.count -= 1
  if previous is some(elder) { @seats[elder].next = next }
  if next is some(younger) { @seats[younger].previous = previous } else { group.last = previous }

  // A seat that has run out of generations is never used again.
  if actor.generation < u32.max_value() { @vacant.push(number) }
}

// Returns a supervisor's members in order. If `first` is one of them, it begins there.
internal fn Members.under(self, parent: Supervisor, first: Address? = none) -> List<Address> {
  var found = List<Address>(), at = @groups.get(parent.index)?.last
  while at is some(number) {
    actor = @address_at(@built_count + number)
    found.push(actor)
    at = if first == actor { none } else { @seats[number].previous }
  }

  found.reverse()
  found
}

// A member that was added later has a higher rank.
internal spec fn Members.rank_of(self, actor: Address) -> Int {
  if @seats.get(actor.index - @built_count) is some(seat) { seat.rank.value } else { 0 }
}
