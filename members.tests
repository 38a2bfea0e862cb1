import ./policies { Policy }

type Pick = Int where 0 <= it < 6
type Step = add(Bool) | remove(Pick)

test "members come and go as in a plain list, and no address is ever given twice" (
  steps: List<Step>,
) {
  var tree = Tree<Int>.new()
  parents = [tree.root(), tree.add_supervisor(tree.root(), Policy { max_added: 3 })]
  var given: List<Address> = [tree.add_actor(tree.root(), 0)]
  var members = Members.of(tree), present = List<(Address, Supervisor, Int)>(), most = 0
  for role, step in steps {
    match step {
      :add(is_lower) => if members.has_room_under(parents[Int(is_lower)]) {
        actor = members.add(parents[Int(is_lower)], role, u32(role + 1))
        expect not given.has(actor)
        given.push(actor)
        present.push((actor, parents[Int(is_lower)], role))
      }
      :remove(at) => if at < present.size { members.remove(present.remove(at).0) }
    }

    most = max(most, present.size)
    expect members.index_count() == 1 + most
    for actor in given {
      expected = present.first_where(it => it.0 == actor)?.2
      expect members.capacity_of(actor) == expected.map(it => u32(it + 1))
      if members.has(actor) { expect members.swap_role(actor, expected) == expected }
    }

    for parent in parents {
      siblings = present.filter(it => it.1 == parent).map(it => it.0)
      expect members.under(parent) == siblings
      expect members.has_room_under(parent) == (parent == tree.root() or siblings.size < 3)
      for at, first in siblings { expect members.under(parent, first) == siblings[at..] }
    }
  }
}

test "a seat's last generation isn't followed by its first" {
  tree = Tree<Int>.new()
  var members = Members.of(tree)
  first = members.add(tree.root(), 0, 1)
  members.remove(first)
  members.seats[0].generation = u32.max_value() - 1

  last = members.add(tree.root(), 0, 1)
  members.remove(last)
  expect last.index == first.index and members.add(tree.root(), 0, 1).index != first.index
}
