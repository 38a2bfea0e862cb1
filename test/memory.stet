// Checks what a million idle actors cost, built and then added, before and after each has had mail.

import actors { Address, Tree }
import tasks
import ./common/memory { resident_bytes }

const actor_count = 1_000_000

// Scripts get a development build, whose slots are larger. A built actor takes 123 bytes there and
// an added one 134, where in a release they take about 90.
const max_bytes_built = 127
const max_bytes_added = 140

locked port Mail = actors.Mailboxes<Int, Int, Int>

fn check_cost(baseline: Int, max_bytes_each: Int) {
  if not actors.wait_until_idle(Mail) { panic("the system stopped") }
  bytes_each = (resident_bytes() - baseline) / actor_count
  Console.print("{bytes_each} bytes for each idle actor")
  if bytes_each > max_bytes_each { panic("idle actors take too much memory") }
}

fn check_with_mail(baseline: Int, everyone: [Address], max_bytes_each: Int) {
  check_cost(baseline, max_bytes_each)

  // The mail goes in waves, since memory that was just freed still counts as resident.
  for wave in everyone.chunks(10_000) {
    for actor in wave { actors.send(Mail, actor, 1) }
    _ = actors.wait_until_idle(Mail)
  }

  check_cost(baseline, max_bytes_each)
}

fn main() {
  baseline = resident_bytes()
  var tree = Tree<Int>.new(actors.Policy { max_restarts: 0 })
  everyone = List.filled_by(actor_count, _ => tree.add_actor(tree.root(), 0))
  with Mail = actors.Mailboxes<Int, Int, Int>.of(tree) {
    _ = tasks.all(
      () => actors.run(
        Mail,
        tree,
        (_, initial) => initial,
        (_, edit total, take amount) => { total += amount },
        (take event: actors.Event<Int, NoAnswer>) => if event is :undelivered(_) {
          panic("mail was left over")
        },
      ),
      () => {
        check_with_mail(baseline, everyone, max_bytes_built)
        with_built = resident_bytes()
        added = List.filled_by(actor_count, _ => actors.add(Mail, tree.root(), 0))
        check_with_mail(with_built, added, max_bytes_added)
        actors.shut_down(Mail)
      },
    )
  }
}
