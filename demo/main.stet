// A parser reads amounts, and passes them to a till that adds them up. A bad line makes the parser
// fail. Its supervisor restarts it alone, so the till keeps its total, and no other line is lost.

import actors { Address, Event, Policy, Tree }
import tasks

// Here an actor's role is simply the state that it starts with.
type Clerk = parser(Address) | till(Int)
type Message = line(Text) | amount(u32)
type Trouble = not_an_amount(Text) | till_unreachable | wrong_clerk

locked port Mail = actors.Mailboxes<Clerk, Clerk, Message>

fn parse_amount(text: Str) -> u32? { u32.of(try text.to_int()) }

fn receive(_me: Address, edit clerk: Clerk, take message: Message) fails Trouble {
  match edit clerk {
    :parser(till) => {
      :line(text) = message else fail :wrong_clerk
      amount = parse_amount(text) else fail :not_an_amount(text)
      actors.send(Mail, till, :amount(amount)) catch _ { fail :till_unreachable }
    }
    :till(total) => {
      :amount(amount) = message else fail :wrong_clerk
      total += amount
      Console.print("the total is {total}")
    }
  }
}

fn report(take event: Event<Message, Trouble>) {
  match event {
    :failed(actor, trouble) => Log.line("{actor} failed: {trouble}")
    :restarted(restart) => Log.line("{restart.supervisor} restarted {restart.actors}")
    :gave_up(supervisor) => Log.line("{supervisor} gave up")
    :undelivered(letter) => Log.line("{letter.message} wasn't delivered: {letter}")
    :ended(actor) => Log.line("{actor} ended")
  }
}

fn main() {
  var tree = Tree<Clerk>.new(Policy { strategy: :one_for_one, max_restarts: 3, period: 5s })
  till = tree.add_actor(tree.root(), :till(0))
  parser = tree.add_actor(tree.root(), :parser(till), capacity: 2)

  with Mail = actors.Mailboxes<Clerk, Clerk, Message>.of(tree) {
    _ = tasks.all(
      () => actors.run(Mail, tree, (_, role) => role, receive, report),
      () => {
        for line in ["5", "seven", "10", "20"] {
          actors.send_when_room(Mail, parser, :line(line), timeout: 1m)
        }

        actors.shut_down(Mail)
      },
    )
  }
}
