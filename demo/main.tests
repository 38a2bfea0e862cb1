test "a bad line costs the till nothing else" {
  expect main() == 0
  printed = Console.print.calls.map(call => call.args.t)
  expect printed == ["the total is 5", "the total is 15", "the total is 35"]
  expect Log.line.calls.size == 2
}
