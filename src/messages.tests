import ./line { Action, Carton, Move }
import ./sample_lines { plan_of }

// Reads a line when two cartons are on record.
fn parsed(line: [u8]) -> Message? { parse(line, scanned: 2) }

test parsed {
  "carton 12 cola"            => :carton(12, "cola")
  " done\t7 "                 => :done(7)
  "end 0"                     => :end(0)
  "stop"                      => :stop
  ""                          => none
  "done"                      => none
  "done -1"                   => none
  "carton 1 Cola"             => :carton(1, "Cola")
  "stop now"                  => none
  "done 1 2"                  => none
  "carton 1"                  => none
  "carton 2 iced \t tea"      => :carton(2, "iced tea")
  "carton 3 iced tea"         => none
  "carton 0 iced tea"         => none
  "carton x cola"             => none
  "done 99999999999999999999" => none
}

expect parsed(concat(["carton 1 ", [0xff]])) is none
expect parsed(concat(["carton 1 a", [0x1b]])) is none
expect parsed(concat(["carton 1 a b", [0x1b]])) is none

test "any number and product are read as they were written" (number: Size, product: Product) {
  expect parsed("carton {number} {product}") == :carton(number, product)
  expect parsed("end {number}") == :end(number) and parsed("done {number}") == :done(number)
}

fn command_for(action: Action) -> Text {
  move = Move { action, carton: Carton { number: 5, product: "z" }, lane: 1 }
  command(plan_of([1, 1], 1, "", "x/xyz"), Job { number: 9, move })
}

test command_for {
  :feed(:infeed)        => "feed 9 carton 5 lane 2"
  :feed(:recirculation) => "recall 9 carton 5 lane 2"
  :divert               => "divert 9 carton 5 lane 2"
  :pick(:b, 3)          => "pick 9 carton 5 lane 2 robot b layer 2 slot 3"
}
