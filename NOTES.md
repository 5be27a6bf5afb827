# Notes

## Open questions
- **Is there an order within a layer?** The spec only says "layer order". A layer's cartons are
  stacked in the order that they're listed, which satisfies both readings.
- **Should a stopped run be resumed?** The spec doesn't ask for it. Every run starts with empty
  lanes, loop and pallets, and ends by saying where each carton is.
- **Can the real equipment recognize a repeated command?** Retrying is only safe if it makes each
  numbered move at most once. If it can't, run with `--attempts 1`. And can it tell when a new run
  begins? Numbers start at 1 each time, and no message says so. Equipment that remembered the last
  run's would confirm moves that it hadn't made. A run id in each command would rule that out.
- **Who should get a product that both robots need?** Robot a does, and that can end a batch as
  jammed. With lanes `[2]`, a loop of 2, `x z` for a and `x y y y y` for b, the batch `x y y y y x z`
  jams, but it's stacked if the pallets are swapped. Very long batches can jam the same way.
  Looking ahead at the scanned cartons would avoid some of these, at the cost of a search.
- **Should a silent scanner time out?** The run waits for it without a limit, since a gap between
  cartons may be normal. A carton whose report can never be read, such as `carton 1 iced tea`, holds
  up all those behind it, and only the log says why.
- **Should a pick be repeated after the scanner has changed its carton's product?** It is, since
  that's the only way to get a lost confirmation. But if it was the command that was lost, the
  doubtful carton is then stacked. The report says `contradicted`, and doesn't name the carton.
- **May log lines be dropped?** Until a blocked standard error is read, the run stands still, retries
  included. Dropping lines would keep it going.
- **How long can a message be?** There's no limit, so input with no line endings fills the memory.

## Rules that must always hold
1. Each pallet gets exactly the products that I listed, in my order.
2. No lane, and not the loop, ever holds more cartons than it has room for.
3. Every carton is in exactly one place, and the two robots are never sent for the same one.
4. A confirmation that's lost, late or repeated never gets a carton moved or placed twice.
5. Cartons go around again only when neither robot can proceed, and then as few as will free a
   needed carton. If no diversion can, I'm told.
6. Once I say stop, no new move starts, and the moves underway are seen through.

## Other rules
- A needed carton is one whose product either robot stacks next. It's freed when it's at the front
  of a lane. Either robot can reach every lane.
- If both robots could take a carton, robot a gets it. A robot takes from the lowest lane it can.
- Among equally cheap diversions, a carton in a lane wins, then one on the loop, then one on the
  infeed, and then the lowest lane.
- While a robot works, a carton is let into a lane only if a pallet still wants its product and
  nothing in that lane is due later. It comes from the loop only if the loop has the first product
  that a robot lacks in the lanes, and from the infeed only if it's that product or the loop hasn't
  got it. So a carton may wait though a lane has room.
- The last free place in the lanes and the loop is kept, since nothing could circulate without it.
  It's only given to a needed carton that goes straight to a lane's front.
- If no needed carton has been scanned and the batch hasn't ended, the cartons on the infeed are let
  in, with diversions if necessary, so that the scanner can see more. Then the coordinator waits
  without a time limit. If there's no room to free a further carton, the run ends as jammed.
- Spare cartons stay where they are when both pallets are complete.
- A move counts as underway once its command is sent, so it's still retried after a stop. A second
  signal changes nothing. One that comes before the plan has been read ends the program at once,
  with nothing sent and no report.
- When a move's last attempt times out, no new move starts, and the run ends once the other moves
  are confirmed or have timed out too. If it's confirmed before then, the run carries on.
- The report lists an unconfirmed carton where it was last known to be, and marks it.
- If the input ends, the run ends at once, and a last line with no line ending is dropped. If output
  fails, or is blocked for one timeout, the run winds down as at a stop, but sends nothing more.
- If standard error is blocked, the run pauses at its next log line. Signals and messages that come
  meanwhile are acted on before any move is started, repeated or given up.
- A line that can't be read is logged and skipped. A `done` for a move that isn't underway is
  ignored, and so is a carton report that skips a number.
- A scanner that changes a carton's product or the batch's size, or reports a carton outside the
  batch, winds the run down as at a stop.
- A plan needs a lane, and each capacity is 1 to 1,000,000,000. A pallet may have no layers, but a
  layer needs a carton. Unknown fields are refused.
