# Notes

## Open questions
None.

## Rules that must always hold
1. Each pallet gets exactly the products that I listed, in my order. So a robot never fills a gap
   under or between cartons, and a lift that would leave one is refused.
2. No lane, and not the loop, ever holds more cartons than it has room for.
3. Every scanned carton is in exactly one place or lifted, and a lifted carton is never moved. The
   two robots are never sent for the same one.
4. A confirmation that's lost, late or repeated never gets a carton moved or placed twice.
5. Cartons go around again only when neither robot can proceed, and then as few as will free a
   needed carton. If no diversion can, I'm told.
6. Once I say stop, no new move starts, and the moves underway are seen through.
7. When both robots are free and need the same carton, it goes to the one with more left to stack,
   or to robot a if they're level.
8. A `contradicted` report names everything that the scanner disagreed about, and marks exactly the
   cartons whose product is in doubt. Only `--lift` and `--more` drop a disagreement.
9. However and whenever a run with `--state` ends, resuming it loses no acknowledged carton, makes
   no move twice, and never gives a move's number to a different move.
10. No command or `seen` goes out until what it rests on is saved. So whatever a `seen` covers, of
    the reports heard before it was sent, survives a kill or a failed save. All that the final
    report lists is saved too, unless it says `unsaved`.
11. A refused start sends nothing, and leaves the state file as it was.
12. A lift is saved before anything else happens, so a kill never brings the carton back onto its
    pallet or the line.
13. With one pallet to stack, a batch that arrives in its exact order is never diverted, whatever
    the timing.

## Other rules
- A run starts with empty lanes, loop and pallets, unless it resumes from a state file.
- A layer's cartons are stacked in the order that they're listed.
- A needed carton is one whose product either robot stacks next. It's freed when it's at the front
  of a lane. Either robot can reach every lane.
- When both robots are free, the one with more cartons left to stack chooses first, or robot a if
  they're level. Each takes the lowest-numbered carton that it can, whatever the lane, and a free
  robot never waits for a busy one.
- Among equally cheap diversions, a carton in a lane wins, then one on the loop, then one on the
  infeed, and then the lowest lane.
- While a robot works, a carton is let into a lane only if a pallet still wants its product and
  nothing in that lane is due later. It comes from the loop only if the loop has the first product
  that a robot lacks in the lanes, and from the infeed only if it's that product or the loop hasn't
  got it. So a carton may wait though a lane has room.
- The last free place in the lanes and the loop is kept, since nothing could circulate without it.
  It's only given to a needed carton that goes straight to a lane's front.
- If no needed carton has been scanned and the batch hasn't ended, the cartons on the infeed are let
  in, with diversions if necessary, so that the scanner can see more. Then the coordinator waits
  without a time limit. If there's no room to free a further carton, the run ends as jammed.
- A silent scanner is waited for without limit. So is a carton whose first report can never be read,
  such as `carton 1 iced tea`. It holds up all those behind it, and only the log says why.
- Spare cartons stay where they are when both pallets are complete.
- A move counts as underway once its command is sent, so it's still retried after a stop. A second
  signal changes nothing. One that comes before the plan has been read ends the program at once,
  with nothing sent and no report.
- When a move's last attempt times out, no new move starts, and the run ends once the other moves
  are confirmed or have timed out too. If it's confirmed before then, the run carries on.
- The report lists an unconfirmed carton where it was last known to be, and marks it.
- If the input ends, the run ends at once, and a last line with no line ending is dropped. If output
  fails, or is blocked for one timeout, the run winds down as at a stop, but sends nothing more.
- Log lines are never dropped, so if standard error is blocked, the run pauses at its next one.
  Signals and messages that come meanwhile are acted on before any move is started, repeated or
  given up.
- A message has no length limit, so input with no line endings fills the memory.
- A line that can't be read is logged and skipped. A `done` for a move that isn't underway is
  ignored, and so is a carton report that skips a number. None of these counts as a report that
  was heard.
- A scanner that changes a carton's product or the batch's size, or reports a carton outside the
  batch, winds the run down as at a stop. The record keeps what was said first, and a pick that's
  underway is still repeated after its carton's product changes.
- For a carton that's on record, even a lifted one, several words after the number are a changed
  product in every way. The report joins them with single spaces. For any other carton, that line
  can't be read. Nor can one with a control character or a non-ASCII space in a word.
- While a disagreement about the batch's size or an outside carton is left, the answer is `seen N`
  for the cartons on record, and never `seen all`. One about a product doesn't prevent `seen all`.
- Directly under its `contradicted` line, the report gives each different disagreement once, in the
  order first heard, including those heard while the run winds down:
  - `carton 1 was tea, then bleach` for a changed product. "Was" is the product on record.
  - `batch size was 3, then 4` for an `end` that differs from the size on record.
  - `carton 5 is outside the batch` for carton 0, or one beyond the size on record. A first `end`
    that's below the number scanned gets this line too, for the last carton scanned. That `end`
    isn't recorded, so the next one also counts as a first.
- Wherever the report lists a carton whose product was changed, it's marked `(doubtful)`, after any
  `(unconfirmed)`. The mark stays even if the scanner goes back to the product on record.
- A plan needs a lane, and each capacity is 1 to 1,000,000,000. A pallet may have no layers, but a
  layer needs a carton. Unknown fields are refused.
- A resumed run that's already complete reads nothing and sends nothing. It still takes `--lift` and
  `--more`, and after a lift from a pallet it's unfinished, and carries on like any other.
- A resumed run with full pallets isn't already complete while a move is underway or a disagreement
  is left, so it opens with its counts. A run without `--state` has no opening line.
- `--timeout` and `--attempts` aren't saved. A timeout counts from when the command is sent, however
  long it took to save.
- If a stop, a contradiction or the end of input comes while a new move is being saved, that move
  isn't sent, and doesn't use up its number. After a crash at that moment, it counts as underway.
  A contradiction also holds back the `seen` until the next save, so a run that then has no move
  underway ends without sending one.
- After a save fails, nothing more is saved and no `seen` is sent. The report still gives all that
  the run heard, so it may be ahead of the state file. `unsaved` replaces `complete`, `jammed`,
  `short`, `stopped` and `disconnected`. `unconfirmed` and `contradicted` keep the headline, and the
  `unsaved` line then comes just before the pallets.
- A state file that's removed, replaced or resized during a run counts as one that can't be written.
- An empty file isn't a state file, and one that has lost or changed any saved byte is damaged.
- `--lift` or `--more` without `--state` is refused. If one carton can't be lifted, none is.
- The order of the `--lift` options doesn't change what's lifted. A refusal names the first carton
  among them that can't be.
- A pallet has one more left to stack for each carton that's lifted off it, which counts in deciding
  which robot chooses first. A replacement goes to either robot that needs it, like any carton.
- A diversion that's underway is seen through, even if a lift has since let a robot proceed.
- A lifted carton still counts toward the batch's size, so one that's put back needs `--more` if the
  size is on record.
- Each `--more` forgets the size again, and the run then needs a new `end`.
