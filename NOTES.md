# Notes

## Rules that must always hold
1. Each pallet gets exactly the products that I listed, in my order. So a robot never fills a gap
   under or between cartons, and a lift that would leave one is refused.
2. No lane, and not the loop, ever holds more cartons than it has room for.
3. Every scanned carton is in exactly one place or lifted, and a lifted carton is never moved. The
   two robots are never sent for the same one.
4. A confirmation that's lost, late or repeated never gets a carton moved or placed twice.
5. Cartons go around again only when neither robot can proceed, and then as few as will free a
   needed carton. If no diversion can, I'm told.
6. Once I say stop, no new move starts, and the moves underway are seen through.
7. When both robots are free, the one with more left to stack chooses first, or robot a if they're
   level, so it gets a carton that both need. A free robot never waits for a busy one.
8. A `contradicted` report names everything that the scanner disagreed about, and marks exactly the
   cartons whose product is in doubt. Only `--lift` and `--more` drop a disagreement.
9. However and whenever a run with `--state` ends, resuming it loses no acknowledged carton, makes
   no move twice, and never gives a move's number to a different move.
10. No command or `seen` goes out until what it rests on is saved. So whatever a `seen` covers, of
    the reports heard before it was sent, survives a kill or a failed save. All that the final
    report lists is saved too, unless it says `unsaved`.
11. A refused start sends nothing, and leaves the state file as it was.
12. A lift is saved before anything else happens, so a kill never brings the carton back onto its
    pallet or the line.
13. With one pallet to stack, a batch that arrives in its exact order is never diverted, whatever
    the timing.

## Other rules

### Choosing moves
- Among equally cheap diversions, a carton in a lane wins, then one on the loop, then one on the
  infeed, and then the lowest lane.
- While a robot works, a carton is let into a lane only if a pallet still wants its product and
  nothing in that lane is due later. It comes from the loop only if the loop has the first product
  that a robot lacks in the lanes, and from the infeed only if it's that product or the loop hasn't
  got it. So a carton may wait though a lane has room.
- If no needed carton has been scanned and the batch hasn't ended, the cartons on the infeed are let
  in, with diversions if necessary, so that the scanner can see more. If there's no room to free a
  further carton, the run ends as `jammed`.

### Messages
- A carton report that skips a number is ignored. Like a line that can't be read, it doesn't count
  as heard.
- A line with a control character or a non-ASCII space in a word can't be read.
- After a disagreement, the carton or the batch keeps the product or the size that was given first,
  and a pick that's underway is still repeated.
- A first `end` that's below the number scanned doesn't set the batch's size, so the next one also
  counts as a first.

### Ending a run
- A move that's underway is still repeated after a stop. A second signal changes nothing. One that
  comes before the plan has been read ends the program at once, with nothing sent and no report.
- When a move's last attempt times out, no new move starts, and the run ends once the other moves
  are confirmed or have timed out too. If it's confirmed before then, the run carries on.
- If the input ends, the run ends at once, and a last line with no line ending is dropped. If output
  fails, or is blocked for one timeout, the run winds down as at a stop, but sends nothing more.

### The report
- The disagreements come directly under the `contradicted` line, and include those heard while the
  run winds down:
  - `carton 1 was tea, then iced tea` for a changed product, with single spaces between its words.
  - `batch size was 3, then 4` for an `end` that differs from the size on record.
  - `carton 5 is outside the batch` for carton 0, or one beyond the size on record. A first `end`
    that's below the number scanned gets this line too, for the last carton scanned.
- A carton whose move is unconfirmed is listed where it was last known to be, and is marked
  `(unconfirmed)`. Any `(doubtful)` comes after that, and stays even if the scanner goes back to the
  product on record.
- `unsaved` replaces `complete`, `jammed`, `short`, `stopped` and `disconnected`. `unconfirmed` and
  `contradicted` keep the headline, and the `unsaved` line then comes just before the pallets.

### Saving
- `--timeout` and `--attempts` aren't saved. A timeout counts from when the command is sent, however
  long it took to save.
- If a stop, a contradiction or the end of input comes while a new move is being saved, that move
  isn't sent, and doesn't use up its number. After a crash at that moment, it counts as underway.
  A contradiction also holds back the `seen` until the next save, so a run that then has no move
  underway ends without sending one.
- After a save fails, nothing more is saved and no `seen` is sent. A state file that's removed,
  replaced or resized during a run counts as one that can't be written.

### Starting
- A plan needs a lane, and each capacity is 1 to 1,000,000,000. A pallet may have no layers, but a
  layer needs a carton. Unknown fields are refused.
- An empty file isn't a state file, and one that has lost or changed any saved byte is damaged.
- A refused lift names the first carton among the `--lift` options that can't be lifted.
- A resumed run is already complete if, after its `--lift` and `--more`, both pallets are full, no
  move is underway and no disagreement is left. It then reads nothing and sends nothing.
