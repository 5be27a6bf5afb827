# Palletizer lane coordinator

Feeds mixed cartons from conveyor lanes to two robots, each of which stacks its own pallet in the
order that you give. When neither robot can proceed, it sends the fewest cartons around the
recirculation loop that will free a needed one, or reports that no diversion can.

    infeed ──┬──> lane 1 ──┬──> robot a
             ├──> lane 2 ──┼──> robot b
             └──── loop <──┘

To build it, and watch it stack two small pallets:

    stet build
    examples/demo.sh tmp/main

## Running it

    tmp/main PLAN [--timeout 30s] [--attempts 3] [--state FILE] [--lift N]... [--more]

The equipment, or a bridge to it, is connected to standard input and output. The plan gives each
lane's capacity, the loop's capacity and travel time, and each pallet's layers from the bottom up.
A product is one word, and any carton of that product will do.

```json
{
  "lanes": [2, 2],
  "recirculation": {"capacity": 3, "travel_ms": 500},
  "pallets": {
    "a": [["water", "water"], ["chips"]],
    "b": [["cola"], ["tea", "eggs"]]
  }
}
```

To stop, send the line `stop`, or SIGINT, SIGTERM or SIGHUP. No new move starts, and those underway
are seen through, so keep the bridge running until the coordinator exits. However a run ends,
standard error gets the outcome and the place of every scanned carton. If the batch's size is known,
it also says how many cartons are still unscanned. If the scanner contradicted itself, it says what
disagreed, and marks each carton whose product was changed:

    contradicted: the scanner's reports disagree
      carton 1 was tea, then bleach
    pallet a (needs eggs): 1 tea (doubtful)

| Exit code | Outcome |
|-|-|
| 0 | `complete` |
| 1 | `jammed`: no diversion can free a needed carton. `short`: the batch has no needed carton |
| 2 | The plan or the command line is wrong, or the start was refused |
| 3 | A move is `unconfirmed`, the link is `disconnected`, the scanner `contradicted` itself, or the run is `unsaved` |
| 4 | `stopped` |

## Carrying on

With `--state FILE`, the run's record is saved as it goes. If FILE doesn't exist, the run starts on
an empty line. If it does, the run resumes, however the last one ended, even by a kill or a power
cut. So leave the line and the pallets as they are, put the trouble right, and run it again:

    tmp/main plan.json --state batch-17                     # ends jammed
    tmp/main plan.json --state batch-17 --lift 2 --lift 4   # once you've taken those two off

Unless the start is refused, standard error begins with one of these lines. If it's not the one that
you expect, stop the run: FILE may have been moved, or be another batch's.

    new run: the line and the pallets are taken to be empty
    resumed run: 5 scanned, 2 stacked
    resumed run: already complete, so nothing is moved

`scanned` counts every carton, even a lifted one, and `stacked` those on both pallets after any lifts.

Every carton's place, the batch's size, the disagreements and the count of diversions carry over. A
stop or a lost link doesn't. A move that was underway counts as sent once, so it's only repeated
after a timeout, and cartons on the loop get their whole travel time again.

Two options say what you've done in between. Both are saved at once, so you needn't give them again.

- **`--lift N`**, which may be repeated: you've taken carton N off a lane, the loop, the infeed or
  [a pallet](#replacing-a-stacked-carton). On the line, those behind it close up. Disagreements about
  its product no longer count. The report lists it after the infeed, as in `lifted: 2 soap, 4 eggs`.
  If you put it back, it's scanned as a new carton.
- **`--more`**: you're adding cartons at the back of the infeed. The batch's size is forgotten, and
  so is every disagreement about it or about a carton outside the batch.

| After | To carry on |
|-|-|
| `complete` | There's nothing left to do, and a resume says so again, unless you lift a carton off a pallet. Clear the line, and use a new FILE for the next batch |
| `stopped`, a kill or a power cut | Resume |
| `disconnected` | Mend the link, and resume |
| `jammed` | Take cartons that are in the way off the lanes or the loop, and resume with `--lift` for each. If a pallet still needs one, put it at the back of the infeed, and add `--more` |
| `short` | Add the products that the pallets need, and resume with `--more` |
| `contradicted` | Take off each `(doubtful)` carton, and resume with `--lift` for it. For any other disagreement, or to add a replacement, give `--more`. No new move starts while a disagreement is left. For one that's on a pallet, see [below](#replacing-a-stacked-carton) |
| `unconfirmed` | Mend the device, and resume. Each move that's listed is repeated, as `--attempts` allows. If you make one by hand, see that the equipment won't make it too, and have `done N` sent to the resumed run |
| `unsaved` | Mend what the log names, such as a full disk, and resume. That report may be ahead of FILE, and the equipment's repeats make up the difference, but a correction [may come too late](#limits) |

A carton in a move that's underway can't be lifted. After a kill, a power cut or `unsaved`, you
can't tell which those are, so resume and stop the run before you take any off.

A start is refused, with exit code 2 and a line that says why, if:

- FILE isn't a state file, is damaged, can't be written, or is in use by another run. A save that a
  crash cut short isn't damage.
- The plan differs from the saved run's in more than layout.
- `--lift` or `--more` has no saved run to resume.
- Any carton to lift hasn't been scanned, or is in a move that's underway.
- Any carton to lift is on a pallet, and one that was stacked after it isn't lifted too, or a pick
  for that pallet is underway.

A refused start sends nothing, and leaves FILE as it was.

### Replacing a stacked carton

If a carton on a pallet is crushed or `(doubtful)`:

1. Stop the run, unless it has ended, and read the report. If there's none, or it says `unconfirmed`
   or `unsaved`, resume and stop the run first, so that no pick is underway.
2. Take the carton off, **and every carton that's listed after it on that pallet's line,** even in
   the same layer. A pallet is only ever stacked in your order, so a robot won't fill a gap under or
   between other cartons. Stop as soon as you see the trouble, and there will be few of them.
3. The pallet needs each of those products again, and any carton of the product will do, such as a
   spare that's on the line. Put any that are lacking at the back of the infeed. The sound cartons
   that you took off can go there too, and are scanned under new numbers.
4. Resume with `--lift` for each carton that you took off, in any order, and with `--more` if you
   added any. One start may lift from both pallets and from the line.

Say that the report has `pallet a (complete): 1 water, 2 water, 3 chips`:

    tmp/main plan.json --state batch-17 --lift 3 --more            # to replace the chips
    tmp/main plan.json --state batch-17 --lift 2 --lift 3 --more   # or, to replace carton 2

The robot puts each replacement in the same layer and slot, by a move with a new number. A run that
was `complete` carries on like any other, and ends `short` if the batch has no replacement. The count
of diversions stays as it was. If the start is refused, nothing was lifted, so mend the command, or
put the cartons back where they were before you resume without it.

## Equipment messages

Each is one line. The conveyor and the two robots work at once, with one move each.

| From the equipment | Meaning |
|-|-|
| `carton 3 tea` | The third carton on the infeed is tea. Cartons count from 1 |
| `carton 3 iced tea` | A changed product, if carton 3 is on record. Otherwise it's logged and skipped |
| `end 7` | The batch has 7 cartons in all |
| `done 8` | Move 8 has been made |
| `stop` | Finish the moves underway, and exit |

| To the equipment | Meaning |
|-|-|
| `feed 1 carton 3 lane 2` | Move 1 takes carton 3 from the infeed into lane 2 |
| `divert 5 carton 3 lane 2` | From the front of the lane onto the loop |
| `recall 7 carton 3 lane 1` | From the loop into the lane |
| `pick 8 carton 3 lane 1 robot b layer 2 slot 1` | From the front of the lane onto a pallet |
| `seen 3`, `seen all` | The scanner's first 3 cartons are recorded, or the whole batch and its end |

A command that isn't confirmed within `--timeout` is sent again with the same move number, up to
`--attempts` sends in all. So the equipment has two duties:

- **It makes each numbered move at most once in a run.** If the move has been made, it answers a
  repeat with `done` again. If the move is in progress, it ignores the repeat. Numbers start at 1 in
  each run that starts on an empty line, so then it has to forget those of the last one.
- **The scanner repeats its reports** until a `seen` covers them.

To the equipment, a resumed run is the same run. So across a restart:

- **It remembers which moves it has made,** even if it lost power too, and finishes those in
  progress. A `done` that it has already sent may be asked for again. A repeat may also be the first
  that it hears of a move, and then it makes it.
- **The scanner numbers on,** and keeps repeating what no `seen` has covered. After `--more`, it
  stops sending its old `end`, reports the added cartons, and sends a new `end` that counts every
  carton since the first, lifted ones included. It does that even if no carton was added.
- **It drops any line that was cut off,** in either direction.

Equipment that can't recognize a repeat has to be run with `--attempts 1`. A resumed run then only
waits for the `done` of each move that was underway, so that has to be sent again.

## Limits

- **A correction that crosses a `seen` on its way may not be repeated.** A `seen` only answers for
  the reports that had been read when it was sent, and not for one that was still waiting. If the run
  ends before it has saved that one, as by a kill or a failed save, a resumed run won't know of it.
- **After `unsaved`, a resumed run may finish without hearing a correction again.** So act on the
  earlier report's `(doubtful)` marks yourself.
- **A bare carriage return doesn't end a line.** The equipment has to end each with LF or CR LF.

## What's proved

These hold for the coordinator's record of the line, which is true to the real one if the equipment
does its duties. They start from the plan and the messages as they were parsed. A line that can't be
read is skipped, so it can't halt a run or put a carton in doubt.

**Cartons**
- Each pallet holds the products that the plan lists, in that order, and no lane or loop holds more
  than the plan allows, in whatever order the moves underway finish. The layer and slot that are
  worked out for a pick are the plan's for that position.
- Every scanned carton is in exactly one place or lifted. No two moves underway have the same carton,
  and none has a lifted one.
- A message changes where the cartons are only if it reports the next carton or confirms a move. A
  scanner that contradicts what's on record halts the run, unless it's about a lifted carton's
  product.
- Each different disagreement is kept once, in the order first heard, even while the run winds down.
  A run is halted as `contradicted` just when it has one. The cartons that count as doubtful are
  exactly those whose product was changed. Printing all that in the report is only tested.

**Commands and confirmations**
- Before it starts, repeats or gives up a move, the coordinator reads until no more input is waiting.
  If the input never lets up, it acts after each MiB.
- Each move that a run starts has its command written once, unless output has failed, or the run was
  halted during the save and took the move back. The only other things written are repeats and `seen`.
- A move is repeated only when its timeout has passed, under its own number, and up to `--attempts`
  sends since it started or the run was resumed.
- A confirmation makes that move and no other, and leaves the rest underway. It counts once, and one
  for a move that isn't underway changes nothing in the record.

**Saving and resuming**
- With a state file, each message that changes the record and each new move is added to the next
  save. A new move's command or a `seen` only goes out once that save has succeeded. That a save
  reaches the file, and that the file gives the same record back, is only tested.
- A `seen` counts just the cartons that were on record at that save. It's `seen all` just when those
  are the whole batch, and no disagreement about its size or an outside carton is left. It isn't sent
  if a disagreement has been heard since that save.
- A run only resumes under the plan that was saved. From the record that's read back, it keeps every
  scanned carton, the moves underway with their numbers, the last number used and the count of
  diversions. If nothing is lifted, every carton keeps its place.
- On resuming, each move underway counts as sent once, and each carton on the loop as just diverted.
  An earlier stop or lost link no longer halts the run, but a disagreement that's left does.
- A carton can be lifted if it has been scanned and isn't in a move that's underway. If it's on a
  pallet, all those stacked after it have to be lifted too, and its robot must have no pick underway.
  Any other lift is refused. The cartons that count as lifted are exactly those named, now or earlier.
- A pallet loses just the cartons that are lifted, and each of the others keeps its slot, with no gap
  before it. So the next pick for that pallet is to the first slot that was emptied.
- `--lift` drops just the disagreements about that carton's product. `--more` drops just those that
  aren't about a product, and the batch's size.

**Choosing moves**

These hold at the moment when a move is chosen. Once it's underway, it's seen through, even if a lift
changes what's needed. So after a lift, it may divert a needed carton, or give the last free place to
one that's no longer needed.

- A pick that can start comes before any other move, and is of the lowest-numbered carton that its
  robot can take. If both robots can pick, the one with more cartons left to stack chooses first, or
  robot a if they're level. So when both are free and need the same carton, that one gets it.
- With one pallet to stack and nothing lifted, a batch that arrives in its exact order is never
  diverted, whenever its cartons are scanned and its moves finish. That's proved of a new line, and
  of each scan, choice and finished move after it. Whole runs of such batches are only tested.
- A carton is diverted only when nothing is moving and no lane has a needed carton in front.
- If any sequence of conveyor moves would free a scanned carton that's needed, the coordinator
  follows a route that diverts no more than that sequence. With no such route, it diverts only if
  every lane is full and a carton is waiting on the infeed.
- The infeed only gets the line's last free place for a needed carton that goes to a lane's front.

**Endings**
- Once a `stop` line or a signal has been read, no new move starts. Unless the input ends, a run
  only ends when each move has been confirmed or its last attempt has timed out.
- Only `unconfirmed` leaves a move underway, and it always does. After `unsaved`, though, the state
  file may have moves underway that the report doesn't.
- `complete` means that both pallets hold all that the plan lists, and that no disagreement is left.
  Those that `--lift` or `--more` dropped don't count.
- `jammed` and `short` mean that a pallet is unfinished, and that no conveyor moves at all could
  free a needed carton, whatever is still to be scanned. It's `short` only if the whole batch has
  been scanned and no needed carton is left, and `jammed` only if one is left or may yet come.
- A run that isn't over has a time to wake up at, unless it's waiting for the scanner with an empty
  infeed and no needed carton.

No index or arithmetic in this program's own code can crash a run, apart from a 64-bit counter
running out. That leaves out Stet's libraries, running out of memory, and one check at run time:
that the line reader, which is given no limit, never finds a line too long.

## What's only tested

- Reading the plan and the options, splitting input into lines, and the text of each message.
- That signals and waiting input are noticed, that the loop sleeps for the right time, and that a
  carton gets its travel time before it's recalled.
- The log, the opening line, the final report and the exit code. Random batches are stopped, cut off
  or left with a silent device at any moment, and the report is compared with where the cartons
  really are. Its disagreements and `(doubtful)` marks are compared with a model, on random scanner
  reports.
- That a run gets to its end. Random batches run against simulated equipment that loses, delays and
  repeats messages, and 10,000 cartons run over real pipes.
- That resuming loses no acknowledged carton, makes no move twice and gives no move's number to
  another. Random batches are killed, stopped, and cut off from their power or their disk at any
  moment, and the last report is compared with where the cartons really are. The built program is
  also killed again and again. A disk has to keep what it has synced, and write a sector whole.
- That whatever a `seen` covers, of the reports read before it was sent, outlasts a kill or a failed
  save. Random reports come during a save, and random cartons and ends come between resumes.
- That each save is all or nothing, that damage is noticed, that one run at a time has the state
  file, and that a refused start sends nothing and leaves the file as it was.
- That `--lift` and `--more` needn't be given again, so that a kill never brings a carton back onto
  its pallet, and that the other cartons on the line keep their places and their order after a lift.
- That a run goes on to replace the cartons that were lifted off its pallets. Random batches are
  stopped or killed, and have random stacked cartons lifted.
- That a state file from an earlier version still resumes.
- That both robots and the conveyor work at once.
- The choice of lanes, which cartons are let in while a robot works, ties between diversions, and
  which lane is cleared when no needed carton has been scanned yet.
- That in a batch of different products, one carton that comes early costs at most one diversion.

Each jam is cleared with the fewest diversions. That needn't be the fewest over a whole batch. And
sharing a product doesn't look ahead, so it won't avoid every jam. Giving a carton to the robot with
more left can lead to a later `jammed` that giving it to the other would have avoided, even in a
batch that arrives in stacking order.
