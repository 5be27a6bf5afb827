# Palletizer lane coordinator

This program directs the end of a packing line, where two robots each stack their own pallet from a
batch of mixed cartons. You give the order for each pallet, and the cartons may arrive in any order.
The program tells the conveyor and the robots what to move, and keeps track of every carton.

    infeed ──┬──> lane 1 ──┬──> robot a
             ├──> lane 2 ──┼──> robot b
             └──── loop <──┘

- The **infeed** is the conveyor on which cartons arrive, in single file.
- The **scanner** reads the cartons on the infeed. It numbers them from 1, reports each one's
  product, and says how many the batch has.
- A **lane** holds a limited number of cartons, and only the front one can leave. Either robot can
  reach every lane.
- The **loop**, or recirculation loop, takes a carton from the front of a lane, and later brings it
  back to enter any lane. Sending a carton onto it is a **diversion**.
- A **needed carton** is one whose product either robot has to stack next. It's **freed** once it's
  at the front of a lane.

When neither robot can proceed, the program diverts the fewest cartons that will free a needed one,
or reports that no diversion can.

The main rules are [proved](#whats-proved): the pallets are stacked in your order, nothing is
overfilled, every carton is accounted for, and each jam is cleared with the fewest diversions.
Reading messages, printing reports and surviving a crash are [only tested](#whats-only-tested).

## An example

A plan gives each lane's capacity, the loop's capacity and travel time, and each pallet's layers from
the bottom up. A layer's cartons are stacked in the order listed. A product is one word, and any
carton of that product will do. This is examples/plan.json:

```json
{
  "lanes": [2, 2],
  "recirculation": {"capacity": 3, "travel_ms": 500},
  "pallets": {
    "a": [["water", "water"], ["chips"]],
    "b": [["cola"], ["tea", "eggs"]]
  }
}
```

These commands build the program, and run that plan with a script in place of the equipment:

    stet build
    examples/demo.sh tmp/main

The script scans seven cartons: eggs, chips, tea, chips, water, cola and water. It shows each command
that it gets and confirms it, and then the program prints its report:

```text
feed 1 carton 1 lane 2
feed 2 carton 2 lane 2
feed 3 carton 3 lane 1
feed 4 carton 4 lane 1
divert 5 carton 3 lane 1
feed 6 carton 5 lane 1
divert 7 carton 4 lane 1
pick 8 carton 5 lane 1 robot a layer 1 slot 1
feed 9 carton 6 lane 1
pick 10 carton 6 lane 1 robot b layer 1 slot 1
feed 11 carton 7 lane 1
pick 12 carton 7 lane 1 robot a layer 1 slot 2
recall 13 carton 3 lane 1
pick 14 carton 3 lane 1 robot b layer 2 slot 1
pick 15 carton 1 lane 2 robot b layer 2 slot 2
pick 16 carton 2 lane 2 robot a layer 2 slot 1
complete: both pallets are stacked
pallet a (complete): 5 water, 7 water, 2 chips
pallet b (complete): 6 cola, 3 tea, 1 eggs
lane 1: empty
lane 2: empty
loop: 4 chips
infeed: empty
diversions: 2
```

The first four cartons fill the lanes, so two are diverted to free the water. The tea is recalled
when robot b needs it. Carton 4 is spare, and spare cartons stay where they are.

## Running it

    tmp/main PLAN [--timeout 30s] [--attempts 3] [--state FILE] [--lift N]... [--more]

Connect the equipment, or a bridge to it, to standard input and output. The log and the report go to
standard error. A run starts with empty lanes, loop and pallets, unless it
[resumes](#saving-and-resuming) an earlier one.

To stop, send the line `stop`, or SIGINT, SIGTERM or SIGHUP. No new move starts, and those underway
are seen through, so keep the bridge running until the program exits.

However a run ends, its report gives the outcome and the place of every scanned carton. If the
batch's size is known, it also says how many cartons are still unscanned.

| Outcome | Exit code | Meaning |
|-|-|-|
| `complete` | 0 | Both pallets are stacked |
| `jammed` | 1 | No diversion can free a needed carton |
| `short` | 1 | The batch has no needed carton left |
| (no report) | 2 | The plan or the command line is wrong, or the start was refused |
| `unconfirmed` | 3 | A move was never confirmed, so it may or may not have been made |
| `disconnected` | 3 | The link to the equipment was lost |
| `contradicted` | 3 | The scanner's reports disagree |
| `unsaved` | 3 | The state file couldn't be written |
| `stopped` | 4 | You stopped the run |

## Equipment messages

Each message is one line. The conveyor and the two robots work at once, with one move each. A move
is **underway** from when its command is sent until it's confirmed.

| From the equipment | Meaning |
|-|-|
| `carton 3 tea` | The third carton to arrive is tea |
| `end 7` | The batch has 7 cartons in all |
| `done 8` | Move 8 has been made |
| `stop` | Finish the moves underway, and exit |

| To the equipment | Meaning |
|-|-|
| `feed 1 carton 3 lane 2` | Move 1 takes carton 3 from the infeed into lane 2 |
| `divert 5 carton 3 lane 2` | Move 5 takes it from the front of that lane onto the loop |
| `recall 7 carton 3 lane 1` | Move 7 takes it from the loop into lane 1 |
| `pick 8 carton 3 lane 1 robot b layer 2 slot 1` | Move 8 takes it from the front of that lane onto pallet b |
| `seen 3` | The scanner's first 3 cartons are on record |
| `seen all` | The whole batch and its end are on record |

A line that can't be read is logged and skipped. A command that isn't confirmed within `--timeout` is
sent again with the same move number, up to `--attempts` sends in all. The equipment has two duties:

- **It makes each numbered move at most once in a run.** If the move has been made, it answers a
  repeat with `done` again. If the move is in progress, it ignores the repeat. Numbers start at 1 in
  each run that starts on an empty line, so then it has to forget those of the last one.
- **The scanner repeats its reports** until a `seen` covers them.

Equipment that can't recognize a repeat has to be run with `--attempts 1`.

### When the scanner contradicts itself

If the scanner changes a carton's product or the batch's size, or reports a carton outside the batch,
that's a **disagreement**, and the run winds down as at a stop. The report gives each disagreement,
and marks each carton whose product was changed:

    contradicted: the scanner's reports disagree
      carton 1 was tea, then bleach
    pallet a (needs eggs): 1 tea (doubtful)

Several words, as in `carton 3 iced tea`, count as a changed product if that carton is on record. For
any other carton, that line can't be read.

## Saving and resuming

With `--state FILE`, the run is saved as it goes. If FILE doesn't exist, the run is new. If it does,
the run resumes, however the last one ended, even by a kill or a power cut. So leave the line and the
pallets as they are, put the trouble right, and run it again:

    tmp/main plan.json --state batch-17                     # ends jammed
    tmp/main plan.json --state batch-17 --lift 2 --lift 4   # once you've taken those two off

With a state file, standard error begins with one of these lines, unless the start is refused. If
it's not the one that you expect, stop the run: FILE may have been moved, or be another batch's.

    new run: the line and the pallets are taken to be empty
    resumed run: 5 scanned, 2 stacked
    resumed run: already complete, so nothing is moved

Every carton's place, the batch's size, the disagreements and the count of diversions carry over. A
stop or a lost link doesn't. A move that was underway counts as sent once, so it's only repeated
after a timeout, and cartons on the loop get their whole travel time again.

Two options say what you've done in between. Both are saved at once, so you needn't give them again.

- **`--lift N`** says that you've taken carton N off a lane, the loop, the infeed or
  [a pallet](#replacing-a-stacked-carton). Give it once for each carton. On the line, those behind it
  close up. Disagreements about its product no longer count. It still counts as scanned, but not as
  stacked, and the report lists it after the infeed, as in `lifted: 2 soap, 4 eggs`. If you put it
  back, it's scanned as a new carton.
- **`--more`** says that you're adding cartons at the back of the infeed, which includes putting back
  lifted ones. The batch's size is forgotten, and so is every disagreement about it or about a carton
  outside the batch. **Don't repeat `--more` once the scanner's new `end` has had its `seen all`,**
  even after a kill. The run may then wait for another `end`.

A start is refused, with exit code 2 and a line that says why, if:

- FILE isn't a state file, is damaged, can't be written, or is in use by another run. A save that a
  crash cut short isn't damage.
- The plan differs from the saved run's in more than the layout of its JSON.
- `--lift` or `--more` has no saved run to resume.
- Any carton to lift hasn't been scanned, or is in a move that's underway.
- Any carton to lift is on a pallet, and one that was stacked after it isn't lifted too, or a pick
  for that pallet is underway.

A refused start sends nothing, lifts nothing, and leaves FILE as it was.

To the equipment, a resumed run is the same run. So it has three more duties across a restart:

- **It remembers which moves it has made,** even if it lost power too, and finishes those in
  progress. A `done` that it has already sent may be asked for again. A repeat may also be the first
  that it hears of a move, and then it makes it. With `--attempts 1`, a resumed run only waits for
  the `done` of each move that was underway, so that has to be sent again.
- **The scanner numbers on,** and keeps repeating what no `seen` has covered. After `--more`, it
  stops sending its old `end`, reports the added cartons, and sends a new `end` that counts every
  carton since the first, lifted ones included. It does that even if no carton was added.
- **It drops any line that was cut off,** in either direction.

## Recovering

This advice is for a run that has a state file.

| After | To carry on |
|-|-|
| `complete` | There's nothing left to do, and a resume says so again, unless you lift a carton off a pallet. Clear the line, and use a new FILE for the next batch. |
| `stopped`, a kill or a power cut | Resume. |
| `disconnected` | Mend the link, and resume. |
| `jammed` | Take off cartons that are in the way, and resume with `--lift` for each. If a pallet still needs one, put it at the back of the infeed, and add `--more`. |
| `short` | Add the products that the pallets need, and resume with `--more`. |
| `contradicted` | Take off each `(doubtful)` carton, and resume with `--lift` for it. For any other disagreement, or to add a replacement, give `--more`. No new move starts while a disagreement is left. |
| `unconfirmed` | Mend the device, and resume. Each move that's listed is repeated, as `--attempts` allows. If you make one by hand, see that the equipment won't make it too, and have `done N` sent to the resumed run. |
| `unsaved` | Mend what the log names, such as a full disk, and resume. That report may be ahead of FILE. The equipment's repeats make up the difference, but a correction [may come too late](#limits). |

After `jammed`, the cartons in the way may be in the lanes or on the loop. They may also all be on
the infeed, as when a replacement is added in mid-batch. Then lift some of those, and put them behind
the needed carton, with `--more`.

A carton in a move that's underway can't be lifted. After a kill, a power cut or `unsaved`, you
can't tell which those are, so resume and stop the run before you take any off.

### Replacing a stacked carton

If a carton on a pallet is crushed or `(doubtful)`:

1. Stop the run, unless it has ended, and read the report. If there's none, or it says `unconfirmed`
   or `unsaved`, resume and stop the run first, so that no pick is underway.
2. Take the carton off, **and every carton that's listed after it on that pallet's line,** even in
   the same layer. A pallet is only ever stacked in your order, so a robot won't fill a gap under or
   between other cartons. Stop as soon as you see the trouble, and there will be few of them.
3. The pallet needs each of those products again, and any carton of the product will do, such as a
   spare that's on the line or a sound one that you took off. Put any that are lacking at the back of
   the infeed, **in stacking order.** In one trial, on four lanes of 6 with a loop of 20, putting 30
   back that way cost no diversions, and in reverse about 32.
4. Resume with `--lift` for each carton that you took off, in any order, and with `--more` if you
   added any. One start may lift from both pallets and from the line.

Say that the report has `pallet a (complete): 1 water, 2 water, 3 chips`:

    tmp/main plan.json --state batch-17 --lift 3 --more            # to replace the chips
    tmp/main plan.json --state batch-17 --lift 2 --lift 3 --more   # or, to replace carton 2

The robot puts each replacement in the same layer and slot, by a move with a new number. A run that
was `complete` carries on like any other, and ends `short` if the batch has no replacement. If the
start is refused, mend the command, or put the cartons back where they were before you resume.

## Limits

- **Each jam is cleared with the fewest diversions,** but that needn't be the fewest over a batch.
- **Sharing a product doesn't look ahead.** Giving a carton to the robot with more left to stack can
  lead to a later `jammed` that giving it to the other would have avoided, even in a batch that
  arrives in stacking order.
- **A move that's underway is seen through, even if a lift changes what's needed.** It may then
  divert a needed carton, or give the line's last free place to one that's no longer needed.
- **A correction that crosses a `seen` on its way may not be repeated.** A `seen` only answers for
  the reports that had been read when it was sent, and not for one that was still waiting. If the run
  ends before it has saved that one, as by a kill or a failed save, a resumed run won't know of it.
- **After `unsaved`, a resumed run may finish without hearing a correction again.** So act on the
  earlier report's `(doubtful)` marks yourself.
- **A signal that comes just after the report is printed can replace the exit code.** The report and
  the state file are still right.
- **A silent scanner is waited for without limit.** So is a carton whose first report can never be
  read, such as `carton 1 iced tea`. It holds up all those behind it, and only the log says why.
- **Each line has to end with LF or CR LF.** A bare carriage return doesn't end one. A line has no
  length limit, so input with no line endings fills the memory.
- **A blocked standard error pauses the run** at its next log line, since none is ever dropped.
- **The disk has to keep what it has synced,** and write a sector whole.

## What's proved

`stet prove` checks these rules for every input. They hold for the program's record of the line,
which is true to the real one if the equipment does its duties. They start from the plan and the
messages as they were parsed, so a line that can't be read halts nothing and puts nothing in doubt.

**Cartons**
- Each pallet is stacked in the plan's order, layers and slots, and no lane or loop is overfilled.
- Every scanned carton is in exactly one place or lifted. No two moves underway have the same carton,
  and none has a lifted one.
- A message changes where the cartons are only if it reports the next carton or confirms a move. A
  confirmation makes its own move, once, and only if that's underway.
- A contradiction halts the run, unless it's about a lifted carton's product. Each disagreement is
  kept once, in the order first heard, and just the cartons whose product was changed are doubtful.

**Commands**
- Waiting input is read before a move is started, repeated or given up. If the input never lets up,
  the program acts after each MiB.
- Each new move's command is written once, unless output has failed, or a halt during the save took
  the move back. It's repeated only after its timeout, under its own number, and up to `--attempts`
  sends since it started or the run was resumed. Nothing else is sent but `seen`.

**Choosing moves,** at the moment when each is chosen
- Picks come first, and a robot takes the lowest-numbered carton that it can. If both can pick, the
  one with more left to stack chooses first, or robot a if they're level.
- A carton is diverted only when nothing is moving and no lane has a needed carton in front. If any
  conveyor moves would free a scanned carton that's needed, the route taken diverts no more than they
  would. If none would, it diverts only when every lane is full and a carton waits on the infeed.
- The infeed only gets the last free place in the lanes and the loop for a needed carton that goes
  straight to a lane's front.
- With one pallet to stack and nothing lifted, a batch that arrives in its exact order is never
  diverted, whatever the timing. That's proved step by step, and whole runs are only tested.

**Saving and resuming**
- With a state file, each new move and each message that changes the record goes into the next save.
  A new command or a `seen` only goes out once that save has succeeded.
- A `seen` counts just the cartons on record at that save, and isn't sent if a disagreement has been
  heard since. It's `seen all` just when those are the whole batch, and no disagreement about its
  size or an outside carton is left.
- A run only resumes under the plan that was saved. From the record that's read back, it keeps every
  scanned carton, the moves underway, their numbering and the count of diversions, and its timers
  start again. If nothing is lifted, every carton keeps its place.
- A lift is refused in just the cases [listed above](#saving-and-resuming). Only the cartons named
  are lifted, and the others on a pallet keep their slots, with no gap.
- `--lift` and `--more` drop just the disagreements that they settle. One that's left halts the
  resumed run, but an earlier stop or lost link doesn't.

**Endings**
- Once a `stop` line or a signal has been read, no new move starts. Unless the input ends, a run
  only ends when each move has been confirmed or its last attempt has timed out.
- Only `unconfirmed` leaves a move underway, and it always does. After `unsaved`, though, the state
  file may have moves underway that the report doesn't.
- `complete` means that both pallets hold all that the plan lists, and no unsettled disagreement is
  left. `jammed` and `short` mean that a pallet is unfinished, and no conveyor moves could free a
  needed carton. It's `short` just when the whole batch has been scanned and has none left.
- A run that isn't over has a time to wake up at, unless it's waiting for the scanner with an empty
  infeed and no needed carton.

No index or arithmetic in this program's own code can crash a run, apart from a 64-bit counter
running out. That leaves out Stet's libraries, running out of memory, and one check at run time:
that the line reader, which is given no limit, never finds a line too long.

## What's only tested

`stet test --scripts` runs random batches against simulated equipment that loses, delays and repeats
messages. It stops and kills them, and cuts off their power, their disk or a device, at any moment.
The last report is compared with where the cartons really are. The built program also stacks 10,000
cartons over real pipes, and is killed again and again in a smaller batch. These rest on tests alone:

- The plan, the options and each line of input are read correctly, and each command has the right
  text.
- The log, the opening line, the exit code and the report, with its disagreements and marks, are
  right.
- A run gets to its end, notices signals and waiting input, and sleeps for the right time. A carton
  gets its travel time before it's recalled, and both robots and the conveyor work at once.
- A save reaches the file whole or not at all, and the file gives the same record back, even if an
  earlier version wrote it. Damage is noticed, one run at a time has the file, and a refused start
  sends nothing and leaves it as it was.
- Resuming loses no acknowledged carton, makes no move twice and gives no move's number to another.
  Whatever a `seen` covers, of the reports read before it was sent, outlasts a kill or a failed save.
- `--lift` and `--more` outlast a kill. After a lift, the other cartons on the line keep their places
  and their order, and the run goes on to replace those that came off its pallets.
- The lesser choices are made as intended: which lane a carton enters, which cartons are let in while
  a robot works, ties between diversions, and which lane is cleared before a needed carton is scanned.
- In a batch of different products, one carton that comes early costs at most one diversion.
