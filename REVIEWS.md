# Reviews

Each review describes the commit that it names. Both bugs have since been fixed, and README.md and
NOTES.md say what holds today.

## 2027-01-06, of 1e30121

### Bug: `seen all` acknowledges a carton that wasn't recorded, and the resumed run has lost it

The operator adds a carton to a batch whose `end` is on record, without `--more`. The plan is:

    {"lanes": [2], "recirculation": {"capacity": 2, "travel_ms": 0}, "pallets": {"a": [["x", "y"]], "b": []}}

Run it with `--state run`, keep the input open, and wait for each answer:

| The equipment says | The program answers |
|-|-|
| `carton 1 x`, `end 1` | `seen all`, `feed 1 carton 1 lane 1` |
| `carton 2 y`, `end 2` | **`seen all`** |
| `done 1` | It ends `contradicted`, with `carton 2 is outside the batch` and `infeed: empty` |

Resume with `--more`, as README.md says to. The scanner sends its `end` again, but not carton 2,
which a `seen` has covered:

| The equipment says | The program answers |
|-|-|
| `end 2` | **`seen 1`**, `pick 2 carton 1 lane 1 robot a layer 1 slot 1` |
| `done 2` | Nothing, and nothing is logged |
| `stop`, 10 s later | It ends `stopped`, with `pallet a (needs y): 1 x`, `infeed: empty` and `unscanned: 1` |

**The right answer:** the resumed run stacks carton 2, and ends `complete`. `contradicted` was right,
but a carton mustn't be both acknowledged and forgotten. README.md says that `seen all` means that the
whole batch and its end are recorded, and that across a restart the scanner "keeps repeating what no
`seen` has covered". Rule 9 of NOTES.md says that resuming "loses no acknowledged carton".

**What it did:** it waited without limit, with the needed carton on the infeed and in no place in the
report. Adding another doesn't help, since `carton 3 y` then skips a number and is ignored. Forgetting
`--more` after putting a replacement on the infeed is a likely way into this. A scanner gets past it
only if it reports cartons again that it was told were seen.

### For the owner to decide

I tried each of these. None is counted as a bug, but each could hurt a user.

1. **Replacing a carton in mid-batch jams the line.** With lanes `[2, 2]`, a loop of 3, and 12
   different products that arrive in order, stop after the first is stacked, and replace it as
   README.md says. The run ends `jammed` at once, since the replacement is behind ten others on the
   infeed. The advice for `jammed` is to take cartons off the lanes or the loop, but they hold only
   one. Lifting cartons 7 to 12 off the infeed, and putting them behind it, did finish the batch.
   Should the operator be told that, or be able to put a replacement in at the front?
2. **A carton under or before another can't be lifted alone,** though the ticket allows it. With
   `1 x, 2 y` in one layer, `--lift 1` is refused. This is the open question in NOTES.md. The sound
   cartons that have to come off with it then meet gap 1.
3. **A doubtful carton whose pick is underway has to be stacked before it can be lifted.** After
   `carton 1 bleach`, its pick is still repeated, even by a resumed run, and `--lift 1` is refused.
4. **A report that can't be read is only logged.** After `carton 1 x`, the line
   `carton 1 drain cleaner` casts no doubt, and the carton is stacked as an x. And a first report of
   `carton 1 iced tea` holds up the whole batch without limit.
5. **A conveyor move that's underway is seen through after a lift has made it wrong.** A carton that
   was now needed, at a lane's front, was diverted. One that was no longer needed took the last free
   place, and the run ended `jammed`. NOTES.md names only the diversion.
6. **Sharing a product can jam a batch that arrives in order.** With lanes `[1]`, a loop of 1, pallets
   `x p q r` and `x s t u v`, and the batch `x p q r x s t u v`, it's `jammed` after one pick.
7. **Yesterday's state file ends today's batch** as `complete`, with exit code 0 and nothing stacked,
   if the plan is the same.
8. **A blocked standard error holds up repeats and SIGTERM,** and input with no line endings fills the
   memory: 300 MiB of it took about as much.

### What else I tried, and found right

- 1,000 random batches with 14 starts each, against a separate model of the equipment. They had kills,
  stops, changed products, lost and repeated confirmations, and 18,770 lifts off pallets and the line.
  Every move, slot and report matched. A search of all conveyor moves found no jam that could have
  been cleared with fewer diversions, and no way out of a `jammed` or a `short`.
- A state file cut at every byte, and with a bit changed in every byte: each was refused and left as
  it was. Also one that was removed, replaced or cut during a run, one reached through links, and a
  folder, a pipe or the plan in its place.
- Closed standard streams, the program piped into itself, odd products and option values, and the
  largest capacities and timeouts.
- Large runs. 5,000 cartons were lifted and stacked again in 4 s, and 100,000 were stacked in 70 s.
  No run averaged as much as a millisecond a move.

## 2027-01-06, of a47c364

A second review of the same code, which looked where the first didn't. The first one's bug is still
open.

### Bug: a changed product is acknowledged before it's saved, and the resumed run stacks the carton

The scanner corrects a carton while its first report is being saved, and then the run is killed or
its next save fails. The plan is:

    {"lanes": [2], "recirculation": {"capacity": 2, "travel_ms": 0}, "pallets": {"a": [["x"]], "b": []}}

Run it with `--state run`, and keep the input open:

| What happens | The program answers |
|-|-|
| `carton 1 x` and `end 1`, in one write | |
| `carton 1 bleach`, as soon as `run` starts to grow | **`seen all`**, and no `feed` |
| `kill -9`, as soon as that's read | |
| A resume with `--timeout 50ms`. The scanner has nothing left to repeat | `feed 1 carton 1 lane 1` |
| `done 1` | **`pick 2 carton 1 lane 1 robot a layer 1 slot 1`** |
| `done 2` | It ends **`complete`**, with exit code 0 and `pallet a (complete): 1 x` |

That happened in 38 of 40 tries. With the file limited to 102 bytes (RLIMIT_FSIZE) in place of the
kill, it happened in all 40. The first run then ends `contradicted` and `unsaved`, after its
`seen all`, and a plain resume drops the disagreement. The window is one save long, so a slow disk
widens it. To hit it with ease, run under `strace -f -e inject=fsync:delay_enter=200000`, and send
the correction 100 ms after the first report.

**The right answer:** either the resumed run ends `contradicted`, with `carton 1 was x, then bleach`,
or the first run sends no `seen`, so that the scanner repeats the correction. Rule 10 of NOTES.md says
that no `seen` goes out "until what it rests on is saved", and rule 8 that only `--lift` and `--more`
drop a disagreement. README.md says of `unsaved` that "the equipment's repeats make up the difference".

**What it did:** it had heard the correction before it answered, since it held back the feed. Yet the
correction wasn't saved, and the bleach was stacked as an x. After the kill, nothing warned of that.

### For the owner to decide

I tried each of these. None is counted as a bug, but each could hurt a user.

1. **A batch that arrives in perfect order is still sent around the loop,** if products repeat. With
   one pallet, lanes `[8, 8, 8, 8]`, and a pick that takes 3.5 times as long as a conveyor move, five
   batches of 200 cartons of 10 products took 25 to 80 diversions each. With one lane, they took none.
   A small case is `x x x x y z y` with lanes `[4, 4]`: the robot takes carton 7 from lane 1, so
   carton 5 has to be diverted. README.md does say that the count needn't be the fewest over a batch.
2. **A resumed run can finish before the scanner repeats an unsaved correction.** With a full disk,
   `carton 1 bleach` came during the last pick, and the run ended `contradicted` and `unsaved`. The
   resumed run got `done 2` first, and ended `complete` with no mark. No later resume reads the
   scanner, so only the earlier report shows the doubt.
3. **After `unsaved` for a state file that was moved or removed, "resume" starts a new run** without
   saying so. With a carton on the pallet, it answered `carton 2 y` with `seen 0`, and when stopped,
   reported `pallet a (needs x): empty`. Should a run say whether it's new or resumed?
4. **Giving `--more` again after a kill hides `short`.** It's easily done by repeating the command.
   The scanner's new `end` has had its `seen all`, so the run waits in silence for another.
5. **With `--attempts 1`, a move that was saved but never sent is never sent.** After a kill during
   that save, a resume ends `unconfirmed`, and the carton can't be lifted. The move has to be made by
   hand, or the run resumed with more attempts, which isn't safe unless it really was never sent.
6. **Lines that end in a bare carriage return,** as from some serial scanners, are never read, and
   nothing is logged.
7. **Very long lanes are slow once they fill.** With two lanes of the largest capacity, a slow robot
   and different products in order, 2,000 cartons took 8 s and 4,000 took 59 s. I gave up on 10,000
   after 150 s, a quarter of the way. No answer took over 0.2 s, so real equipment would hardly notice.

### What else I tried, and found right

- 30,000 batches with one early carton, under lopsided timings of the robots, conveyor and scanner.
  None took more than one diversion. And 5,000 batches in which the pallets share no product, each
  under four timings: whether a batch was completed never depended on the timing.
- A disk error or a kill at each write and sync of a small run, from the file's creation on. Each
  resumed to the right pallet, gave no number to two moves, and left no stray file. Of four runs that
  started together on a new file, just one went on, in each of 200 tries.
- The equipment on a Unix socket, on TCP with CRLF, and on a raw or cooked terminal, and a terminal
  that hangs up. A standard error that's full, closed by its reader, or read late after a signal.
- Seven stop signals during one move, with the default 90 s of retries. `nohup`, a process that's
  suspended past its timeout, and the loop's travel time by the clock.
- Plans with missing, repeated, null or mistyped fields, malformed options, and state files with the
  longest names, in a missing folder or behind a dangling link.
