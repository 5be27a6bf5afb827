# Reviews

## 2027-01-06, of 1e30121

### Bug: `seen all` acknowledges a carton that wasn't recorded, and the resumed run has lost it

The operator adds a carton to a batch whose `end` is on record, without `--more`. The plan is:

    {"lanes": [2], "recirculation": {"capacity": 2, "travel_ms": 0}, "pallets": {"a": [["x", "y"]], "b": []}}

Run it with `--state run`, keep the input open, and wait for each answer:

| The equipment says | The program answers |
|-|-|
| `carton 1 x`, `end 1` | `seen all`, `feed 1 carton 1 lane 1` |
| `carton 2 y`, `end 2` | **`seen all`** |
| `done 1` | It ends `contradicted`, with `carton 2 is outside the batch` and `infeed: empty` |

Resume with `--more`, as README.md says to. The scanner sends its `end` again, but not carton 2,
which a `seen` has covered:

| The equipment says | The program answers |
|-|-|
| `end 2` | **`seen 1`**, `pick 2 carton 1 lane 1 robot a layer 1 slot 1` |
| `done 2` | Nothing, and nothing is logged |
| `stop`, 10 s later | It ends `stopped`, with `pallet a (needs y): 1 x`, `infeed: empty` and `unscanned: 1` |

**The right answer:** the resumed run stacks carton 2, and ends `complete`. `contradicted` was right,
but a carton mustn't be both acknowledged and forgotten. README.md says that `seen all` means that the
whole batch and its end are recorded, and that across a restart the scanner "keeps repeating what no
`seen` has covered". Rule 9 of NOTES.md says that resuming "loses no acknowledged carton".

**What it did:** it waited without limit, with the needed carton on the infeed and in no place in the
report. Adding another doesn't help, since `carton 3 y` then skips a number and is ignored. Forgetting
`--more` after putting a replacement on the infeed is a likely way into this. A scanner gets past it
only if it reports cartons again that it was told were seen.

### For the owner to decide

I tried each of these. None is counted as a bug, but each could hurt a user.

1. **Replacing a carton in mid-batch jams the line.** With lanes `[2, 2]`, a loop of 3, and 12
   different products that arrive in order, stop after the first is stacked, and replace it as
   README.md says. The run ends `jammed` at once, since the replacement is behind ten others on the
   infeed. The advice for `jammed` is to take cartons off the lanes or the loop, but they hold only
   one. Lifting cartons 7 to 12 off the infeed, and putting them behind it, did finish the batch.
   Should the operator be told that, or be able to put a replacement in at the front?
2. **A carton under or before another can't be lifted alone,** though the ticket allows it. With
   `1 x, 2 y` in one layer, `--lift 1` is refused. This is the open question in NOTES.md. The sound
   cartons that have to come off with it then meet gap 1.
3. **A doubtful carton whose pick is underway has to be stacked before it can be lifted.** After
   `carton 1 bleach`, its pick is still repeated, even by a resumed run, and `--lift 1` is refused.
4. **A report that can't be read is only logged.** After `carton 1 x`, the line
   `carton 1 drain cleaner` casts no doubt, and the carton is stacked as an x. And a first report of
   `carton 1 iced tea` holds up the whole batch without limit.
5. **A conveyor move that's underway is seen through after a lift has made it wrong.** A carton that
   was now needed, at a lane's front, was diverted. One that was no longer needed took the last free
   place, and the run ended `jammed`. NOTES.md names only the diversion.
6. **Sharing a product can jam a batch that arrives in order.** With lanes `[1]`, a loop of 1, pallets
   `x p q r` and `x s t u v`, and the batch `x p q r x s t u v`, it's `jammed` after one pick.
7. **Yesterday's state file ends today's batch** as `complete`, with exit code 0 and nothing stacked,
   if the plan is the same.
8. **A blocked standard error holds up repeats and SIGTERM,** and input with no line endings fills the
   memory: 300 MiB of it took about as much.

### What else I tried, and found right

- 1,000 random batches with 14 starts each, against a separate model of the equipment. They had kills,
  stops, changed products, lost and repeated confirmations, and 18,770 lifts off pallets and the line.
  Every move, slot and report matched. A search of all conveyor moves found no jam that could have
  been cleared with fewer diversions, and no way out of a `jammed` or a `short`.
- A state file cut at every byte, and with a bit changed in every byte: each was refused and left as
  it was. Also one that was removed, replaced or cut during a run, one reached through links, and a
  folder, a pipe or the plan in its place.
- Closed standard streams, the program piped into itself, odd products and option values, and the
  largest capacities and timeouts.
- Large runs. 5,000 cartons were lifted and stacked again in 4 s, and 100,000 were stacked in 70 s.
  No run averaged as much as a millisecond a move.
