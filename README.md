# Palletizer lane coordinator

Feeds mixed cartons from conveyor lanes to two robots, each of which stacks its own pallet in the
order that you give. When neither robot can proceed, it sends the fewest cartons around the
recirculation loop that will free a needed one, or reports that no diversion can.

    infeed ──┬──> lane 1 ──┬──> robot a
             ├──> lane 2 ──┼──> robot b
             └──── loop <──┘

To build it, and watch it stack two small pallets:

    stet build
    examples/demo.sh tmp/main

## Running it

    tmp/main PLAN [--timeout 30s] [--attempts 3]

The equipment, or a bridge to it, is connected to standard input and output. The plan gives each
lane's capacity, the loop's capacity and travel time, and each pallet's layers from the bottom up.
A product is one word, and any carton of that product will do.

```json
{
  "lanes": [2, 2],
  "recirculation": {"capacity": 3, "travel_ms": 500},
  "pallets": {
    "a": [["water", "water"], ["chips"]],
    "b": [["cola"], ["tea", "eggs"]]
  }
}
```

To stop, send the line `stop`, or SIGINT, SIGTERM or SIGHUP. No new move starts, and those underway
are seen through, so keep the bridge running until the coordinator exits. However a run ends,
standard error gets the outcome and the place of every scanned carton. If the batch's size is known,
it also says how many cartons are still unscanned. If the scanner contradicted itself, it says what
disagreed, and marks each carton whose product was changed:

    contradicted: the scanner's reports disagree
      carton 1 was tea, then bleach
    pallet a (needs eggs): 1 tea (doubtful)

| Exit code | Outcome |
|-|-|
| 0 | `complete` |
| 1 | `jammed`: no diversion can free a needed carton. `short`: the batch has no needed carton |
| 2 | The plan or the command line is wrong |
| 3 | A move is `unconfirmed`, the link is `disconnected`, or the scanner `contradicted` itself |
| 4 | `stopped` |

## Equipment messages

Each is one line. The conveyor and the two robots work at once, with one move each.

| From the equipment | Meaning |
|-|-|
| `carton 3 tea` | The third carton on the infeed is tea. Cartons count from 1 |
| `end 7` | The batch has 7 cartons in all |
| `done 8` | Move 8 has been made |
| `stop` | Finish the moves underway, and exit |

| To the equipment | Meaning |
|-|-|
| `feed 1 carton 3 lane 2` | Move 1 takes carton 3 from the infeed into lane 2 |
| `divert 5 carton 3 lane 2` | From the front of the lane onto the loop |
| `recall 7 carton 3 lane 1` | From the loop into the lane |
| `pick 8 carton 3 lane 1 robot b layer 2 slot 1` | From the front of the lane onto a pallet |
| `seen 3`, `seen all` | The scanner's first 3 cartons are recorded, or the whole batch and its end |

A command that isn't confirmed within `--timeout` is sent again with the same move number, up to
`--attempts` sends in all. So the equipment has two duties:

- **It makes each numbered move at most once in a run.** If the move has been made, it answers a
  repeat with `done` again. If the move is in progress, it ignores the repeat. Numbers start at 1 in
  each run, so it has to forget those of the last one.
- **The scanner repeats its reports** until a `seen` covers them.

## What's proved

These hold for the coordinator's record of the line, which is true to the real one if the equipment
does its duties. They start from the plan and the messages as they were parsed.

**Cartons**
- Each pallet holds the products that the plan lists, in that order, and no lane or loop holds more
  than the plan allows, in whatever order the moves underway finish. The layer and slot that are
  worked out for a pick are the plan's for that position.
- Every scanned carton is in exactly one place. No two moves underway have the same carton.
- The record changes only when the next carton is scanned, or a move starts or is confirmed. A
  scanner that contradicts what's on record halts the run.
- Each different disagreement is kept once, in the order first heard, even while the run winds down.
  A run is halted as `contradicted` just when it has one. The cartons that count as doubtful are
  exactly those whose product was changed. Printing all that in the report is only tested.

**Commands and confirmations**
- Before it starts, repeats or gives up a move, the coordinator reads until a read comes back empty.
  If the input never lets up, it acts after each MiB.
- Each move that's recorded as underway has its command written once, unless output has failed. The
  only other things written are repeats and `seen`.
- A move is repeated only when its timeout has passed, under its own number, and up to `--attempts`
  sends in all.
- A confirmation makes that move and no other, and leaves the rest underway. It counts once, and one
  for a move that isn't underway changes nothing in the record.

**Choosing moves**
- A pick that can start comes before any other move, and is from the lowest lane. If both robots can
  pick, the one with more cartons left to stack chooses first, or robot a if they're level. So when
  both are free and need the same carton, that one gets it.
- A carton is diverted only when nothing is moving and no lane has a needed carton in front.
- If any sequence of conveyor moves would free a scanned carton that's needed, the coordinator
  follows a route that diverts no more than that sequence. With no such route, it diverts only if
  every lane is full and a carton is waiting on the infeed.
- The infeed only gets the line's last free place for a needed carton that goes to a lane's front.

**Endings**
- Once a `stop` line or a signal has been read, no new move starts. Unless the input ends, a run
  only ends when each move has been confirmed or its last attempt has timed out.
- Only `unconfirmed` leaves a move underway, and it always does.
- `complete` means that both pallets hold all that the plan lists, from a scanner that hasn't
  contradicted itself.
- `jammed` and `short` mean that a pallet is unfinished, and that no conveyor moves at all could
  free a needed carton, whatever is still to be scanned. It's `short` only if the whole batch has
  been scanned and no needed carton is left, and `jammed` only if one is left or may yet come.
- A run that isn't over has a time to wake up at, unless it's waiting for the scanner with an empty
  infeed and no needed carton.

No index or arithmetic in this program's own code can crash a run, apart from a 64-bit counter
running out. That leaves out Stet's libraries, running out of memory, and one check at run time:
that the line reader, which is given no limit, never finds a line too long.

## What's only tested

- Reading the plan and the options, splitting input into lines, and the text of each message,
  including what `seen` acknowledges.
- That signals and waiting input are noticed, that the loop sleeps for the right time, and that a
  carton gets its travel time before it's recalled.
- The log, the final report and the exit code. Random batches are stopped, cut off or left with a
  silent device at any moment, and the report is compared with where the cartons really are. Its
  disagreements and `(doubtful)` marks are compared with a model, on random scanner reports.
- That a run gets to its end. Random batches run against simulated equipment that loses, delays and
  repeats messages, and 10,000 cartons run over real pipes.
- That both robots and the conveyor work at once.
- The choice of lanes, which cartons are let in while a robot works, ties between diversions, and
  which lane is cleared when no needed carton has been scanned yet.
- That in a batch of different products, one carton that comes early costs at most one diversion.

Each jam is cleared with the fewest diversions. That needn't be the fewest over a whole batch. And
sharing a product doesn't look ahead, so it won't avoid every jam. Giving a carton to the robot with
more left can lead to a later `jammed` that giving it to the other would have avoided, even in a
batch that arrives in stacking order.
