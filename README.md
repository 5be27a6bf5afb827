# Palletizer lane coordinator

Feeds mixed cartons from conveyor lanes to two robots, each of which stacks its own pallet in the
order that you give. When neither robot can proceed, it sends the fewest cartons around the
recirculation loop that will free a needed one, or reports that no diversion can.

    infeed ──┬──> lane 1 ──┬──> robot a
             ├──> lane 2 ──┼──> robot b
             └──── loop <──┘

To build it, and watch it stack two small pallets:

    stet build
    examples/demo.sh tmp/main

## Running it

    tmp/main PLAN [--timeout 30s] [--attempts 3]

The equipment, or a bridge to it, is connected to standard input and output. The plan gives each
lane's capacity, the loop's capacity and travel time, and each pallet's layers from the bottom up.
A product is one word, and any carton of that product will do.

```json
{
  "lanes": [2, 2],
  "recirculation": {"capacity": 3, "travel_ms": 500},
  "pallets": {
    "a": [["water", "water"], ["chips"]],
    "b": [["cola"], ["tea", "eggs"]]
  }
}
```

To stop, send the line `stop`, or SIGINT, SIGTERM or SIGHUP. No new move starts, and those underway
are seen through, so keep the bridge running until the coordinator exits. However a run ends,
standard error gets the outcome and the place of every carton.

| Exit code | Outcome |
|-|-|
| 0 | `complete` |
| 1 | `jammed`: no diversion can free a needed carton. `short`: the batch has no needed carton |
| 2 | The plan or the command line is wrong |
| 3 | A move is `unconfirmed`, the link is `disconnected`, or the scanner `contradicted` itself |
| 4 | `stopped` |

## Equipment messages

Each is one line. The conveyor and the two robots work at once, with one move each.

| From the equipment | Meaning |
|-|-|
| `carton 3 tea` | The third carton on the infeed is tea. Cartons count from 1 |
| `end 7` | The batch has 7 cartons in all |
| `done 8` | Move 8 has been made |
| `stop` | Finish the moves underway, and exit |

| To the equipment | Meaning |
|-|-|
| `feed 1 carton 3 lane 2` | Move 1 takes carton 3 from the infeed into lane 2 |
| `divert 5 carton 3 lane 2` | From the front of the lane onto the loop |
| `recall 7 carton 3 lane 1` | From the loop into the lane |
| `pick 8 carton 3 lane 1 robot b layer 2 slot 1` | From the front of the lane onto a pallet |
| `seen 3`, `seen all` | The scanner's first 3 cartons are recorded, or the whole batch and its end |

A command that isn't confirmed within `--timeout` is sent again with the same move number, up to
`--attempts` sends in all. So the equipment has two duties:

- **It makes each numbered move at most once in a run.** If the move has been made, it answers a
  repeat with `done` again. If the move is in progress, it ignores the repeat.
- **The scanner repeats its reports** until a `seen` covers them.

## What's proved

These hold for the coordinator's record of the line, which is true to the real one if the equipment
does its duties.

- Each pallet holds the products of its order, in that order, and no lane or loop is overfilled,
  in whatever order the moves underway finish.
- Every scanned carton is in exactly one place. No two moves underway have the same carton.
- A timeout only repeats a move that's underway, under its own number. A confirmation counts once,
  and one for a move that isn't underway moves no carton.
- A carton is diverted only when nothing is moving and no lane has a needed carton in front.
- If any sequence of conveyor moves would free a scanned carton that's needed, the run doesn't end
  as jammed or short, and the coordinator follows a route that diverts no more than that sequence.
- Once a stop has been received, no new move starts.

## What's only tested

- Reading the plan into each pallet's order, the text of the messages (including the layer and slot),
  the scanner's bookkeeping, the timers, signals, the wait for moves at a stop, and the final report.
- That a run gets to its end. Random batches run against simulated equipment that loses, delays and
  repeats messages, and 10,000 cartons run over real pipes.
- The choice of lanes, and making room when no needed carton has been scanned yet.

Each jam is cleared with the fewest diversions. That needn't be the fewest over a whole batch, and on
a tight line other early choices might have avoided a later `jammed`.
