// What's saved of a run: each thing that changed its record, in order. Replaying those through a
// Coordinator gives the record back, with all that's proved of one.
import bytes { Bytes }
import ./coordinator { Amendments, Coordinator }
import ./line { Move }
import ./messages { Message }
import ./plan { Plan }
import ./retries { Patience }

pub type Entry =
  | began(Plan)          // This comes first, and only there.
  | heard(Message)       // Only a message that changed the record is kept.
  | started(List<Move>)  // They aren't chosen afresh, so a later version may choose differently.
  | withdrawn            // The moves that were started last were never sent.
  | resumed(Amendments)

pub Entry is Bytes { is_saved = true }

pub type Mismatch =
  | other_plan
  | impossible  // No run could have saved these entries.

pub fn decode(saved: [u8]) -> List<Entry>? {
  var entries = List<Entry>(), at = 0
  while at < saved.size { entries.push(try bytes.try_decode_at<Entry>(saved, edit at)) }
  entries
}

pub fn replay(entries: [Entry], plan: Plan, patience: Patience, now: MonotonicTime) -> Coordinator {
  claim if succeeds {
    entries.first() == :began(plan) and result.jobs.line.plan == plan
  }

  some(:began(saved_plan)) = entries.first() else fail Mismatch.impossible
  if saved_plan != plan { fail Mismatch.other_plan }

  var run = Coordinator(plan, patience)
  for index, entry in entries {
    match entry {
      :began(_) => if index > 0 { fail Mismatch.impossible }
      :heard(message) => if not run.receive(message, now) { fail Mismatch.impossible }
      :started(moves) => if not is_withdrawn(entries[index + 1..]) {
        for move in moves {
          if not run.start_again(move, now) { fail Mismatch.impossible }
        }
      }
      :withdrawn => {}
      :resumed(amendments) => run = run.resume(amendments, now) catch _ { fail Mismatch.impossible }
    }
  }

  run
}

// Only messages can come between moves and their withdrawal. The equipment never hears of such
// moves, so a replay leaves them out, and their numbers go to the next ones.
fn is_withdrawn(later: [Entry]) -> Bool {
  later.first_where(entry => entry is not :heard(_)) is some(:withdrawn)
}
