// Reads back the cartons that a report lists on the line and the pallets, from its text alone.

// For example, `place` is "pallet a" or "lane 2", and `entry` is "3 tea (doubtful)".
pub data Listed { place: Text, entry: Text }

pub fn Listed.number(self) -> Int { @entry.cut(' ').0.to_int() else panic("a carton's number") }

pub fn Listed.without_marks(self) -> Str { @entry.cut_text(" (").0 }

// The place whose cartons are on this line of a report. Lifted cartons aren't in one.
pub fn place_on(line: Str) -> Str? {
  (label, some(_)) = line.cut_text(": ") else return none
  if label.cut(' ').0 is not ("pallet" | "lane" | "loop" | "infeed") { return none }
  label.cut_text(" (").0
}

pub fn listed_cartons(report: Str) -> List<Listed> {
  var listed = List<Listed>()
  for line in report.lines() {
    place = place_on(line) else continue
    if line.cut_text(": ").1 is some(entries) and entries != "empty" {
      for entry in entries.split_text(", ") { listed.push(Listed { place, entry }) }
    }
  }

  listed
}
