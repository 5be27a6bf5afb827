// Adds a run's history to its state file. Entries are noted as they happen, and saved together.
import bytes
import ./history { Entry }
import ./state_file { StateFile }

// With no file, it keeps nothing.
pub type Journal { file: StateFile?, pub readonly has_failed: Bool = false, unsaved: List<u8> = [] }
  claim @unsaved.is_empty() or (@file is not none and not @has_failed)

pub fn Journal.new(take file: StateFile?) -> Journal {
  claim not result.has_failed

  Journal { file }
}

pub fn Journal.note(edit self, entry: Entry) {
  claim @has_failed == old @has_failed
  claim if @file is not none and not @has_failed { @unsaved == old @unsaved + bytes.encode(entry) }

  if @file is not none and not @has_failed { bytes.encode_to(entry, edit @unsaved) }
}

// Whether there's anything for `save` to write.
pub fn Journal.is_behind(self) -> Bool { not @unsaved.is_empty() }

// After one failure, nothing more is saved.
pub fn Journal.save(edit self) {
  claim not @is_behind()
  claim @has_failed == (old @has_failed or StateFile.add failed _)
  claim (old self).is_behind() or @has_failed == old @has_failed
  claim StateFile.add.calls.size == if (old self).is_behind() { 1 } else { 0 }
  claim before StateFile.add(_, addition) { addition == old @unsaved }

  if not @is_behind() { return }
  unsaved = replace(edit @unsaved, [])
  edit file = @file else return
  file.add(unsaved) catch e {
    @has_failed = true
    Log.line("can't save the run: {e}")
  }
}
