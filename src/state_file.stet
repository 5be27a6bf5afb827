// A file that one run at a time adds to, and in which each addition is all or nothing.
//
// Its header gives the size and the checksum of all that's saved. An addition is synced before the
// header is made to cover it. So whatever lies beyond that size is a save that was cut short, and
// any fault within it is damage. The header fits in one sector, which a disk writes whole.
import crc
import io

const signature = "palletizer state 1\n"
const header_size = signature.size + 12

pub type Flaw = not_a_state_file | damaged

// How much is saved after the header, and its checksum.
data Extent { size: Size, checksum: u32 }

// It's locked until it's dropped.
pub type StateFile {
  path: Path,
  file: io.File,
  saved: Extent,
  // The remains of a save that was cut short, or none once this run has added something.
  leftover: List<u8>?,
}

fn Extent.header(self) -> List<u8> {
  concat([signature, u64(@size).le_bytes(), @checksum.le_bytes()])
}

fn Extent.end(self) -> Int { header_size + @size }

// The file appears whole or not at all. Fails with `exists` if the name is taken, or `busy` if
// another run is making it.
pub fn create(path: Path, contents: [u8]) {
  extent = Extent { size: contents.size, checksum: crc.crc32c(0, contents) }
  io.save_new(path, extent.header() + contents, wait: 0s) catch e {
    // The failure may have come after the file got its name.
    if e.reason is not (:exists | :busy) {
      remove_if_unused(path, contents) catch _ {}
    }

    fail e
  }
}

fn remove_if_unused(path: Path, contents: [u8]) {
  (_locked, found) = open(path)
  if found == contents { io.remove(path) }
}

// Returns the file and all that's saved in it, and changes nothing. Fails with `busy` if another
// run has it open.
pub fn open(path: Path) -> (StateFile, List<u8>) {
  file = io.open_to_write(path, create: false)
  if file.stat().kind != :file { fail Flaw.not_a_state_file }
  file.lock(0s)
  if file.read_exact(0, signature.size) != signature.bytes { fail Flaw.not_a_state_file }

  whole = file.read_all()
  (saved, contents, leftover) = split(whole) else fail Flaw.damaged
  (StateFile { path, file, saved, leftover: copy leftover }, copy contents)
}

fn split(whole: [u8]) -> (Extent, [u8], [u8])? {
  saved = Extent {
    size: try Size.of(try whole.le64(signature.size)),
    checksum: try whole.le32(signature.size + 8),
  }

  contents = try whole.slice(header_size, saved.end())
  if crc.crc32c(0, contents) != saved.checksum { return none }
  (saved, contents, whole[saved.end()..])
}

// Once this returns, `addition` outlasts a power cut. If it fails, the file is put back as it was,
// as far as the disk allows, and mustn't be added to again.
pub fn StateFile.add(edit self, addition: [u8]) {
  grown = Extent {
    size: Size.of(@saved.size + addition.size) else fail @file.error(:too_large),
    checksum: crc.crc32c(@saved.checksum, addition),
  }

  @check_in_place(@saved.end() + (@leftover?.size else 0))
  @write_out(addition, grown) catch e {
    @put_back() catch _ {}  // The first failure is the one to report.
    fail e
  }

  @saved = grown
  @leftover = none
}

fn StateFile.write_out(self, addition: [u8], grown: Extent) {
  // The last run may have ended before the header or the name that it wrote was on the disk.
  if @leftover is not none {
    write_synced(@file, 0, @saved.header())
    io.sync_parent(@path)
    @file.resize(@saved.end())
  }

  write_synced(@file, @saved.end(), addition)
  write_synced(@file, 0, grown.header())
  @check_in_place(grown.end())
}

fn write_synced(file: io.File, at: Int, data: [u8]) {
  require 0 <= at <= 1 << 62

  file.write_at(at, data)
  file.sync()
}

// Writes to a file that has been removed or replaced still succeed, but no later run would see
// them.
fn StateFile.check_in_place(self, size: Int) {
  named = io.stat(@path) else fail @file.error(:missing)
  if not named.is_same_file(@file.stat()) or named.size != size { fail @file.error(:changed) }
}

fn StateFile.put_back(self) {
  // After a failed sync, the first handle takes no more writes.
  file = io.open_to_write(@path, create: false)
  if not file.stat().is_same_file(@file.stat()) { return }

  header = @saved.header()
  if file.read_exact(0, header.size) != header { write_synced(file, 0, header) }
  file.resize(@saved.end())
  if @leftover is some(bytes) { file.write_at(@saved.end(), bytes) }
}
