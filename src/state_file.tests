import system { FakeDisk }

with Fs, Disk, FileInfo, FileControl = FakeDisk.new()

fn saved_text() -> Text { open("state").1.utf8_lossy() }

fn add_text(text: Str) {
  var file = open("state").0
  file.add(text)
}

test "what's added is there for the next run" {
  create("state", "one")
  add_text(" two")
  add_text(" three")
  expect saved_text() == "one two three"
  expect create("state", "again") fails io.Error { reason: :exists, .. }
}

test "only one run has the file at a time" {
  create("state", "one")
  first = open("state")
  expect saved_text() fails io.Error { reason: :busy, .. }
  _ = take first
  expect saved_text() == "one"
}

test "another kind of file is refused" {
  io.save("state", each("", "\{}", "a file that's longer than any header would be"))
  expect saved_text() fails Flaw.not_a_state_file
}

test "any saved byte that's changed or lost is noticed, even in the last addition" {
  create("state", "one")
  add_text(" two")
  at = each(0..header_size + 7)
  if each(true, false) { Fs.files["state"][at] ^= 1 } else { Fs.files["state"].truncate(at) }
  expect saved_text() fails Flaw(flaw) and (flaw == :damaged) == (at >= signature.size)
}

test "a power cut leaves an addition whole or missing, and the file can be added to again" {
  create("state", "one")
  addition = " two".repeat(2000)
  Disk.power_loss_after = each(0..10)
  is_saved = {
    add_text(addition)
    true
  } catch _ {
    false
  }

  Disk.restart(each(0..10))
  found = saved_text()
  expect found == "one{addition}" or (found == "one" and not is_saved)

  add_text(" three")
  Disk.restart(0)
  expect saved_text() == "{found} three"
}

test "an addition that fails at any step leaves every byte as it was" {
  create("state", "one")
  leftover = each("", " cut sh")
  Fs.files["state"].extend(leftover)
  before = io.read("state")
  Fs.failing_changes = [each(0..8)]
  expect add_text(" two".repeat(2000)) fails io.Error { .. }
  expect io.read("state") == before

  add_text(" three".repeat(2000))
  Disk.restart(0)
  expect saved_text() == "one" + " three".repeat(2000)
}

test "a file that's removed, replaced or cut meanwhile isn't taken for saved" {
  create("state", "one")
  var file = open("state").0
  match each(0..3) {
    0 => io.remove("state")
    1 => io.save("state", io.read("state"))
    else => io.open_to_write("state").resize(0)
  }

  expect file.add(" two") fails io.Error { reason: :missing | :changed, .. }
}
