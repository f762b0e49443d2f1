import system { FakeDisk }

with Fs, Disk, FileInfo, FileControl = FakeDisk.new()

// Opens the folder as a new run would, and stages one file.
fn stage_one(kind: Kind, should_commit: Bool, id_line: Text? = none) {
  var archive = Archive.open("out", 0s)
  _ = archive.stage(kind, "number {archive.next_number(kind)}", id_line)
  if should_commit { archive.commit(none) }
}

fn publish_all() -> List<Text> {
  var names = List<Text>()
  Archive.open("out", 0s).publish(item => names.push(item.name()))
  names
}

test "a file appears once it's committed, and only once" {
  stage_one(:issue, should_commit: true)
  expect not io.exists("out/issue-0001.eml")
  expect publish_all() == ["issue-0001.eml"]
  expect io.read_text("out/issue-0001.eml") == "number 1"

  io.remove("out/issue-0001.eml")
  expect publish_all().is_empty()
}

test "an uncommitted file is discarded, and leaves no gap" {
  stage_one(:issue, should_commit: false)
  expect publish_all().is_empty() and io.list_names("out").is_empty()
  stage_one(:issue, should_commit: true)
  expect publish_all() == ["issue-0001.eml"]
}

test "each kind's numbers go on after its files are taken away" {
  stage_one(:issue, should_commit: true)
  expect publish_all() == ["issue-0001.eml"]
  io.remove("out/issue-0001.eml")
  stage_one(:incomplete, should_commit: true)
  stage_one(:issue, should_commit: true)
  expect publish_all() == ["incomplete-0001.mbox", "issue-0002.eml"]
}

test "numbers go on from the files that are there, and are published in order" {
  io.make_folders("out")
  io.save("out/issue-9998.eml", "an old issue")
  for _ in 0..2 { stage_one(:issue, should_commit: true) }
  expect publish_all() == ["issue-9999.eml", "issue-10000.eml"]
}

test "a damaged state isn't taken for a new folder" {
  io.make_folders("out")
  io.save("out/.state", each("", "nonsense"))
  expect publish_all() fails DamagedState { .. }
}

test "a second run is kept out" {
  _first = Archive.open("out", 0s)
  expect publish_all() fails io.Error { reason: :busy, .. }
}

test "any name that a file is staged under is read back" (kind: Kind, number: Int) {
  item = Item { kind, number }
  if number > 0 { expect Item.parse(item.name()) == item }
}

test "a number beyond 32 bits is published like any other" {
  io.make_folders("out")
  io.save("out/issue-4294967295.eml", "an old issue")
  stage_one(:issue, should_commit: true)
  expect publish_all() == ["issue-4294967296.eml"]
}

test "nothing is staged once the numbers have run out" {
  io.make_folders("out")
  io.save("out/issue-{Int.max_value()}.eml", "an old issue")
  expect stage_one(:issue, should_commit: true) fails io.Error { reason: :too_large, .. }
  expect io.list_names("out").size == 1
}

test "a name that's only like an issue's doesn't count" {
  io.make_folders("out")
  io.save("out/{each("issue-41.eml", "issue-00041.eml", "issue-0041.mbox")}", "notes")
  stage_one(:issue, should_commit: true)
  expect publish_all() == ["issue-0001.eml"]
}

fn unsent() -> List<Int> { Archive.open("out", 0s).unsent() }

test "an issue is unsent from its commit until it's settled, wherever its file goes" {
  stage_one(:issue, should_commit: true, id_line: "ID\n")
  expect unsent() == [1] and publish_all() == ["issue-0001.eml"]
  expect io.read_text("out/issue-0001.eml") == "number 1"
  io.remove("out/issue-0001.eml")

  archive = Archive.open("out", 0s)
  expect io.read_text(archive.write_message(1, "To\n")) == "To\nID\nnumber 1"
  expect archive.unsent() == [1]
  archive.settle(1)
  expect archive.unsent().is_empty() and io.list_names("out") == [".state"]
}

test "an uncommitted copy isn't taken for that of the next issue" {
  stage_one(:issue, should_commit: false, id_line: "ID\n")
  expect unsent().is_empty()
  expect publish_all().is_empty() and io.list_names("out").is_empty()
  stage_one(:issue, should_commit: true)
  expect unsent().is_empty()
}

test "unsent issues are in order of number, and a name that's only like a copy's isn't one" {
  io.make_folders("out")
  io.save("out/issue-9998.eml", "an old issue")
  io.save("out/{each(".unsent-41", ".unsent-0041.bak")}", "notes")
  for _ in 0..2 { stage_one(:issue, should_commit: true, id_line: "ID\n") }
  expect unsent() == [9999, 10_000]
}

test "a half-saved file of any kind and number is a leftover, and the finished one isn't" (
  kind: Kind,
  number: Size,
) {
  name = each(".state", ".staged-{Item { kind, number }.name()}", ".unsent-{number.zero_pad(4)}")

  // A save takes another tag if its usual name is in use.
  expect is_leftover(".{name}.0123456789abcdef{each("", "-2")}.saving~") and not is_leftover(name)
}

test "the hidden files have the names that earlier releases gave them" {
  (file, name) = each(
    (Hidden.state, ".state"),
    (Hidden.staged(Item { kind: :issue, number: 43 }), ".staged-issue-0043.eml"),
    (Hidden.unsent_copy(43), ".unsent-0043"),
    (Hidden.message, ".sending"),
  )
  expect file.file_name() == name and Hidden.parse(name) == file
}
