import system { FakeDisk }

with Fs, Disk, FileInfo, FileControl = FakeDisk.new()

// Opens the folder as a new run would, and stages one file.
fn stage_one(kind: Kind, should_commit: Bool) {
  var archive = Archive.open("out", 0s)
  _ = archive.stage(kind, number => "number {number}".into_bytes())
  if should_commit { archive.commit(none) }
}

fn publish_all() -> List<Text> {
  var names = List<Text>()
  Archive.open("out", 0s).publish(item => names.push(item.name()))
  names
}

test "a file appears once it's committed, and only once" {
  stage_one(:issue, should_commit: true)
  expect not io.exists("out/issue-0001.eml")
  expect publish_all() == ["issue-0001.eml"]
  expect io.read_text("out/issue-0001.eml") == "number 1"

  io.remove("out/issue-0001.eml")
  expect publish_all().is_empty()
}

test "an uncommitted file is discarded, and leaves no gap" {
  stage_one(:issue, should_commit: false)
  expect publish_all().is_empty() and io.list_names("out").is_empty()
  stage_one(:issue, should_commit: true)
  expect publish_all() == ["issue-0001.eml"]
}

test "each kind's numbers go on after its files are taken away" {
  stage_one(:issue, should_commit: true)
  expect publish_all() == ["issue-0001.eml"]
  io.remove("out/issue-0001.eml")
  stage_one(:incomplete, should_commit: true)
  stage_one(:issue, should_commit: true)
  expect publish_all() == ["incomplete-0001.mbox", "issue-0002.eml"]
}

test "numbers go on from the files that are there, and are published in order" {
  io.make_folders("out")
  io.save("out/issue-9998.eml", "an old issue")
  for _ in 0..2 { stage_one(:issue, should_commit: true) }
  expect publish_all() == ["issue-9999.eml", "issue-10000.eml"]
}

test "a damaged state isn't taken for a new folder" {
  io.make_folders("out")
  io.save("out/.state", each("", "nonsense"))
  expect publish_all() fails DamagedState { .. }
}

test "a second run is kept out" {
  _first = Archive.open("out", 0s)
  expect publish_all() fails io.Error { reason: :busy, .. }
}
