import file_details
import system { FakeDisk }

fn disk_with_mailbox() -> FakeDisk {
  var disk = FakeDisk.new()
  disk.files["mbox"] = copy "mail".bytes
  disk
}

with Fs, Disk, FileInfo, FileControl = disk_with_mailbox(), Process = unix.FakeProcess {}

fn location() -> Location { Location { path: "mbox" } }

fn lock_briefly(wait: Duration) {
  with_locks(location(), wait, _ => {})
}

data Oops {}

test "all three locks are held during the work, and none after it" {
  other = io.open_to_write("mbox")
  with_locks(location(), 0s, mailbox => {
    expect mailbox.read() == "mail".bytes
    expect FileControl.flock(other.handle, :shared) == :failed(:busy)
    expect Disk.lock(other.handle, 4, 1, :shared) == :failed(:busy)
    expect Fs.files.has("mbox.lock")
  })

  expect Fs.files.keys() == ["mbox"]
  expect FileControl.flock(other.handle, :exclusive) == :done
  expect Disk.lock(other.handle, 0, 1, :exclusive) == :done
}

test "a failure releases the dot lock" {
  expect with_locks(location(), 0s, _ => fail Oops {}) fails Oops {}
  expect Fs.files.keys() == ["mbox"]
}

test "either of a delivery agent's kernel locks keeps the program out" {
  other = io.open_to_write("mbox")
  if each(true, false) {
    expect FileControl.flock(other.handle, :shared) == :done
  } else {
    expect Disk.lock(other.handle, 0, 1, :shared) == :done
  }

  expect lock_briefly(2s) fails io.Error { reason: :busy, .. }
  expect Fs.files.keys() == ["mbox"]
}

// Makes other names for the mailbox, and returns the one that's numbered `choice`.
fn linked_name(choice: Int) -> Path {
  io.make_folders("home")
  file_details.make_symlink("mbox", "beside")
  file_details.make_symlink("../mbox", "home/link")
  file_details.make_symlink("link", "home/chain")
  file_details.make_symlink("..", "home/spool")
  names: List<Path> = ["mbox", "beside", "home/link", "home/chain", "home/spool/mbox"]
  names[choice]
}

test "by any name, the program and an agent that uses that name or the file's own take turns" {
  path = linked_name(each(0..5))
  linked = Location { path }
  agent_lock: Path = if each(true, false) { "{path}.lock" } else { "mbox.lock" }
  files = Fs.files.keys()

  with_locks(linked, 0s, _ => {
    expect io.save_new(agent_lock, "4711\n") fails io.Error { reason: :exists, .. }
  })

  io.save_new(agent_lock, "4711\n")
  expect with_locks(linked, 1s, _ => {}) fails io.Error { reason: :busy, .. }
  expect io.read(agent_lock) == "4711\n".bytes

  io.remove(agent_lock)
  expect Fs.files.keys() == files
}

test "a delivery agent's dot lock is respected until it's stale" {
  io.save("mbox.lock", "4711\n")
  expect lock_briefly(2s) fails io.Error { reason: :busy, .. }
  expect io.read("mbox.lock") == "4711\n".bytes

  _ = tasks.sleep(20m)
  lock_briefly(0s)
}

test "the dot lock of a run that crashed is taken over at once" {
  io.save("mbox.lock", "4711 digest\n")
  lock_briefly(0s)
  expect Fs.files.keys() == ["mbox"]
}

test "a dot lock that a delivery agent has taken over isn't removed" {
  with_locks(location(), 0s, _ => io.save("mbox.lock", "4711\n"))
  expect Fs.files.has("mbox.lock")
}

test "mail that was added without a lock stops a cut" {
  with_locks(location(), 0s, mailbox => {
    expect not mailbox.cut_to(0, seen_size: 3)
    expect mailbox.cut_to(1, seen_size: 4) and mailbox.read() == "m".bytes
  })
}

test "a mailbox that's replaced as it's being locked is opened again" {
  io.save("new", "newer mail")
  _ = tasks.map_index(2, task => if task == 0 {
    with_locks(location(), 1s, mailbox => { expect mailbox.read() == "newer mail".bytes })
  } else {
    io.rename("new", "mbox")
  })

  expect Fs.files.keys() == ["mbox"]
}
