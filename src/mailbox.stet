// The shared mailbox file, and the locks that keep delivery agents out of it. They differ in which
// lock they use, so this takes all three: flock, fcntl and the file MAILBOX.lock.
import file_details
import io
import system { Disk }
import tasks
import unix { FileControl, Process }

const retry_interval = 100ms

// Delivery agents break a dot lock after 5 to 17 minutes, on the guess that its owner has died.
const stale_lock_age = 20m

// This follows the process ID in this program's dot locks.
const signature = " digest\n"

pub data Location { path: Path, uses_dot_locks: Bool = true }

// A mailbox that's locked.
pub type Mailbox { file: io.File, dot_locks: List<Path> }

// Runs `work` with the mailbox locked. Fails with `busy` if locking it takes longer than `wait`.
// A cancel only ends the wait, so that the mailbox isn't left locked or half rewritten.
pub fn with_locks<E>(location: Location, wait: Duration, work: fn(Mailbox) fails E) {
  // Locking writes to no file that's there.
  claim never uses files except [
    files.read,
    io.open_to_write,
    FileControl.flock,
    Disk.lock,
    io.save_new,
    io.remove,
    work,
  ]

  deadline = Clock.monotonic() + wait
  loop {
    if try_lock(location) is some(mailbox) {
      tasks.uncanceled(forever, () => work(mailbox)) catch e {
        release_dot_locks(mailbox.dot_locks) catch _ {}  // The first failure is the one to report.
        fail e
      }

      return release_dot_locks(mailbox.dot_locks)
    }

    if Clock.monotonic() >= deadline or tasks.sleep(retry_interval) is not :woke {
      fail io.error(location.path, :busy)
    }
  }
}

pub fn Mailbox.read(self) -> List<u8> { @file.read_all() }

pub fn Mailbox.sync(self) {
  claim if succeeds { io.File.sync returned _ }

  @file.sync()
}

pub fn Mailbox.overwrite(self, bytes: [u8]) {
  // It writes just these bytes, at the start, and syncs them.
  claim never uses files except [io.File.write_at, io.File.sync]
  claim before io.File.write_at(_, at, written) { at == 0 and written == bytes }
  claim if succeeds {
    io.File.write_at returned _ and after io.File.write_at returned _ { io.File.sync returned _ }
  }

  @file.write_at(0, bytes)
  @file.sync()
}

// Cuts the mailbox to `size`, unless a writer that ignores the locks has changed it from
// `seen_size`. Returns whether it did.
pub fn Mailbox.cut_to(self, size: Size, seen_size: Size) -> Bool {
  claim never uses files except [files.read, io.File.resize, io.File.sync]
  claim before io.File.resize(_, cut) {
    cut == size and last io.File.size returned found and found == seen_size
  }

  claim if succeeds and result {
    io.File.resize returned _ and after io.File.resize returned _ { io.File.sync returned _ }
  }

  if @file.size() != seen_size { return false }
  @file.resize(size)
  @file.sync()
  true
}

// Takes all the locks or none, so that a delivery agent that takes them in another order can't
// deadlock.
fn try_lock(location: Location) -> Mailbox? {
  // A Mailbox is only returned with all its locks, each exclusive.
  claim if succeeds and result is not none {
    FileControl.flock(_, :exclusive) returned :done
      and Disk.lock(_, 0, 1 << 61, :exclusive) returned :done
      and if location.uses_dot_locks {
        any dot_lock_paths(named) returned paths {
          named == location.path and try_dot_locks(paths) returned true
        }
      }
  }

  file = io.open_to_write(location.path, create: false)
  if file.stat().kind is not :file { fail file.error(:not_file) }

  if FileControl.flock(file.handle, :exclusive) is :failed(reason) {
    if reason is :busy { return none }
    fail file.error(reason)
  }

  if Disk.lock(file.handle, 0, 1 << 61, :exclusive) is :failed(reason) {
    if reason is :busy { return none }
    fail file.error(reason)
  }

  dot_locks = if location.uses_dot_locks { dot_lock_paths(location.path) } else { [] }
  if not try_dot_locks(dot_locks) { return none }

  // Whoever had the locks last may have put a new file in the mailbox's place.
  if io.stat(location.path) is some(named) and named.is_same_file(file.stat()) {
    return Mailbox { file, dot_locks }
  }

  release_dot_locks(dot_locks)
  none
}

// A dot lock goes by a name, and delivery agents may know a linked mailbox by the link's or by its
// own.
fn dot_lock_paths(path: Path) -> List<Path> {
  target = file_details.resolve_link(path)
  if target.display() == path.display() {
    ["{path}.lock"]
  } else {
    ["{path}.lock", "{target}.lock"]
  }
}

// Takes all of these or none.
fn try_dot_locks(paths: [Path]) -> Bool {
  claim if succeeds and result {
    every path in paths { try_dot_lock(path) returned true }
  }

  for at, path in paths {
    is_taken = try_dot_lock(path) catch e {
      release_dot_locks(paths[..at]) catch _ {}
      fail e
    }

    if not is_taken {
      release_dot_locks(paths[..at])
      return false
    }
  }

  true
}

fn try_dot_lock(path: Path) -> Bool {
  claim if succeeds and result { io.save_new(path) returned _ }

  if is_stale(path) { io.remove(path, durable: false) }
  io.save_new(path, own_dot_lock(), wait: 0s) catch e {
    if e.reason is :exists | :busy { return false }
    remove_own_dot_lock(path) catch _ {}  // The save may have failed after it made the file.
    fail e
  }

  true
}

// Call this with the kernel's locks held. A run keeps those for as long as its dot lock, so one
// with this program's signature was left by a crash.
fn is_stale(path: Path) -> Bool {
  stat = io.stat_no_follow(path) else return false
  Clock.now() - stat.modified.moment() >= stale_lock_age
    or (dot_lock_contents(path) is some(contents) and contents.ends_with(signature))
}

fn release_dot_locks(paths: [Path]) {
  for path in paths { remove_own_dot_lock(path) }
}

// A delivery agent may have taken the lock for stale, and put its own there.
fn remove_own_dot_lock(path: Path) {
  tasks.uncanceled(forever, () => if dot_lock_contents(path) == own_dot_lock().bytes {
    io.remove(path)
  })
}

// Returns none if there's no lock, or if it's another user's.
fn dot_lock_contents(path: Path) -> List<u8>? {
  io.read(path) catch io.Error { reason: :missing | :denied, .. } { none }
}

fn own_dot_lock() -> Text { "{Process.pid()}{signature}" }
