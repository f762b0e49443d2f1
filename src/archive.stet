// The folder that has the issues, and the mail that was set aside or rescued.
//
// A file is first staged under a hidden name. Saving the state commits every staged file at once,
// and each is then renamed into view. So a file appears just once, even if someone moves it out of
// the folder between a crash and the recovery.
//
// An issue that's to be sent is staged with a hidden copy, which the same save commits. The issue
// is unsent for just as long as that copy is there, whatever becomes of the published file.
import bytes { Bytes }
import file_trees
import io
import tasks
import ./removal { Removal }

// All the hidden files that a run keeps in the folder. `is_leftover` has the name that one goes by
// while it's being saved.
type Hidden =
  | state                     // .state has the numbers that are committed, and any pending removal.
  | staged(Item)              // .staged-issue-0043.eml is that file before it's published.
  | unsent_copy(number: Int)  // .unsent-0043 is the copy of an issue that's to be sent.
  | message                   // .sending is the mailer's input.

const state_name = ".state"
const staged_prefix = ".staged-"
const copy_prefix = ".unsent-"
const message_name = ".sending"

// A copy's name has no extension, so that it isn't swept up with the published files.
fn Hidden.file_name(self) -> Text {
  match self {
    :state => state_name
    :staged(item) => "{staged_prefix}{item.name()}"
    :unsent_copy(number) => "{copy_prefix}{number.zero_pad(4)}"
    :message => message_name
  }
}

// Returns the hidden file that has exactly this name, if any does.
fn Hidden.parse(name: Str) -> Hidden? {
  if name == state_name { return :state }
  if name == message_name { return :message }
  if name.strip_prefix(staged_prefix) is some(rest) { return :staged(try Item.parse(rest)) }

  found = Hidden.unsent_copy(try (try name.strip_prefix(copy_prefix)).parse_digits(10))
  if found.file_name() == name { found } else { none }
}

// A kind's name begins its files' names. `incomplete` is for all that's set aside, which includes
// an issue that came back whole.
pub table Kind | extension: Str {
  issue        | ".eml"
  incomplete   | ".mbox"
  rescued      | ".mbox"
}

// One of the folder's numbered files.
pub data Item { kind: Kind, number: Int }

// The removal of committed mail from the mailbox that has this absolute path.
pub data Pending { mailbox: Text, removal: Removal }

// The highest number of each kind.
data Numbers { issue: Int = 0, incomplete: Int = 0, rescued: Int = 0 }

data State { committed: Numbers = Numbers {}, pending: Pending? = none }
State is Bytes { is_saved = true }

// An open folder, which other runs are kept out of. `used` also counts what's only staged.
pub type Archive {
  folder: Path,
  lock: io.Lock,
  state: State,
  used: Numbers,
  pub readonly staged: ProofOnly<List<Staged>> = proof_only([]),  // since the last commit
}
  // The next number is above every one that's committed or staged.
  claim every kind: Kind { @state.committed.of(kind) <= @used.of(kind) }
  claim every file in @staged { file.item.number <= @used.of(file.item.kind) }
  // Neither count ever goes back, so no number is used again.
  claim every method {
    every kind: Kind {
      (old @used).of(kind) <= @used.of(kind)
        and (old @state).committed.of(kind) <= @state.committed.of(kind)
    }
  }

pub spec data Staged { item: Item, contents: List<u8>, is_to_send: Bool }

pub data DamagedState { path: Text }

pub fn Item.name(self) -> Text { "{@kind.name}-{@number.zero_pad(4)}{@kind.extension}" }

fn Item.parse(name: Str) -> Item? {
  (word, rest) = name.cut('-')
  kind = try Kind.from_name(word)
  number = try (try (try rest).strip_suffix(kind.extension)).parse_digits(10)
  item = Item { kind, number }
  if item.name() == name { item } else { none }
}

fn Numbers.of(self, kind: Kind) -> Int {
  match kind {
    :issue => @issue
    :incomplete => @incomplete
    :rescued => @rescued
  }
}

fn Numbers.include(edit self, item: Item) {
  match item.kind {
    :issue => @issue = max(@issue, item.number)
    :incomplete => @incomplete = max(@incomplete, item.number)
    :rescued => @rescued = max(@rescued, item.number)
  }
}

// Opens the folder, and makes it if it's missing. `wait` limits the wait for another run.
pub fn Archive.open(folder: Path, wait: Duration) -> Archive {
  claim if succeeds {
    result.staged.size == 0 and any load(_) returned saved { saved == result.state }
  }

  io.make_folders(folder)
  lock = io.lock("{folder}/", wait)
  state = load(folder)

  // A run that failed while it saved this may have left it readable, but not durable.
  if state.pending is not none { save(folder, state) }

  // So it is with an issue that was being settled, which a power cut would make unsent again.
  io.sync(folder)

  var used = state.committed
  for item in io.list_names(folder).filter_map(name => Item.parse(name)) { used.include(item) }
  Archive { folder, lock, state, used }
}

// Removes what a killed run was still writing or sending. `file_changes.remove_temps` would take
// other programs' files too.
pub fn Archive.remove_leftovers(self) {
  claim never uses files except [files.read, io.remove]
  claim before io.remove(removed, _) {
    last is_leftover(name) returned true and removed == path_of(@folder, name)
  }

  for name in io.list_names(@folder) {
    if is_leftover(name) { io.remove(path_of(@folder, name)) }
  }
}

// `io.save` writes a file as .NAME.TAG.saving~, and then renames it.
fn is_leftover(name: Str) -> Bool {
  // The state, the copies, and the staged and published files never begin with two dots.
  claim if result { name == ".sending" or name.starts_with("..") }

  if name == message_name { return true }
  if not (name.starts_with("..") and file_trees.is_unfinished(name)) { return false }
  target = name[1..].trim_suffix(".saving~").cut_last('.').0
  match Hidden.parse(target) {
    some(:state | :staged(_) | :unsent_copy(_)) => true
    some(:message) | none => false  // The message is written under its own name.
  }
}

pub fn Archive.pending(self) -> read Pending? { @state.pending }

// Returns the number that the next file of this kind will have.
pub fn Archive.next_number(self, kind: Kind) -> Int {
  @used.of(kind).checked_add(1) else fail io.error(@folder, :too_large)
}

// Writes the next file of this kind under its hidden name. An issue that's to be sent has an
// `id_line`, which goes at the top of its copy so that it's the same on every try.
pub fn Archive.stage(edit self, kind: Kind, contents: [u8], id_line: Text? = none) -> Item {
  proved require id_line is none or kind == :issue
  claim @pending() == (old self).pending()
  claim if succeeds {
    result == Item { kind, number: (old self).last_number(kind) + 1 }
      and @staged
        == old @staged + [Staged { item: result, contents, is_to_send: id_line is not none }]
      and every other: Kind {
        @last_number(other)
          == if other == kind { result.number } else { (old self).last_number(other) }
      }
  }

  // The file has been saved, durably and byte for byte.
  claim if succeeds {
    any io.save(path, saved, is_durable) returned _ {
      path == hidden_path(@folder, :staged(result)) and saved == contents and is_durable
    }
  }

  // So has its copy, if it's to be sent, and only then.
  claim if id_line is some(line) {
    if succeeds {
      any io.save(path, saved, is_durable) returned _ {
        path == hidden_path(@folder, :unsent_copy(result.number))
          and saved == line.bytes + contents
          and is_durable
      }
    }
  } else {
    io.save.calls.size <= 1
  }

  item = Item { kind, number: @next_number(kind) }
  io.save(hidden_path(@folder, :staged(item)), contents)
  if id_line is some(line) {
    io.save(hidden_path(@folder, :unsent_copy(item.number)), concat([line, contents]))
  }

  @used.include(item)
  @staged = proof_only(@staged + [Staged { item, contents, is_to_send: id_line is not none }])
  item
}

// Commits whatever has been staged, and records what remains to be done to the mailbox.
pub fn Archive.commit(edit self, take pending: Pending?) {
  claim if succeeds {
    @pending() == pending
      and @staged.size == 0
      and (every file in old @staged { @is_committed(file.item) })
      and any save(_, saved) returned _ { saved == @state }
  }

  state = State { committed: @used, pending }
  save(@folder, state)
  @state = state
  @staged = proof_only([])
}

// Gives each committed file its name, in order, and discards those that a crash left uncommitted.
pub fn Archive.publish(self, on_published: fn(Item)) {
  // A file appears only if it's committed, whole and in place of no other.
  claim never uses files except [files.read, io.remove, io.rename_new]
  claim before io.rename_new(from, to, is_durable) {
    is_durable
      and last hidden_path(@folder, file) returned path
      and file is :staged(item)
      and path == from
      and to == @published_path(item)
      and @is_committed(item)
  }

  // A committed one is never discarded, unless it's a second name for the published file.
  claim before io.remove(removed, _) {
    last hidden_path(@folder, file) returned path and path == removed and match file {
      :unsent_copy(number) => number > @state.committed.issue
      :staged(item) => not @is_committed(item)
        or last io.is_same_file(removed, @published_path(item)) returned true
      :state | :message => false
    }
  }

  names = io.list_names(@folder)

  // The next issue takes such a copy's number, and may not be one to send.
  for number in copies_among(names) {
    if number > @state.committed.issue { io.remove(hidden_path(@folder, :unsent_copy(number))) }
  }

  for item in staged_among(names).sorted_by(item => item.number) {
    from = hidden_path(@folder, :staged(item))
    to = @published_path(item)

    // On NFS, a crash during the rename can leave both names.
    if item.number > @state.committed.of(item.kind) or io.is_same_file(from, to) {
      io.remove(from)
    } else {
      io.rename_new(from, to)
      on_published(item)
    }
  }
}

// Returns the numbers of the unsent issues, lowest first, even in a run that has been told to stop.
pub fn Archive.unsent(self) -> List<Int> {
  tasks.uncanceled(forever, () => list_unsent(@folder, @state))
}

// Does the same without making, locking or changing the folder.
pub fn peek_unsent(folder: Path) -> List<Int> {
  if not io.exists(folder) { return [] }
  io.sync(folder)  // This is for the same reason as in `Archive.open`.
  list_unsent(folder, load(folder))
}

fn list_unsent(folder: Path, state: State) -> List<Int> {
  claim if succeeds {
    result.is_sorted() and every number in result { number <= state.committed.issue }
  }

  copies_among(io.list_names(folder)).filter(number => number <= state.committed.issue).sorted()
}

// Writes `header` and then an unsent issue's copy to a hidden file, and returns its path.
pub fn Archive.write_message(self, number: Int, header: Str) -> Path {
  // The path is only returned once a new file there has the whole message, and nothing else.
  claim never uses files except [
    files.read,
    Archive.remove_message,
    io.create_new,
    io.File.add,
    io.File.sync,
  ]
  claim io.create_new.calls.size <= 1, io.File.add.calls.size <= 1
  claim if succeeds {
    last io.read(from, _) returned issue
      and from == hidden_path(@folder, :unsent_copy(number))
      and io.create_new(result, _) returned _
      and (any io.File.add(_, written) returned _ { written == header.bytes + issue })
      and after io.File.add returned _ { io.File.sync returned _ }
  }

  message = concat([header, io.read(hidden_path(@folder, :unsent_copy(number)))])

  // A killed run's mailer may still be reading the last one, so that's never written over.
  @remove_message()
  file = io.create_new(hidden_path(@folder, :message), replacing: none)
  file.add(message)
  file.sync()
  hidden_path(@folder, :message)
}

pub fn Archive.remove_message(self) {
  claim never uses files except [io.remove]
  claim before io.remove(removed, _) { removed == hidden_path(@folder, :message) }

  io.remove(hidden_path(@folder, :message))
}

// Records that an issue has been sent or skipped, which takes no room on the disk. The message goes
// first, so that it never outlasts the copy.
pub fn Archive.settle(self, number: Int) {
  // It removes this issue's copy for good, and no other file but the message.
  claim never uses files except [io.remove]
  claim before io.remove(removed, _) {
    removed == hidden_path(@folder, :message)
      or removed == hidden_path(@folder, :unsent_copy(number))
  }

  claim if succeeds {
    io.remove(hidden_path(@folder, :message), true) returned _
      and io.remove(hidden_path(@folder, :unsent_copy(number)), true) returned _
  }

  @remove_message()
  io.remove(hidden_path(@folder, :unsent_copy(number)))
}

fn copies_among(names: [Text]) -> List<Int> {
  names.filter_map(name => {
    some(:unsent_copy(number)) = Hidden.parse(name) else return none
    number
  })
}

fn staged_among(names: [Text]) -> List<Item> {
  names.filter_map(name => {
    some(:staged(item)) = Hidden.parse(name) else return none
    item
  })
}

fn path_of(folder: Path, name: Str) -> Path { "{folder}/{name}" }

fn hidden_path(folder: Path, file: Hidden) -> Path { path_of(folder, file.file_name()) }

fn Archive.published_path(self, item: Item) -> Path { path_of(@folder, item.name()) }

fn load(folder: Path) -> State {
  path = hidden_path(folder, :state)
  saved = io.read(path) catch io.Error { reason: :missing, .. } { return State {} }
  bytes.try_decode<State>(saved) else fail DamagedState { path: path.display() }
}

fn save(folder: Path, state: State) {
  claim if succeeds {
    any io.save(path, saved, is_durable) returned _ {
      path == hidden_path(folder, :state) and saved == bytes.encode(state) and is_durable
    }
  }

  io.save(hidden_path(folder, :state), bytes.encode(state))
}

pub spec fn Archive.last_number(self, kind: Kind) -> Int { @used.of(kind) }

spec fn Archive.is_committed(self, item: Item) -> Bool {
  item.number <= @state.committed.of(item.kind)
}

// No removal is under way, and nothing has been staged for the next.
pub spec fn Archive.is_idle(self) -> Bool { @state.pending is none and @staged.size == 0 }
