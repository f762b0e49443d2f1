// The folder that issues and incomplete deliveries are published in.
//
// A file is first staged under a hidden name. Saving the state commits every staged file at once,
// and each is then renamed into view. So a file appears just once, even if a sender takes it away
// between a crash and the recovery.
import bytes { Bytes }
import io
import ./removal { Removal }

const staged_prefix = ".staged-"

pub table Kind | extension: Str {
  issue        | ".eml"
  incomplete   | ".mbox"
  rescued      | ".mbox"
}

// One of the folder's numbered files.
pub data Item { kind: Kind, number: Int }

// The removal of committed mail from the mailbox that has this absolute path.
pub data Pending { mailbox: Text, removal: Removal }

// The highest number of each kind.
data Numbers { issue: Int = 0, incomplete: Int = 0, rescued: Int = 0 }

data State { committed: Numbers = Numbers {}, pending: Pending? = none }
State is Bytes { is_saved = true }

// An open folder, which other runs are kept out of. `used` also counts what's only staged.
pub type Archive { folder: Path, lock: io.Lock, state: State, used: Numbers }

pub data DamagedState { path: Text }

pub fn Item.name(self) -> Text { "{@kind.name}-{@number.zero_pad(4)}{@kind.extension}" }

fn Item.parse(name: Str) -> Item? {
  (word, rest) = name.cut('-')
  kind = try Kind.from_name(word)
  number = try (try (try rest).strip_suffix(kind.extension)).parse_digits(10)
  item = Item { kind, number }
  if item.name() == name { item } else { none }
}

fn Numbers.of(self, kind: Kind) -> Int {
  match kind {
    :issue => @issue
    :incomplete => @incomplete
    :rescued => @rescued
  }
}

fn Numbers.include(edit self, item: Item) {
  match item.kind {
    :issue => @issue = max(@issue, item.number)
    :incomplete => @incomplete = max(@incomplete, item.number)
    :rescued => @rescued = max(@rescued, item.number)
  }
}

// Opens the folder, and makes it if it's missing. `wait` limits the wait for another run.
pub fn Archive.open(folder: Path, wait: Duration) -> Archive {
  io.make_folders(folder)
  lock = io.lock("{folder}/", wait)
  state = load(folder)

  // A run that failed while it saved this may have left it readable, but not durable.
  if state.pending is not none { save(folder, state) }

  var used = state.committed
  for item in io.list_names(folder).filter_map(name => Item.parse(name)) { used.include(item) }
  Archive { folder, lock, state, used }
}

pub fn Archive.pending(self) -> read Pending? { @state.pending }

// Writes the next file of this kind under its hidden name. `contents` is given the file's number.
pub fn Archive.stage(edit self, kind: Kind, contents: fn(Int) -> List<u8>) -> Item {
  number = @used.of(kind).checked_add(1) else fail io.error(@folder, :too_large)
  item = Item { kind, number }
  io.save(@staged_path(item), contents(item.number))
  @used.include(item)
  item
}

// Commits whatever has been staged, and records what remains to be done to the mailbox.
pub fn Archive.commit(edit self, take pending: Pending?) {
  state = State { committed: @used, pending }
  save(@folder, state)
  @state = state
}

// Gives each committed file its name, in order, and discards those that a crash left uncommitted.
pub fn Archive.publish(self, on_published: fn(Item)) {
  staged =
    io.list_names(@folder).filter_map(name => Item.parse(try name.strip_prefix(staged_prefix)))
  for item in staged.sorted_by(item => item.number) {
    from = @staged_path(item)
    to: Path = "{@folder}/{item.name()}"

    // On NFS, a crash during the rename can leave both names.
    if item.number > @state.committed.of(item.kind) or io.is_same_file(from, to) {
      io.remove(from)
    } else {
      io.rename_new(from, to)
      on_published(item)
    }
  }
}

fn Archive.staged_path(self, item: Item) -> Path { "{@folder}/{staged_prefix}{item.name()}" }

fn state_path(folder: Path) -> Path { "{folder}/.state" }

fn load(folder: Path) -> State {
  saved = io.read(state_path(folder)) catch io.Error { reason: :missing, .. } { return State {} }
  bytes.try_decode<State>(saved) else fail DamagedState { path: state_path(folder).display() }
}

fn save(folder: Path, state: State) { io.save(state_path(folder), bytes.encode(state)) }
