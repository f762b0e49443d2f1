// What a run has to tell the user. src/main.stet puts it into words.
import ./archive { Item }

// What a run has done. It's filled in as the run goes, so that it's still true after a failure.
pub data Report {
  published: List<Item> = [],
  details: Map<Item, Text> = Map(),
  has_recovered: Bool = false,
  waiting: Size? = none,
  skipped: List<Item> = [],
  sent: List<Item> = [],
  unsent: Size = 0,
}

// Why a run has left the mailbox alone.
pub type Refusal = not_a_mailbox | changed_by_another | other_mailbox_pending(Text)
