// Takes published posts out of the mailbox, in steps that can be resumed after a crash.
//
// The mailbox is changed in place. A delivery agent may already have it open while it waits for the
// lock, and would deliver into a deleted file if a new one were renamed over it. So a removal
// 1. overwrites the old contents with the posts that stay, followed by filler,
// 2. records that it has done so, and
// 3. cuts off the filler.
//
// Mail that's appended after a crash begins at the old end if the filler is still there, and just
// after the kept posts if it isn't. Sizes and hashes couldn't tell those apart, since a message may
// be delivered a second time.

// No mail begins with a zero. Another byte wouldn't do, since a power cut during step 3 can leave
// zeros where the filler was.
const filler: u8 = 0

pub data Removal { kept: List<u8>, old_size: Size, stage: Stage } where kept.size < old_size

pub type Stage = overwriting(original: List<u8>) | overwritten

pub type Step =
  | overwrite         // Write `image` at the start of the mailbox, and go on as `:overwritten`.
  | restart(Removal)  // Mail has arrived after the filler, and has to be moved down.
  | cut_to(Size)      // Cut the mailbox to this size, which ends the removal.
  | conflict          // Something other than a delivery has changed the mailbox.

// Begins to replace a mailbox's `original` contents with `kept`.
pub fn Removal.new(take original: List<u8>, take kept: List<u8>) -> Removal {
  require kept.size < original.size

  Removal { kept, old_size: original.size, stage: :overwriting(original) }
}

// Returns what the old contents are overwritten with.
pub fn Removal.image(self) -> List<u8> {
  claim is_image(self, result)

  var image = @kept
  image.grow_to(@old_size, filler)
  image
}

// Decides what to do to a mailbox that now holds `found`.
pub fn Removal.next_step(self, found: [u8]) -> Step {
  // Whatever has happened to the mailbox, no step destroys a byte that someone else put there.
  claim match result {
    :overwrite => @stage is :overwriting(original) and begins_with_mix(self, original, found)
    :restart(next) => next.stage is :overwriting(original)
      and original == found
      and next.old_size == found.size
      and @old_size < found.size
      and is_image(self, found[..@old_size])
      and next.kept == @kept + found[@old_size..]
    :cut_to(size) => @kept.size <= size <= found.size
      and found[..@kept.size] == @kept
      and every at in size..found.size { found[at] == filler }
    :conflict => true
  }

  // It goes on from each state that a crash can leave, whatever has been appended since.
  claim match @stage {
    :overwriting(original) => if begins_with_mix(self, original, found) { result is :overwrite }
    :overwritten => if found.size >= @old_size and is_image(self, found[..@old_size]) {
      if found.size == @old_size { result == :cut_to(@kept.size) } else { result is :restart(_) }
    } else if found.size >= @kept.size and found[..@kept.size] == @kept {
      result == :cut_to(found.size)
    }
  }

  if @stage is :overwriting(original) {
    return if @is_partly_overwritten(original, found) { :overwrite } else { :conflict }
  }

  if not found.starts_with(@kept) { return :conflict }
  has_filler = found.size >= @old_size and found[@kept.size..@old_size].all(byte => byte == filler)

  // The cut has been made, but it's repeated at the present size in case it wasn't synced.
  if not has_filler { return :cut_to(found.size) }
  if found.size == @old_size { return :cut_to(@kept.size) }
  :restart(Removal(found, @kept + found[@old_size..]))
}

// A power cut can keep any of the blocks that were being written, and lose the others.
fn Removal.is_partly_overwritten(self, original: [u8], found: [u8]) -> Bool {
  claim result == begins_with_mix(self, original, found)

  if original.size != @old_size or found.size < @old_size { return false }
  for at in 0..@old_size {
    written = if at < @kept.size { @kept[at] } else { filler }
    if found[at] != original[at] and found[at] != written { return false }
  }

  true
}

spec fn image_byte(removal: Removal, at: Int) -> u8 { removal.kept.get(at) else filler }

pub spec fn is_image(removal: Removal, bytes: [u8]) -> Bool {
  bytes.size == removal.old_size
    and every at in 0..bytes.size { bytes[at] == image_byte(removal, at) }
}

spec fn begins_with_mix(removal: Removal, original: [u8], found: [u8]) -> Bool {
  original.size == removal.old_size <= found.size and every at in 0..original.size {
    found[at] == original[at] or found[at] == image_byte(removal, at)
  }
}
