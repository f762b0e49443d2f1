// A mailbox and the saved removal, which are all that outlast a crash.
data Stored { mailbox: List<u8>, removal: Removal? }

type Event =
  | step                     // A step is taken and recorded.
  | unrecorded_step          // The mailbox is changed, and then there's a crash.
  | torn_step(written: u16)  // Only the bytes that these bits pick are overwritten.
  | torn_cut                 // What was to be cut off turns to zeros, but the size stays.
  | deliver(Letter)

// Each letter stands for a message, so the same one is often delivered again.
table Letter | byte: u8 {
  a          | 'a'
  b          | 'b'
}

fn Stored.take_step(edit self, is_recorded: Bool, written: u16 = 0xffff) {
  removal = copy @removal else return
  match removal.next_step(@mailbox) {
    :overwrite => {
      for at, byte in removal.image() {
        if ((written >> (at % 16)) & 1) == 1 { @mailbox[at] = byte }
      }

      if is_recorded { @removal = Removal { ..removal, stage: :overwritten } }
    }
    :restart(next) => if is_recorded { @removal = next }
    :cut_to(size) => {
      @mailbox.truncate(size)
      if is_recorded { @removal = none }
    }
    :conflict => panic("only deliveries have changed the mailbox")
  }
}

test "after any crashes and deliveries, the mailbox has the kept posts and then the new ones" (
  posts: List<(Letter, Bool)>,
  events: List<Event>,
) {
  original = posts.map(post => post.0.byte) + ['a']
  var expected = posts.filter(post => post.1).map(post => post.0.byte)
  var stored = Stored { mailbox: original, removal: Removal(original, expected) }
  for event in events {
    match event {
      :step => stored.take_step(true)
      :unrecorded_step => stored.take_step(false)
      :torn_step(written) => stored.take_step(false, written)
      :torn_cut => if stored.removal?.next_step(stored.mailbox) is some(:cut_to(size)) {
        for at in size..stored.mailbox.size { stored.mailbox[at] = 0 }
      }
      :deliver(letter) => {
        stored.mailbox.push(letter.byte)
        expected.push(letter.byte)
      }
    }
  }

  for _ in 0..4 { stored.take_step(true) }
  expect stored == Stored { mailbox: expected, removal: none }
}

test "a mailbox that was edited, or emptied and filled again, is a conflict" {
  removal = Removal("abc".bytes, "b".bytes)
  expect removal.next_step(each("", "ab", "xyz", "aXcd")) == :conflict
  expect Removal { ..removal, stage: :overwritten }.next_step(each("", "xyz")) == :conflict
}
