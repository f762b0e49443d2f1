// Sends or skips the unsent issues. The folder stays locked, so no two runs send the same one.
import exec
import io
import tasks
import ./archive { Archive, Item }
import ./mailer { Mailer }

pub data NotTaken { issue: Item, program: Text, cause: exec.FailureCause }

pub data NotUnsent { number: Int }

pub fn check_skips(skips: [Int], unsent: [Int]) {
  for number in skips {
    if not unsent.has(number) { fail NotUnsent { number } }
  }
}

// Gives up sending these issues.
pub fn skip(archive: Archive, skips: [Int], edit skipped: List<Item>) {
  for number in skips {
    tasks.uncanceled(forever, () => archive.settle(number))
    skipped.push(Item { kind: :issue, number })
  }
}

// Hands over each unsent issue, lowest number first, and stops at one that isn't taken. A cancel
// only stops it between issues, since one that's interrupted might have to be sent twice.
pub fn send(archive: Archive, mailer: Mailer, edit sent: List<Item>) {
  for number in archive.unsent() {
    if tasks.is_canceled() { return }
    tasks.uncanceled(forever, () => send_one(archive, mailer, number, edit sent))
  }
}

fn send_one(archive: Archive, mailer: Mailer, number: Int, edit sent: List<Item>) {
  issue = Item { kind: :issue, number }
  mailer.hand_over(archive.write_message(number, mailer.address_lines())) catch e {
    archive.remove_message() catch _ {}  // It may have filled the disk.
    match e {
      exec.FailureCause(cause) => fail NotTaken { issue, program: "{mailer.program}", cause }
      io.Error(error) => fail error
    }
  }

  sent.push(issue)
  archive.settle(number)
}
