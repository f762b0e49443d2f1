// Sends or skips the unsent issues. The folder stays locked, so no two runs send the same one.
import exec
import io
import tasks
import ./archive { Archive, Item }
import ./mailer { Mailer }

pub data NotTaken { issue: Item, program: Text, cause: exec.FailureCause }

pub data NotUnsent { number: Int }

pub fn check_skips(skips: [Int], unsent: [Int]) {
  claim succeeds == every number in skips { unsent.has(number) }

  for number in skips {
    if not unsent.has(number) { fail NotUnsent { number } }
  }
}

// Gives up sending these issues.
pub fn skip(archive: Archive, skips: [Int], edit skipped: List<Item>) {
  claim before Archive.settle(_, number) { skips.has(number) }

  for number in skips {
    tasks.uncanceled(forever, () => archive.settle(number))
    skipped.push(Item { kind: :issue, number })
  }
}

// Hands over each unsent issue, lowest number first, and stops at one that isn't taken. A cancel
// only stops it between issues, since one that's interrupted might have to be sent twice.
pub fn send(archive: Archive, mailer: Mailer, edit sent: List<Item>) {
  // Each turn is for the next of the unsent issues, and none follows a failure.
  claim never uses Archive.settle except [send_one]
  claim never uses Mailer.hand_over except [send_one]
  claim before send_one(_, _, number) {
    send_one never failed
      and last Archive.unsent returned unsent
      and unsent.is_sorted()
      and unsent.get(send_one.calls.size) == number
  }

  // None is left out, unless the run is told to stop.
  claim if succeeds {
    send_one never failed
      and last Archive.unsent returned unsent
      and (send_one.calls.size == unsent.size or is_told_to_stop returned true)
  }

  for number in archive.unsent() {
    if is_told_to_stop() { return }
    tasks.uncanceled(forever, () => send_one(archive, mailer, number, edit sent))
  }
}

// A claim can ask about this call, but not about the one in it.
fn is_told_to_stop() -> Bool { tasks.is_canceled() }

fn send_one(archive: Archive, mailer: Mailer, number: Int, edit sent: List<Item>) {
  // The mailer is started once at most, and only on this issue's whole message.
  claim Mailer.hand_over.calls.size <= 1
  claim before Mailer.hand_over(_, message) {
    last Archive.write_message(_, written, header) returned path
      and path == message
      and written == number
      and header == mailer.address_lines()
  }

  // The issue is settled only if the mailer has taken it, and then it is unless the disk fails.
  claim before Archive.settle(_, settled) { settled == number and Mailer.hand_over returned _ }
  claim after Mailer.hand_over returned _ { Archive.settle(_, number) called }
  claim if succeeds { Archive.settle(_, number) returned _ }

  issue = Item { kind: :issue, number }
  mailer.hand_over(archive.write_message(number, mailer.address_lines())) catch e {
    archive.remove_message() catch _ {}  // It may have filled the disk.
    match e {
      exec.FailureCause(cause) => fail NotTaken { issue, program: "{mailer.program}", cause }
      io.Error(error) => fail error
    }
  }

  sent.push(issue)
  archive.settle(number)
}
