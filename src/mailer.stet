// Hands a message to a program that's called as sendmail is.
import exec
import uuid
import ./message_ids

// These would end an address, or begin another, in a header or a mailer's argument.
const specials = ascii_set(`,;<>()"\`)

pub type Address = Text where is_address(it), "takes one plain address, such as club@example.org"

// `wait` limits the time for each message.
pub data Mailer { program: Setting, from: Address, to: Address, reply_to: Address?, wait: Duration }

fn is_address(text: Str) -> Bool {
  (name, some(domain)) = text.cut('@') else return false
  not name.is_empty()
    and not name.starts_with("-")
    and not domain.is_empty()
    and not domain.has('@')
    and text.bytes.all(byte => byte is '!'..='~' and not specials.has(byte))
}

// Returns a Message-ID line that no other issue has. It outlasts any correction of the addresses,
// so its domain isn't theirs.
pub fn new_id_line() -> Text {
  "Message-ID: <{uuid.v4(Random.bytes(16))}{message_ids.issue_ending}>\n"
}

pub fn Mailer.address_lines(self) -> Text {
  reply_line = @reply_to.map(address => "Reply-To: {address}\n") else ""
  "From: {@from}\nTo: {@to}\n{reply_line}"
}

// Fails with an `exec.FailureCause` unless the mailer takes the message.
//
// The mailer reads the file itself. A pipe would end early if this program were killed, and a
// mailer that outlived it would send that part.
pub fn Mailer.hand_over(self, message: Path) {
  // It's started once, with the file for its input, and has taken the message just if it exits
  // with 0.
  claim never uses files except [exec.run]
  claim exec.run.calls.size <= 1
  claim before exec.run(_, start, timeout) {
    timeout == @wait and start.input is :file(path, :read) and path == message
  }

  claim succeeds == (last exec.run returned ended and ended.status == :exited(0))

  // A mailer that's stopped takes its helpers along. One that exits by itself may leave a process
  // to deliver the message, which has to run on.
  start = exec.Start {
    input: :file(message, :read),
    input_permit: exec.any_input(),
    output: :discard,
    error: :inherit,
    group: :tree_until_exit,
  }

  command = exec.any_program(@program, ["-i", "-f", @from, "--", @to])
  ended = exec.run(command, start, timeout: @wait) catch e { fail e.reason }
  match ended.status {
    :exited(0) => {}
    :exited(code) => fail exec.FailureCause.exited(code)
    :killed(signal) => fail exec.FailureCause.killed(signal)
    else => panic("exec.run only returns for a child that ended by itself")
  }
}
