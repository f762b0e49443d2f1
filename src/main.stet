// digest MAILBOX FOLDER
//
// Reads the command line, runs the digest, and reports what happened.
import cli
import io
import settings
import sockets
import system
import zone
import ./archive
import ./digest
import ./mailbox
import ./mailer { Address, Mailer }
import ./plan
import ./report { Refusal, Report }
import ./rules { Rules }
import ./sending

// Mail programs know this code as EX_TEMPFAIL, which means "try again later".
const try_again_exit_code: u8 = 75

// How long a run may go on after it's told to stop. Being killed then is a crash like any other.
const stop_grace = 1m

type Span = Duration where it >= 0s, "can't be negative"
type TimeLimit = Duration where it > 0s, "has to be above 0s"

const default_send_wait = 5m

// Moves the posts that are due from MAILBOX into numbered issues in FOLDER.
data Options {
  mailbox: cli.File,
  folder: cli.File,
  title: Text = "Digest",  // what the issues are called
  max_size: Text = "64K",  // the mail that fills an issue
  max_age: Span = 24h,     // how long a post may wait; 0s publishes everything
  urgent: List<Address>,   // publish the posts from this address at once
  wait: Span = 30s,        // how long to wait for a lock
  no_dot_lock: Bool,       // don't use MAILBOX.lock, if every mailer takes an fcntl or flock lock
  abandon: Bool,           // give up an interrupted run that can't be finished (see README.md)
  mailer: cli.Setting?,    // send the issues with this program, such as sendmail
  from: Address?,          // the address that they're sent from
  to: Address?,            // the address that they're sent to
  reply_to: Address?,      // the address for replies
  send_wait: TimeLimit?,   // how long the mailer may take over an issue (5m by default)
  skip: List<Int>,         // give up sending issue N
}

// The comments in `Options` are the help. In that of --no-dot-lock, "mailer" means a delivery
// agent. Everywhere else, it's the program that sends the issues.
Options is cli.Cli {
  mailbox as "MAILBOX",
  folder as "FOLDER",
  max_size as "--max-size SIZE",
  urgent as "--urgent ADDRESS",
  mailer as "--mailer PROGRAM",
  from as "--from ADDRESS",
  to as "--to ADDRESS",
  reply_to as "--reply-to ADDRESS",
  send_wait as "--send-wait TIME",
  skip as "--skip N"
}

pub fn main() -> u8 {
  options = cli.read<Options>("digest") catch e { return cli.report(e) }
  (exit_code, signal) = sockets.until_signal([:term, :int, :hup], stop_grace, () => run(options))
  if signal is some(kind) { Signals.exit_with_signal(kind) }
  exit_code
}

fn run(options: Options) -> u8 {
  max_size = parse_size(options.max_size)
    else return cli.report(cli.invalid("digest", "--max-size takes a size above 0, such as 64K"))

  mailer = options.chosen_mailer() catch e { return cli.report(e) }
  local_zone = zone.local(system.time_zone()) catch e { return io.report(2, "digest: {e}") }
  policy = plan.Policy { max_size, max_age: options.max_age }
  rules = Rules {
    title: options.title,
    policy,
    urgent_addresses: options.urgent,
    local_zone,
    may_abandon: options.abandon,
    mailer,
    skips: Set.of(options.skip).keys().sorted(),
  }

  path = options.mailbox.path()
  location = mailbox.Location { path, uses_dot_locks: not options.no_dot_lock }

  // Nothing is printed while the mailbox is locked, since a slow reader would hold up the mail.
  var report = Report {}
  digest.run(location, options.folder.path(), rules, options.wait, edit report) catch e {
    print(report)
    return match e {
      io.Error(error) =>
        io.report(if error.reason is :busy { try_again_exit_code } else { 1 }, "digest: {error}")
      archive.DamagedState(damaged) => io.report(1, "digest: {damaged.path} is damaged")
      Refusal(refusal) => io.report(1, "digest: {explain(refusal, path)}")
      sending.NotUnsent { number } =>
        io.report(1, "digest: can't skip issue {number}, which isn't unsent")
      sending.NotTaken { issue, program, cause } =>
        io.report(try_again_exit_code, "digest: {program} didn't take {issue.name()}: {cause}")
    }
  }

  print(report)
  0
}

// Returns none if sending is off.
fn Options.chosen_mailer(self) -> Mailer? {
  if @mailer is none and @from is none and @to is none {
    if @reply_to is not none {
      fail cli.invalid("digest", "--reply-to needs --mailer, --from and --to")
    }

    if @send_wait is not none {
      fail cli.invalid("digest", "--send-wait needs --mailer, --from and --to")
    }

    return none
  }

  (some(program), some(from), some(to)) =
    (@mailer, @from, @to) else fail cli.invalid("digest", "--mailer, --from and --to go together")
  if program.text().is_empty() { fail cli.invalid("digest", "--mailer takes a program") }
  Mailer {
    program: program.setting(),
    from,
    to,
    reply_to: @reply_to,
    wait: @send_wait else default_send_wait,
  }
}

fn parse_size(text: Str) -> plan.ByteCount? {
  plan.ByteCount.of(try settings.SizeBase.binary.parse_size(text))
}

fn explain(refusal: Refusal, path: Path) -> LogLine {
  match refusal {
    :not_a_mailbox => "{path} isn't a mailbox"
    :changed_by_another =>
      "{path} was edited after an interrupted run; tidy it by hand, then pass --abandon"
    :other_mailbox_pending(other) =>
      "this folder has an unfinished run, so run it with {other} first"
  }
}

fn print(report: Report) {
  if report.has_recovered { Console.print("finished an interrupted run") }
  for item in report.published {
    action = match item.kind {
      :issue => "published"
      :incomplete => "set aside"
      :rescued => "saved"
    }

    detail = report.details.get(item) else "from an interrupted run"
    Console.print("{action} {item.name()} ({detail})")
  }

  if report.waiting is some(count) { Console.print("{count.with_noun("post", "posts")} waiting") }
  for item in report.skipped { Console.print("skipped {item.name()}") }
  for item in report.sent { Console.print("sent {item.name()}") }
  if report.unsent > 0 {
    Console.print("{report.unsent.with_noun("issue", "issues")} unsent")
  }
}
