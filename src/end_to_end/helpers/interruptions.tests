// Ways to kill, stop and overlap runs, and a mailbox that gives a run every kind of work.
import sim
import tasks
import unix
import server/scenarios { CommandResult, read_file, run_command }
import ./machine { issues, with_mailbox }
import ./posts { fresh_post, torn }

pub const busy_command = "mbox out --max-size 400"

// `busy_command` publishes a and its reply, sets the torn delivery aside, and moves b to the top.
pub fn with_busy_mailbox(scene: fn()) {
  with_mailbox(fresh_post("reply", answers: "a") + fresh_post("b") + fresh_post("a") + torn, scene)
}

// Drains the busy mailbox, and checks that its mail and the `later` posts each came out once.
pub fn expect_drained(later: [Text]) {
  expect run_command("{busy_command} --max-age 0s").exit_code == 0
  expect issues().flat_map(posts => posts) == ["a", "reply", "b"].map(s => copy s) + later
  expect read_file("out/incomplete-0001.mbox") == torn
  expect read_file("out/incomplete-0002.mbox") is none
  expect read_file("mbox") == "" and read_file("mbox.lock") is none
}

// More than the file operations of any run here.
pub const operation_limit = 200

// Runs `busy_command`, and kills it before this file operation. Returns false if it ended first.
pub fn kill_at(operation: Int, options: Str = "") -> Bool {
  (_, killed) = sim.pause_at_file_operation(
    operation,
    1m,
    () => run_command("{busy_command} {options}"),
    sim.kill,
  )
  if operation == operation_limit { expect killed is none }
  killed is not none
}

// Starts a run on a slow disk, sends it a signal as soon as `is_time`, and waits for it to end.
pub fn interrupt(arguments: Str, signal: unix.SignalKind, is_time: fn() -> Bool) -> CommandResult {
  scenarios.set_disk_fault(:slow(100ms))
  process = scenarios.start_command(arguments)
  while not is_time() { scenarios.wait(50ms) }
  process.signal(signal)
  exit_code = process.wait_for_exit(1m) else panic("a run ends within a minute of a signal")
  scenarios.set_disk_fault(:ok)
  CommandResult { exit_code, stdout: process.stdout(), stderr: process.stderr() }
}

pub fn interrupt_after_overwrite(signal: unix.SignalKind) {
  _ = interrupt(busy_command, signal, () => (read_file("mbox") else "").has(0))
}

// Makes three runs at the same time, which all have to succeed.
pub fn run_overlapping(arguments: Str) {
  results = simulate(only: [], () => tasks.map_index(3, _ => run_command("{arguments} --wait 1h")))
  expect results.all(result => result.exit_code == 0)
}
