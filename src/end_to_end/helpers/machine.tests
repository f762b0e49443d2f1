// The simulated machine that the end-to-end tests run the real main on. Its mailbox is "mbox", and
// its folder of issues is "out".
import io
import extra/mime
import server/scenarios { main_host, read_file }
import /src/main
import ./mailers { run_mailer }

pub const with_urgent = "--urgent notices@example.org"
pub const never_overdue = "--max-age 876000h"

pub fn with_mailbox(contents: Str, scene: fn()) {
  scenarios.run(
    main.main,
    autostart: false,
    files: [("mbox", contents)],
    other_programs: run_mailer,
    scene,
  )
}

// Appends to the mailbox as a delivery agent does, durably and in place.
pub fn deliver(message: Str) {
  main_host().run_function(() => {
    file = io.open_to_write("mbox")
    file.add(message)
    file.sync()
  })
}

// Returns the messages in each issue, as a mail program finds them.
pub fn issued_messages() -> List<List<Text>> {
  var found = List<List<Text>>()
  while read_file("out/issue-{(found.size + 1).zero_pad(4)}.eml") is some(text) {
    (root, problems) = mime.parse(text, mime.Limits {})
    expect problems.is_empty()
    found.push(root.parts[1].parts.map(part => part.body.utf8_lossy()))
  }

  found
}

// Returns the subjects of the posts in each issue.
pub fn issues() -> List<List<Text>> {
  issued_messages().map(messages => messages.map(message => {
    mime.Headers.parse(message).get_text("subject") else panic("every post has a subject")
  }))
}

// Returns the contents of each file that was set aside.
pub fn set_aside() -> List<Text> {
  var found = List<Text>()
  while read_file("out/incomplete-{(found.size + 1).zero_pad(4)}.mbox") is some(text) {
    found.push(text)
  }

  found
}

pub fn has_folder() -> Bool { main_host().run_function(() => io.exists("out")) }

pub fn names_in(folder: Path) -> List<Text> {
  main_host().run_function(() => io.list_names(folder))
}

pub fn hidden_files() -> List<Text> { names_in("out").filter(name => name.starts_with(".")) }
