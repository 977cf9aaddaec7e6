// What the main*.tests files share. They run the real main on a simulated machine.
import server/scenarios { run_command, write_file }
import ./main

const example_book: [u8] = embed "../example/book.csv"
pub const example_mailbox: [u8] = embed "../example/requests.mbox"

// The scene begins with the example's two files, as "book" and "mbox".
pub fn with_tool(scene: fn()) {
  scenarios.run(main.main, autostart: false, () => {
    write_file("book", example_book)
    write_file("mbox", example_mailbox)
    scene()
  })
}

// A message that was sent on this date, as in "4 Jan 2027". Each of `headers` ends with a line end.
pub fn letter(
  date: Str,
  body: Str,
  subject: Str = "Change",
  time: Str = "09:00 +0000",
  headers: Str = "",
) -> Text {
  "From ann@x Mon Jan  4 09:00:00 2027\nDate: {date} {time}\nSubject: {subject}\n{headers}\n{body}\n\n"
}

// A mailbox with a message on each day from Monday 4 January.
pub fn daily(bodies: [Str], subject: Str = "Change") -> Text {
  List.filled_by(bodies.size, at => letter("{at + 4} Jan 2027", bodies[at], subject)).join("")
}

// A mailbox whose messages were all sent on Monday 4 January.
pub fn same_day(bodies: [Str], subject: Str = "Van") -> Text {
  bodies.map(body => letter("4 Jan 2027", body, subject)).join("")
}

pub fn report_on(mailbox: Str, options: Str = "") -> Text {
  write_file("mbox", mailbox)
  outcome = run_command("book mbox {options}")
  expect outcome.exit_code == 0 and outcome.stderr == ""
  outcome.stdout
}

// What a line of the report is. Those from `effective` to `check` are an entry's fields.
pub type Part =
  | counts
  | section  // Such as TO LOOK AT.
  | title    // An entry's policy and change.
  | effective
  | decision
  | request
  | first
  | resent
  | quoted
  | check
  | message  // One that's under TO LOOK AT.
  | concern  // Why it's there.

fn part_of(line: Str) -> Part {
  if line.starts_with("  ") {
    return Part.from_name(line.trim().cut(' ').0.lower_ascii()) else :concern
  }

  match line {
    "ENDORSEMENTS" | "TO LOOK AT" | "SETTLED" => :section
    _ if line.starts_with("Read ") => :counts
    _ if line.starts_with("#") => :message
    else => :title
  }
}

pub fn lines_of(report: Str, parts: [Part]) -> List<Str> {
  report.lines().filter(line => line != "" and parts.has(part_of(line)))
}

// The report's lines of these kinds, with one space between their words.
pub fn only(report: Str, parts: [Part]) -> List<Text> {
  lines_of(report, parts).map(line => line.words().list().join(" "))
}

pub fn without(report: Str, parts: [Part]) -> List<Text> {
  only(report, Part.all.filter(part => not parts.has(part)))
}

// What these fields say, exactly as it's printed after their labels.
pub fn fields(report: Str, parts: [Part]) -> List<Text> {
  lines_of(report, parts).map(line => "{line["  Effective  ".size..]}")
}

// The Check lines for messages on MOT-1001 that were sent a day apart.
pub fn checks_on(bodies: [Str]) -> List<Text> {
  fields(report_on(daily(bodies, "MOT-1001")), [:check])
}

// Each entry's title, and then each reason to look at a message.
pub fn outcome(bodies: [Str], subject: Str = "Cover") -> List<Text> {
  only(report_on(same_day(bodies, subject)), [:title, :concern])
}

// Each entry in full, and then each reason to look at a message.
pub fn report_lines(bodies: [Str]) -> List<Text> {
  without(report_on(same_day(bodies)), [:counts, :section, :message])
}

// What's said of messages that were sent a day apart, with MOT-1002 on the book too.
pub fn entries(bodies: [Str]) -> List<Text> {
  write_file("book", "MOT-1001\nMOT-1002\nHOM-2002")
  without(report_on(daily(bodies)), [:counts, :request, :first, :resent, :message])
    .filter(line => line != "ENDORSEMENTS")
}

// What the report says of the date of the one endorsement that this message asks for.
pub fn effective(body: Str) -> Text {
  lines = report_lines([body])
  expect lines.size == 4 and lines[0].starts_with("MOT-")
  expect lines[0].ends_with(" vehicle: AB12CDE") and lines[2] == "Request \"{body}\""
  lines[1].trim_prefix("Effective ")
}

pub const unclear = "unclear: read the date in the message"
pub const day_sent = "2027-01-04, the date of the first message"

pub fn sent_on(day: Int) -> Text { "Effective 2027-01-0{day}, the date of the first message" }

pub fn shown(sentence: Str) -> Text { "May ask for something that isn't listed: \"{sentence}\"" }

pub const add_van = "Please add AB12 CDE to MOT-1001."
pub const van_in_february = "Please add AB12 CDE to MOT-1001 from 1 February."
pub const add_lee = "Please add Lee Wu as a driver on MOT-1001."
pub const remove_late = "Please remove XY70 ZZZ from MOT-1001 at the end of the month."

pub const head = "Policy,Change,Effective,First,Last,Sender,Request,Decision"
pub const with_register = "--register register.csv"
pub const lee_row = "MOT-1001,add driver: lee wu,2027-01-05,2027-01-05,2027-01-05,ann@x,{add_lee},"
pub const thanks_sam = "Thanks Sam, please add Lee Wu as a driver on MOT-1001."
