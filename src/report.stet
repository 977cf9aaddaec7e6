// Writes the review out for the account handler.
import printf
import time { Date }
import ./checks { Check }
import ./doubles
import ./endorsements { Endorsement, Mention }
import ./mail { Heading }
import ./messages { Message }
import ./old_mail
import ./register { Register }
import ./review { Concern, Review }
import ./standings { Standing }

pub fn text(
  result: Review,
  mailbox: [Message],
  kept: Register? = none,
  since: Date? = none,
) -> Text {
  proved require messages.are_numbered(mailbox)

  listed = result.listed()
  titles = listed.map(each => each.title())
  standing_of = List.filled_by(listed.size, at => {
    standings.of(listed[at], if kept is some(known) { known.rows.get(titles[at]) } else { none })
  })

  to_look_at = old_mail.still_flagged(result, since)
  flagged = Set.of(to_look_at.map(entry => entry.heading.number))

  // Old entries are only left out once the others have been checked against them.
  alike = doubles.find(titles, if kept is some(known) { known.unmatched(titles) } else { [] })
  var open = "", settled = "", open_count = 0, settled_count = 0
  for at, to_check in checks.of(listed, standing_of, flagged) {
    if old_mail.is_old_entry(listed[at], since) { continue }
    is_open = standing_of[at].settled_by is none
    if is_open { open_count += 1 } else { settled_count += 1 }
    edit section = if is_open { open } else { settled }
    add_endorsement(edit section, listed[at], standing_of[at], mailbox)
    for check in to_check { add_field(edit section, "Check", advise(check)) }
    if alike[at] is some(other) {
      add_field(edit section, "Check", "May be the same as \"{other}\".")
    }
  }

  var out = "Read {mailbox.size.with_noun("message", "messages")}: "
    + "{open_count.with_noun("endorsement", "endorsements")}, "
  if kept is not none { out.add("{settled_count.with_commas()} settled, ") }
  out.add("{to_look_at.size.with_commas()} to look at")
  if since is not none {
    old_count = mailbox.count(message => old_mail.is_old(message.heading.sent, since))
    out.add(", {old_count.with_commas()} old")
  }

  out.add(".\n")

  if not open.is_empty() { out.add("\nENDORSEMENTS\n{open}") }
  if not to_look_at.is_empty() { out.add("\nTO LOOK AT\n") }
  for entry in to_look_at {
    out.add("\n")
    add_line(edit out, describe(entry.heading))
    for concern in entry.concerns { add_line(edit out, "  {explain(concern)}") }
  }

  if not settled.is_empty() { out.add("\nSETTLED\n{settled}") }
  out
}

fn add_endorsement(
  edit out: Text,
  endorsement: Endorsement,
  standing: Standing,
  mailbox: [Message],
) {
  request = endorsement.first.request
  out.add("\n")
  add_line(edit out, "{request.policy}  {request.change.label()}")
  add_field(edit out, "Effective", effective(endorsement, standing))
  if standing.settled_by is some(decision) { add_field(edit out, "Decision", "{decision.name}") }
  add_field(edit out, "Request", "\"{request.wording}\"")
  add_field(edit out, "First", describe(message_of(endorsement.first, mailbox).heading))
  for repeat in endorsement.repeats.sorted_by(each => (each.sent.at, each.number)) {
    label = if repeat.is_quoted { "Quoted" } else { "Resent" }
    add_field(edit out, label, describe(message_of(repeat, mailbox).heading))
  }
}

fn message_of(mention: Mention, mailbox: [Message]) -> read Message { mailbox[mention.number - 1] }

fn effective(endorsement: Endorsement, standing: Standing) -> Text {
  if standing.effective != endorsement.effective_date() {
    return "{register.date_text(standing.effective)}, from the register"
  }

  date = endorsement.effective_date() else return "unclear: read the date in the message"
  if endorsement.first.request.asked is :not_given {
    "{date}, the date of the first message"
  } else {
    "{date}, as asked"
  }
}

fn describe(heading: Heading) -> Text {
  date = if heading.sent is some(sent) { "{sent.date}" } else { "(no date)" }
  subject = if heading.subject.is_blank() {
    "(no subject)"
  } else {
    heading.subject.words().list().join(" ")
  }

  "#{heading.number}  {date}  {heading.sender}  {subject}"
}

fn advise(check: Check) -> Text {
  match check {
    :no_details => "The request gives no details, so the messages may not all mean the same change."
    :other_date(number, some(date)) => "#{number} asks for {date} instead."
    :other_date(number, none) => "#{number} asks for a date that's unclear."
    :asked_again(number, after) =>
      "#{number} may be a new request, as it follows the change in #{after}."
    :may_differ(number, wording) => "#{number} may be a different change: \"{wording}\""
    :flagged(number) => "#{number} is listed under TO LOOK AT."
    :register_has(date) => "The register has {register.date_text(date)}."
    :first_asked(date, wording) => "First asked on {date}: \"{wording}\""
    :not_covered(number, decision) => "#{number} isn't covered by the decision \"{decision.name}\"."
  }
}

fn explain(concern: Concern) -> Text {
  match concern {
    :no_policy => "Names no policy on the book."
    :no_date => "Has no date, so its requests weren't read."
    :damaged => "Is damaged, so some of its text may be missing."
    :unmarked_forward =>
      "Is a forward, but no forwarded text was found, so its requests may be someone else's."
    :no_request => "No request was found in it."
    :only_quoted(request) =>
      "Quotes a request on {request.policy} that no earlier message makes: \"{request.wording}\""
    :doubt(doubt) => match doubt.reason {
      :unread | :speaks_of_cover => "May ask for something that isn't listed: \"{doubt.wording}\""
      :no_single_policy => "Asks for a change, but its policy is unclear: \"{doubt.wording}\""
    }
  }
}

fn add_field(edit out: Text, label: Str, value: Str) {
  add_line(edit out, "  {label.pad_end(9)}  {value}")
}

// Senders choose this text, and mustn't be able to forge a line or drive the terminal.
fn add_line(edit out: Text, line: Str) {
  out.add(printf.replace_control_chars(line))
  out.add("\n")
}
