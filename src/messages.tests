import time { Date }
import ./mail { Sent }

fn letter(subject: Str, text: Str) -> Mail {
  date = Date { year: 2027, month: 1, day: 7 }
  sent = Sent { at: date.start_of_day(), date }
  Mail {
    heading: Heading { number: 1, sent, sender: "ann", subject },
    text,
    is_reply: subject.starts_with("Re:"),
  }
}

fn reading(source: Mail) -> Message {
  read(source, Book.parse("MOT-1001\nHOM-2002"), is_month_first: false)
}

fn labels(found: [Request]) -> List<Text> {
  found.map(request => "{request.policy} {request.change.label()}")
}

const van = "MOT-1001 add vehicle: AB12CDE"

test "a request in a quote or a forward is never the sender's own" {
  message = reading(
    each(
      letter("Re: MOT-1001", "Any news?\n\nOn 4 Jan 2027, Ann wrote:\n> Please add\n> AB12 CDE"),
      letter("Van", "> > Please add AB12 CDE to MOT-1001"),
      letter("Van", "\u{a0} >\u{a0}> Please add AB12 CDE to MOT-1001"),
      letter("Van", "FYI\n-----Original Message-----\nSubject: MOT-1001\nPlease add AB12 CDE"),
      letter("Van", "On MOT-1001\n----- Forwarded by Sam on 04/01/2027 -----\nPlease add AB12 CDE"),
      Mail { ..letter("Add AB12 CDE", ""), attached: "Subject: MOT-1001\n\nPlease add AB12 CDE" },
    )
  )
  expect message.own == [] and message.doubts == []
  expect labels(message.quoted) == [van]
}

test "a new request above a quote can take the quote's policy, but not its date" {
  message = reading(
    letter("Re: Van from 1 March", "Please add Jo\n> Add AB12 CDE to MOT-1001 from 1 March")
  )
  expect labels(message.own) == ["MOT-1001 add: jo"]
  expect message.own[0].asked == :not_given
  expect labels(message.quoted) == [van]
}

test "a message has each request once" {
  message =
    reading(letter("Re: MOT-1001", "Add AB12 CDE. Add AB12 CDE.\n> Add AB12 CDE\n>> Add AB12 CDE"))
  expect labels(message.own) == [van] and message.quoted == [] and message.doubts == []
}

test "one change asked for with two dates is shown" {
  message = reading(letter("MOT-1001", "Add Jo from 1 March. Add Jo from 20 March."))
  expect message.doubts == [Doubt { reason: :unread, wording: "Add Jo from 20 March." }]
}

test "a reminder that points at the quote isn't a new request" {
  reminder = each("Could you add the van?", "Please add the Transit.")
  message = reading(letter("Re: MOT-1001", "{reminder}\n> Please add our Ford Transit AB12 CDE"))
  expect message.own == [] and labels(message.quoted) == [van]
  expect message.doubts == [Doubt { reason: :unread, wording: reminder }]
}

test "a request for another value isn't a reminder, though the quote has all of its words" {
  (request, quote) = each(
    ("Change the name from Roe to Lee.", "Change the name from Lee to Roe."),
    ("Change the vehicle to a van.", "Change the vehicle to a car."),
    ("Replace the Ford with the Fiat.", "Replace the Fiat with the Ford."),
  )
  message = reading(letter("Re: MOT-1001", "{request}\n> {quote}"))
  expect message.own.map(each => each.wording) == [request] and message.doubts == []
  expect message.quoted.map(each => each.wording) == [quote]
}

test "a reminder may leave out some of a new value" {
  (reminder, quote) = each(
    ("Could you change the address to High Street?", "Change our address to 1 High Street."),
    ("Could you change the vehicle?", "Change the vehicle to a car."),
    ("Could you change the vehicle to the van?", "Change the vehicle to our Transit."),
  )
  message = reading(letter("Re: MOT-1001", "{reminder}\n> {quote}"))
  expect message.own == [] and message.doubts == [Doubt { reason: :unread, wording: reminder }]
}

test "a subject can ask, or give the date, unless it's a reply's or just a title" {
  expect labels(reading(letter("MOT-1001: add AB12 CDE", "Thanks")).own) == [van]
  expect reading(letter("MOT-1001 from 1 March", "Add AB12 CDE")).own[0].asked
    == :on(Date { year: 2027, month: 3, day: 1 })
  expect reading(letter("Re: MOT-1001: add AB12 CDE", "Thanks")).own == []
  expect reading(letter("MOT-1001: add vehicle", "Thanks")).own == []
  expect reading(letter("MOT-1001: add AB12 CDE", "What would it cost to add it?")).own == []
}

test "a policy counts as named wherever it is" {
  expect reading(
    each(letter("MOT-1001", ""), letter("", "mot1001"), letter("", "> MOT\n> 1001"))
  ).names_policy
  expect not reading(letter("MOT-1010", "Add AB12 CDE")).names_policy
}

test "a marker isn't read as part of the request above it" {
  message = reading(
    letter(
      "Re: MOT-1001",
      "Add Jo\nOn 4 Jan 2027, Ann\nwrote:\nAdd Al\n-----Original Message-----\nAdd Di",
    )
  )
  expect labels(message.own) == ["MOT-1001 add: jo"] and message.own[0].asked == :not_given
  expect labels(message.quoted) == ["MOT-1001 add: al", "MOT-1001 add: di"]
}

// Each ~ is a place where a mail program may write a non-breaking space.
const markers = [
  "----------~Forwarded message~---------",
  "-----Original~Message-----",
  "----- Forwarded by Sam Roe on 04/01/2027 -----",
  "----- Forwarded message from Ann <ann@x> -----",
  "Begin forwarded message:",
  "----~Ann Lee wrote~----",
  "---- On Mon, 04 Jan 2027 09:00 Ann <ann@x> wrote ---",
  "---- On Mon, 04 Jan 2027 09:00 Ann\n<ann@x> wrote ---",
  "On~4 Jan 2027 09:00, Ann <ann@x>~wrote:",
  "On 4 Jan, Ann Lee wrote:",
  "On Mon, 4 Jan 2027, you wrote:",
  "On 4 Jan 2027, Ann\n<ann@x> wrote:",
  "From: Ann\nSent: 4 January 2027\nTo: Sam\nSubject: Van\nImportance: High\n",
  "From: Ann Sent: 4 January 2027 To: Sam Subject: Van ",
  "From: Ann <ann@x>Date: 4 January 2027\nTo: SamSubject: Van ",
]

test "all before a marker is the sender's and all after it is quoted, however it's laid out" {
  marker = each(markers).replace("~", each(" ", "\u{a0}"))
  gap = each("", " ", "\u{a0}", "\n", "\u{a0}\n\n", "\u{200b}\n", " From: Ann <ann@x>To: Sam\n\n")
  forward = "{marker}{gap}Please add AB12 CDE.\n\nPlease remove XY34 ZZZ."
  message = reading(letter("MOT-1001", "Please add Jo\n{forward}"))
  expect labels(message.own) == ["MOT-1001 add: jo"] and message.own[0].asked == :not_given
  expect labels(message.quoted) == [van, "MOT-1001 remove vehicle: XY34ZZZ"]
  expect message.doubts == []
}

const run_on_markers = [
  "--------~Original message --------From: Ann Subject: Van ",
  " ---- Ann Lee wrote ----\n",
  " Begin~forwarded message: ",
  "From: Ann Sent: 4 January 2027 To: Sam Subject: Van ",
  "On~4 Jan 2027 09:00, Ann <ann@x> wrote:",
  " On 4 Jan 2027, at 09:00, Ann Lee wrote:\n",
]

test "a marker can be run on to the sender's last line" {
  marker = each(run_on_markers).replace("~", each(" ", "\u{a0}"))
  please = each("Please", "please")
  message = reading(letter("MOT-1001", "Please add Jo.{marker}{please} add AB12 CDE."))
  expect labels(message.own) == ["MOT-1001 add: jo"] and labels(message.quoted) == [van]
}

test "a marker is found after words that begin like one, and before another" {
  own = each(
    "Hello --- please add Jo.",
    "On MOT-1001 please add Jo.",
    "On 1 March please add Jo.",
    "On MOT-1001: Add Jo.",
    "From: 1 March, please add Jo.",
    "Please add Jo. On Monday Al wrote: it's urgent.",
    "Please add Jo. It ended at the ----- Original Message ----- line.",
  )
  (marker, next) = (each(run_on_markers), each(run_on_markers).repeat(each(0, 1)))
  forward = "{marker}Please add AB12 CDE.{next}\n\nPlease remove XY34 ZZZ.".replace("~", " ")
  message = reading(letter("MOT-1001", own + forward))
  expect labels(message.own) == ["MOT-1001 add: jo"]
  expect labels(message.quoted) == [van, "MOT-1001 remove vehicle: XY34ZZZ"]
}

test "a name with \"On\" in it doesn't begin an attribution" {
  text = "Please add Jo\nOn 4 Jan 2027, Chi On Lee <lee88@x> wrote: 2 vans. Please add AB12 CDE."
  message = reading(letter("MOT-1001", text))
  expect labels(message.own) == ["MOT-1001 add: jo"] and message.own[0].asked == :not_given
}

test "a sender's own words are never taken for a marker" {
  words = each(
    "Thanks for the forwarded message from Al.",
    "Forwarded message received, thanks.",
    "Your mail ended at the ----- Original Message ----- line.",
    "It only said \"Begin forwarded message:\".",
    "-- as my manager wrote --",
    "Here is what Al wrote: it's urgent.",
    "On 3 January our landlord wrote: it has to be insured.",
    "On MOT-1001, as I wrote: it's urgent.",
    "On 4 Jan 2027, Sam <sam@x> wrote:> Which van?\n> And when?",
    "On 4 Jan 2027, Sam <sam@x> wrote:\u{a0}\n\u{a0}\n> Which van?",
  )
  message = reading(letter("MOT-1001", "{words}\nPlease add AB12 CDE."))
  expect labels(message.own) == [van] and message.quoted == []
}

test "a sender's line that begins with \"On\" isn't taken for half of an attribution" {
  own = each(
    "On MOT-1001 please add XY34 ZZZ.",
    "On MOT-1001: Add XY34 ZZZ",
    "On 1 March 2027, add XY34 ZZZ",
    "On 1 March at 09:00 we need XY34 ZZZ added",
    "On 4 Jan 2027, Al gets a van\nPlease add XY34 ZZZ.",
  )
  attribution = each("\nAnn Lee wrote:", "\nAnn <ann@x> wrote:", "\nwrote:", ", as Al wrote:")
  message = reading(letter("Re: MOT-1001", "{own}{attribution}\n> Please add AB12 CDE."))
  expect labels(message.own) == ["MOT-1001 add vehicle: XY34ZZZ"]
  expect labels(message.quoted) == [van]
}

test "a request for the value that a quote changes from isn't a reminder of it" {
  (thing, former, new) = each(("name", "Lee", "Roe"), ("address", "Elm House", "Oak House"))
  quote = each("from {former} to {new}", "to {new} from {former}")
  for (value, is_reminder) in [(former, false), (new, true)] {
    text = "Change the {thing} to {value}.\n> Change the {thing} {quote}."
    expect (text, reading(letter("Re: MOT-1001", text)).own.is_empty()) == (text, is_reminder)
  }
}

const subject_requests = ["Add AB12 CDE", "Remove AB12 CDE", "Add Jo Roe", "Raise the limit to £2m"]

test "a subject's request is listed or shown, whatever the body has" {
  (subject, other) = (each(subject_requests), each(subject_requests))
  body = each("{other} on MOT-1001.", "{other} on MOT-1001.\n> Thanks", "MOT-1001\n> {other}")
  message = reading(letter(subject, body))
  is_shown = message.doubts.has(Doubt { reason: :unread, wording: subject })
  expect is_shown == (subject != other)
}

test "a subject that's only the title of the body's request isn't shown" {
  subject = each(
    "Add van",
    "Add Transit - urgent",
    "Please add new vehicle",
    "Add AB12CDE",
    "Van",
    "Add van to fleet",
    "Amend policy MOT-1001 - Acme Deliveries",
  )
  expect reading(letter(subject, "Please add our Ford Transit AB12 CDE to MOT-1001")).doubts == []
}

test "a marker that's run on to the sender's last line can be wrapped at any space" {
  marker = each(
    "---------- Forwarded message ---------",
    "----- Forwarded by Sam Roe on 04/01/2027 -----",
    "---- Ann Lee wrote ----",
    "On_Mon,_4_Jan_2027_at_09:00, Ann Lee <ann@x> wrote:",
    "From:_Ann_Lee Sent:_4_January_2027 To:_Sam Subject:_Van_",
  )
  parts = marker.split(' ').list()
  at = each(1..parts.size)
  wrapped = "{parts[..at].join(" ")}\n{parts[at..].join(" ")}".replace("_", " ")
  message =
    reading(letter("MOT-1001", "Please add Jo.{each("", " ")}{wrapped}\nPlease add AB12 CDE."))
  expect labels(message.own) == ["MOT-1001 add: jo"] and message.own[0].asked == :not_given
  expect labels(message.quoted) == [van]
}

test "a header is a marker, whatever its order and however many it was sent to" {
  to = "To: " + "Sam Roe <sam@x>;\n".repeat(each(0, 40)) + "Al Bolt"
  fields: List<Text> = ["From: Ann", "Date: 4 January 2027", "Subject: Van"]
  var order = List<Text>(), rest = copy fields
  while not rest.is_empty() { order.push(rest.remove(each(0..rest.size))) }
  order.insert(each(1..=3), to)
  message = reading(letter("MOT-1001", "Please add Jo\n{order.join("\n")}\n\nPlease add AB12 CDE."))
  expect labels(message.own) == ["MOT-1001 add: jo"] and message.own[0].asked == :not_given
  expect labels(message.quoted) == [van]
}

test "a name and \"wrote:\" is a marker, unless a quote follows it" {
  line = each("Ann wrote:", "Ann J. Lee <ann@x> wrote:", "ann@x wrote:")
  forward = reading(letter("MOT-1001", "Please add Jo\n{line}\n\nPlease add AB12 CDE."))
  expect labels(forward.own) == ["MOT-1001 add: jo"] and labels(forward.quoted) == [van]
  reply = reading(letter("MOT-1001", "{line}\n> Please add AB12 CDE.\n\nPlease add Jo"))
  expect labels(reply.own) == ["MOT-1001 add: jo"] and labels(reply.quoted) == [van]
}

test "a sender's own Date line isn't taken for part of the header below it" {
  header = "From: Ann\nSent: 4 January 2027\nTo: Sam\nSubject: Van"
  message = reading(letter("MOT-1001", "Please add Jo\nDate: 1 March\n{header}\n\nThanks"))
  expect message.own.map(request => request.asked) == [:on(Date { year: 2027, month: 3, day: 1 })]
}

test "an absence in the subject gives no request its date" {
  subject = each("Away", "On holiday", "Add van - office closed")
  message = reading(letter("{subject} from 5 March", "Please add AB12 CDE to MOT-1001"))
  expect message.own.map(request => request.asked) == [:not_given]
}

const cover_words = ["driver", "Drivers", "driving", "covered", "INSURED", "limit", "excess"]

fn shown(subject: Str, text: Str) -> List<Text> {
  reading(letter(subject, text)).doubts.map(doubt => doubt.wording)
}

test "a sender's sentence with a word of cover is shown, wherever it is" {
  sentence = each(
    "Jo is _.",
    "What about the _?",
    "No changes to the _.",
    "Jo is _ from today.",
    "Jo is _ on MOT-1001.",
  ).replace("_", each(cover_words))
  for layout in ["# _", "_ #", "#\n\n_", "_\n\n#", "#\n> Which van?\n_", "_"] {
    text = layout.replace("#", "Please add AB12 CDE.").replace("_", sentence)
    expect (text, shown("MOT-1001", text)) == (text, [sentence])
  }
}

test "a sentence with a word of cover is shown, even if it has the date that a request gives itself" {
  sentence = "This is {each(cover_words)} from 1 March."
  expect shown("MOT-1001", "Please add AB12 CDE from 1 March. {sentence}") == [sentence]
}

test "a word of cover isn't shown in a request, part of one, small print or someone else's text" {
  text = each(
    "Please add Jo Roe as a _.",
    "Please add the van. It's AB12 CDE, and has to be _.",
    "Please add AB12 CDE. This is _ from 1 March.",
    "Please add AB12 CDE.\n\nThis is _ from 1 March.",
    "Please raise the indemnity period. It should be 24 months _.",
    "Please add AB12 CDE.\n\nThe sender is not _.",
    "Please add AB12 CDE.\n> Jo is _.",
    "Please add AB12 CDE.\nBegin forwarded message:\nJo is _.",
  )
  expect shown("MOT-1001", text.replace("_", each(cover_words))) == []
}

test "showing a sentence with a word of cover leaves a subject's request listed, and a title unread" {
  sentence = "It's not {each(cover_words)} yet."
  expect labels(reading(letter("MOT-1001: add AB12 CDE", sentence)).own) == [van]
  expect shown("MOT-1001: add AB12 CDE", sentence) == [sentence]
  expect shown("MOT-1001 {each(cover_words)}", each("Thanks", "Please add AB12 CDE.")) == []
}

test "a request for another driver isn't a reminder, though the quote has that first name's word" {
  text = "Please add An Tran as a driver.\n> Please add My Tran as an additional driver."
  expect labels(reading(letter("Re: MOT-1001", text)).own) == ["MOT-1001 add driver: an tran"]
}

const objections = [
  "Please do not go ahead.",
  "Don't do this.",
  "We won’t need it.",
  "Please don´t.",
  "dont bother",
  "We cannot go ahead.",
  "It's no longer needed.",
  "Please HOLD off.",
  "Scrap that.",
  "Can we postpone?",
  "Sorry, wrong one!",
  "Thanks Sam hold it",
]

const ways_to_quote = [
  "_\n\n> #",
  "> #\n\n_",
  "Hi Sam,\n_\n\nThanks\n\nOn 4 Jan 2027, Ann wrote:\n> #",
  "_\n-----Original Message-----\n#",
  "Please add Jo.\n\n_\n> #",
  "#\n\n_\n> #",
]

test "a sentence that may withdraw a quoted request is shown, however that's quoted" {
  (sentence, request) = (each(objections), "Please add AB12 CDE.")
  for layout in ways_to_quote {
    text = layout.replace("_", sentence).replace("#", request)
    expect (text, shown("Re: MOT-1001", text)) == (text, [sentence])
  }

  forward = reading(Mail { ..letter("Fwd: MOT-1001", sentence), attached: request })
  expect forward.doubts.map(doubt => doubt.wording) == [sentence]
}

test "a possible withdrawal isn't shown if no request is quoted, or if it's in the quote" {
  layout = each("Please add Jo.\n\n_", "Please add Jo.\n\n_\n> Which one?", "> Add Jo.\n>\n> _")
  expect shown("Re: MOT-1001", layout.replace("_", each(objections))) == []
}

test "a request, small print or a word such as \"nothing\" isn't taken for a withdrawal" {
  sentence = each(
    "Please add Jo, as she is not on yet.",
    "If you are not the intended recipient, please tell us.",
    "Noted, nothing else from the policyholder.",
    "It's taking longer, no?",
  )
  expect shown("Re: MOT-1001", "{sentence}\n> Please add AB12 CDE.") == []
}

test "From, Sent and To are a marker with no Subject, in any order and layout" {
  fields: List<Text> = ["From: Ann <ann@x>", "Sent: 4 January 2027 08:00", "To: Sam"]
  var order = List<Text>(), rest = copy fields
  while not rest.is_empty() { order.push(rest.remove(each(0..rest.size))) }
  if each(false, true) { order.insert(each(1..=3), "Cc: Al <al@x>;\nDi <di@x>") }
  for header in [order.join("\n"), fields.join("\n\n"), fields.join(" ")] {
    message = reading(letter("MOT-1001", "Please add Jo\n{header}\n\nPlease add AB12 CDE."))
    expect (header, labels(message.own), labels(message.quoted))
      == (header, ["MOT-1001 add: jo"], [van])
    expect (header, message.own[0].asked) == (header, :not_given)
  }
}

test "a client's own From and To lines are no forward marker" {
  form = each(
    "From: 1 March\nTo: 5 March",
    "From: 1 March\nTo: 5 March\nThe form is attached.\nSent: today",
  )
  expect labels(reading(letter("MOT-1001", "{form}\n\nPlease add AB12 CDE.")).own) == [van]
}

test "a line is quoted whatever blanks that can't be seen come before its mark" (picks: List<u8>) {
  blanks = [" ", "\t", "\u{a0}", "\u{200b}", "\u{200c}", "\u{200d}", "\u{2060}", "\u{feff}"]
  indent = picks.map(pick => blanks[Int(pick) % blanks.size]).join("")
  message = reading(letter("MOT-1001", "Noted\n{indent}> Please add\n>{indent} AB12 CDE."))
  expect message.own == [] and labels(message.quoted) == [van]
}
