// These tests go from a mailbox's bytes to its report.
import codec
import tasks
import extra/mbox
import ./book { Book }
import ./mail

const numbers = "MOT-1001\nMOT-1002"

fn report_on(sources: [List<u8>], since: Date? = none) -> Text {
  policies = Book.parse(numbers)
  var mailbox = List<Message>()
  for at, bytes in sources {
    mailbox.push(
      messages.read(mail.decode(mbox.Message { bytes }, at + 1), policies, is_month_first: false)
    )
  }

  text(review.of(mailbox), mailbox, since: since)
}

table Policy | number: Str {
  first      | "MOT-1001"
  second     | "MOT-1002"
  lapsed     | "MOT-1003"
}

// Those that are side by side differ only in their value.
table Wish  | sentence: Str                                    | reworded: Str                                         | label: Str {
  van       | "Please add the Ford AB12 CDE"                   | "We need ab12cde added"                               | "add vehicle: AB12CDE"
  other_van | "Please add the Ford XY34 ZZZ"                   | "Add xy34zzz"                                         | "add vehicle: XY34ZZZ"
  reminder  | "Please add the van"                             | "Could you add our van"                               | "add vehicle"
  removal   | "Please remove AB12 CDE"                         | "We need ab12cde removed"                             | "remove vehicle: AB12CDE"
  driver    | "Please add Jo Roe (AB12 CDE)"                   | "We need Jo Roe (ab12cde) added"                      | "add: jo roe AB12CDE"
  address   | "Please change our address to 1 High St"         | "Can you update the address to 1 High Street"         | "change address: 1 high street"
  next_door | "Please change our address to 3 High St"         | "Amend the address to 3 High Street"                  | "change address: 3 high street"
  limit     | "Please raise the limit to £2m"                  | "Increase our limit to 2,000,000"                     | "raise limit: 2000000"
  more      | "Please raise the limit to £3m"                  | "Increase our limit to 3 million"                     | "raise limit: 3000000"
  dollars   | "Please raise the limit to $2m"                  | "Increase our limit to $2,000,000"                    | "raise limit (in $): 2000000"
  short     | "Please raise the indemnity period to 24 months" | "We need the indemnity period increased to 24 months" | "raise: indemnity period 24 months"
  long      | "Please raise the indemnity period to 36 months" | "We need the indemnity period increased to 36 months" | "raise: indemnity period 36 months"
  april     | "Please change the renewal date to 1 April"      | "Amend our renewal date to 01/04/2027"                | "change: renewal 2027-04-01"
  may       | "Please change the renewal date to 1 May"        | "Amend our renewal date to the 1st of May"            | "change: renewal 2027-05-01"
  to_roe    | "Please change the name from Lee to Roe"         | "Update our name from Lee to Roe"                     | "change: name lee roe"
  to_lee    | "Please change the name from Roe to Lee"         | "Update our name from Roe to Lee"                     | "change: name roe lee"
}

// `_` stands for the first day. The last is always the 24th, which no report should have.
type Start = named | unclear | not_given

table Timing       | words: Str                      | start: Start | has_end: Bool {
  untimed          | ""                              | :not_given   | false
  from             | " from _ March"                 | :named       | false
  morning          | " from _ March in the morning"  | :named       | false
  from_to          | " from _ March to 24 March"     | :named       | true
  between          | " between _ March and 24 March" | :named       | true
  no_month         | " from _ to 24 March"           | :unclear     | true
  between_no_month | " between _ and 24 March"       | :unclear     | true
  until            | " until 24 March"               | :not_given   | true
  through          | " through 24 March"             | :not_given   | true
  vague            | " at month end"                 | :unclear     | false
}

// `_` stands for the request. No courtesy has any effect on what's listed.
table Manners | layout: Str {
  curt        | "_"
  chasing     | "Sorry to chase, but _"
  grateful    | "_, many thanks Sam"
  both        | "As discussed with Pat, _ and let me know the cost"
}

type Body = plain | wrapped | encoded | html
type Quoting = reply | bare_reply | forward | outlook | run_on | unmarked | attached

// There are few days, so that ties are common.
type Day = Int where 1 <= it <= 4

data Ask {
  wish: Wish,
  policy: Policy = :first,
  timing: Timing = :untimed,
  first_day: Day = 1,
  is_reworded: Bool = false,
  is_policy_first: Bool = false,
  manners: Manners = :curt,
}

type Asks = List<Ask> where it.size <= 3

data Letter {
  day: Day,
  own: Asks = [],
  quoted: Asks = [],
  body: Body = :plain,
  quoting: Quoting = :reply,
}

fn Ask.sentence(self) -> Text {
  asking = if @is_reworded { @wish.reworded } else { @wish.sentence }
  timing = @timing.words.replace("_", "{@first_day}")
  request = if @is_policy_first {
    "On policy {@policy.number} {asking[..1].lower_ascii()}{asking[1..]}{timing}"
  } else {
    "{asking} on policy {@policy.number}{timing}"
  }

  // A capital at the start of a wrapped line would begin a sentence.
  sentence = @manners.layout.replace("_", request[..1].lower_ascii() + request[1..])
  "{sentence[..1].upper_ascii()}{sentence[1..]}."
}

fn Letter.source(self) -> List<u8> {
  own = @own.map(ask => ask.sentence()).join(if @body == :wrapped { "\n" } else { " " })
  quoted = @quoted.map(ask => ask.sentence()).join(" ")
  text = "Hi Sam,\n\n" + if @body == :wrapped { own.replace(" ", "\n") } else { own }
  below = match @quoting {
    _ if @quoted.is_empty() => "\n\nThanks,\nAnn"
    :reply if @body == :html => "\n\n<blockquote><div>{quoted}</div></blockquote>"
    :reply => "\n\nOn 1 Jan 2027, Ann wrote:\n> > " + quoted.replace(" ", "\n> > ")
    :bare_reply => "\nAnn Lee wrote:\n> {quoted}"
    :forward => "\n\n----- Forwarded message -----\nFrom: Ann\nDate: 1 Jan 2027\n\n{quoted}"
    :outlook => "\n\nFrom: Ann\nSent: 1 January 2027\nTo: Sam\nSubject: Cover\n\n{quoted}"
    :run_on => "On 1 Jan 2027 09:00, ann@x wrote:{quoted}"
    :unmarked => "\nOn 1 Jan 2027, Ann\nwrote:\n{quoted}"
    :attached => ""
  }

  var rest = match @body {
    :plain | :wrapped => "\n{text}{below}"
    :encoded => "Content-Transfer-Encoding: base64\n\n{codec.base64(text + below)}"
    :html => "Content-Type: text/html; charset=utf-8\n\n"
      + "<div><b>{text}</b>{below}</div>".replace("\n", "<br>")
  }

  if @quoting == :attached and not @quoted.is_empty() {
    attachment = "Content-Type: message/rfc822\n\nSubject: Cover\n\n{quoted}"
    rest = "Content-Type: multipart/mixed; boundary=b\n\n--b\n{rest}\n--b\n{attachment}\n--b--\n"
  }

  concat(["From: ann@x\nDate: {@day} Jan 2027 09:00 +0000\nSubject: Cover\n{rest}"])
}

fn Ask.is_same(self, other: Ask) -> Bool { @policy == other.policy and @wish == other.wish }

fn Letter.quotes(self, ask: Ask) -> Bool { @quoted.any(each => each.is_same(ask)) }

// "Please add the van" above a quote that says which van is no request of its own.
fn Letter.is_reminder(self, ask: Ask) -> Bool {
  ask.wish == :reminder
    and not @quotes(ask)
    and @quoted.any(each => each.policy == ask.policy and each.wish is :van | :other_van)
}

// Where the letter first makes this request in its own words.
fn Letter.find_own(self, ask: Ask) -> Int? {
  if @is_reminder(ask) { none } else { @own.find_where(each => each.is_same(ask)) }
}

fn Letter.effective(self, at: Int) -> Text {
  ask = @own[at]
  is_near_end = @own[at..].first_items(2).any(each => each.timing.has_end)
  match ask.timing.start {
    :named => "2027-03-0{ask.first_day}, as asked"
    :not_given if not (ask.wish == :removal and is_near_end) =>
      "2027-01-0{@day}, the date of the first message"
    :not_given | :unclear => "unclear: read the date in the message"
  }
}

fn Letter.heading(self, number: Int) -> Text { "#{number}  2027-01-0{@day}  ann@x  Cover" }

fn Letter.is_old(self, since: Day?) -> Bool { since is some(first_day) and @day < first_day }

// Works out the report from the rules in SPEC.md, README.md and NOTES.md, but for its Check lines.
fn expected_lines(letters: [Letter], since: Day?) -> List<Text> {
  in_order =
    List.filled_by(letters.size, at => (at + 1, letters[at])).sorted_by(((_, letter)) => letter.day)
  var asked_in_file = List<Ask>()
  for letter in letters {
    for ask in letter.own.filter(each => not letter.is_reminder(each)) {
      asked_in_file.push_unique(Ask { wish: ask.wish, policy: ask.policy })
    }
  }

  var listed = List<Text>(), count = 0
  for policy in [Policy.first, Policy.second] {
    for position, (number, letter) in in_order {
      for ask in asked_in_file {
        if ask.policy != policy { continue }
        at = letter.find_own(ask) else continue
        if in_order[..position].any(((_, earlier)) => earlier.find_own(ask) is not none) {
          continue
        }

        is_in_new_mail = in_order[position..].any(((_, each)) => {
          not each.is_old(since) and (each.find_own(ask) is not none or each.quotes(ask))
        })

        if not is_in_new_mail { continue }

        count += 1
        listed.push("{policy.number}  {ask.wish.label}")
        listed.push("  Effective  {letter.effective(at)}")
        listed.push("  Request    \"{letter.own[at].sentence()}\"")
        listed.push("  First      {letter.heading(number)}")
        for (later_number, later) in in_order[position + 1..] {
          if later.find_own(ask) is not none {
            listed.push("  Resent     {later.heading(later_number)}")
          } else if later.quotes(ask) {
            listed.push("  Quoted     {later.heading(later_number)}")
          }
        }
      }
    }
  }

  var flagged = List<Text>(), flagged_count = 0
  for at, letter in letters {
    position = in_order.find_where(((number, _)) => number == at + 1) else panic("it was sorted")
    concerns = expected_concerns(letter, in_order[..position].map(((_, earlier)) => earlier))
    if concerns.is_empty() or letter.is_old(since) { continue }
    flagged_count += 1
    flagged += [letter.heading(at + 1)] + concerns
  }

  ending = if since is none { "" } else { ", {letters.count(each => each.is_old(since))} old" }
  var lines: List<Text> = [
    "Read {letters.size.with_noun("message", "messages")}: "
      + "{count.with_noun("endorsement", "endorsements")}, {flagged_count} to look at{ending}.",
  ]
  if count > 0 { lines += ["ENDORSEMENTS"] + listed }
  if flagged_count > 0 { lines += ["TO LOOK AT"] + flagged }
  lines
}

fn expected_concerns(letter: Letter, earlier: [Letter]) -> List<Text> {
  var lines = List<Text>()
  if (letter.own + letter.quoted).all(ask => ask.policy == :lapsed) {
    lines.push("  Names no policy on the book.")
  }

  for at, ask in letter.quoted {
    if ask.policy == :lapsed or letter.quoted[..at].any(each => each.is_same(ask)) { continue }
    if letter.find_own(ask) is none and earlier.all(each => each.find_own(ask) is none) {
      lines.push(
        "  Quotes a request on {ask.policy.number} that no earlier message makes: \"{ask.sentence()}\""
      )
    }
  }

  unclear_policy = "  Asks for a change, but its policy is unclear:"
  for ask in letter.own.filter(each => each.policy == :lapsed) {
    lines.push_unique("{unclear_policy} \"{ask.sentence()}\"")
  }

  // A reminder is shown, and so is a second date for one request.
  for at, ask in letter.own {
    is_listed =
      letter.find_own(ask) is some(first) and letter.effective(first) == letter.effective(at)
    if ask.policy != :lapsed and not is_listed {
      lines.push_unique("  May ask for something that isn't listed: \"{ask.sentence()}\"")
    }
  }

  for ask in letter.quoted.filter(each => each.policy == :lapsed) {
    lines.push_unique("{unclear_policy} \"{ask.sentence()}\"")
  }

  lines
}

fn expect_model(letters: [Letter], since: Day? = none) {
  first_day = since.map(day => Date { year: 2027, month: 1, day })
  report = report_on(letters.map(letter => letter.source()), first_day)
  lines = report.lines().filter(line => line != "" and not line.starts_with("  Check"))
  expect lines.map(line => "{line}") == expected_lines(letters, since)
  expect not report.contains("2027-03-24")
}

test "the report matches a plain model, however requests are sent and repeated" (
  letters: List<Letter>,
) {
  expect_model(letters)
}

test "the report matches a plain model when old mail is left out" (
  letters: List<Letter>,
  since: Day,
) {
  expect_model(letters, since)
}

const days: List<Day> = [1, 2, 3, 4]

test "the report matches a plain model for a request and its repeat on any days around --since" {
  ask = Ask { wish: :van }
  (day, since) = (each(days), each(days))
  for other in days {
    for repeat in [Letter { day: other, own: [ask] }, Letter { day: other, quoted: [ask] }] {
      expect_model([Letter { day, own: [ask] }, repeat], since)
    }
  }
}

test "each request above a quote of each other is a repeat only if it's for the same value" {
  (quoted, quoting) = (Ask { wish: each(Wish.all) }, each(Quoting.all))
  for wish in Wish.all {
    own = Ask { wish, is_reworded: true, is_policy_first: true }
    expect_model([
      Letter { day: 1, own: [quoted] },
      Letter { day: 2, own: [own], quoted: [quoted], quoting },
      Letter { day: 3, own: [quoted, own] },
    ])
  }
}

test "each request with each timing keeps its value, and never starts on a last day" {
  (wish, is_reworded, is_policy_first) = (each(Wish.all), each(false, true), each(false, true))
  for timing in Timing.all {
    ask = Ask { wish, timing, is_reworded, is_policy_first }
    expect_model([Letter { day: 1, own: [ask] }, Letter { day: 2, own: [Ask { wish }] }])
  }
}

test "a damaged message is still in the report" (letter: Letter, position: u16, new_byte: u8?) {
  var source = letter.source()
  at = Int(position) % source.size
  if new_byte is some(byte) { source[at] = byte } else { source.truncate(at) }
  limits = tasks.Limits { cpu: :total(1s), memory: 1 << 28 }
  expect tasks.isolated(limits: limits, () => report_on([source])).contains("#1  ")
}

const pieces: List<Text> = [
  "Please", "add", "removed", "need", "not", "and", ",", ".", ":", "\n", "\n\n", "\n- ", "\n> ",
  "to", "from", "on", "1", "March", "Monday", "31/2/27", "policy", "MOT-1001", "MOT 1002",
  "MOT-1003", "AB12 CDE", "LS1 4AB", "£2m", "van", "cover", "it", "é", "\nOn 1 wrote:\n",
  "\nSubject:",
]

test "whatever a message says, it's in the report, and quoting it makes no endorsement" (
  picks: List<u8>,
) {
  body = picks.map(pick => pieces[Int(pick) % pieces.size]).join(" ")
  header = "Date: 4 Jan 2027 09:00 +0000\nSubject: Add AB12 CDE to MOT-1001\n\n"
  expect report_on([concat([header, body])]).contains("#1  ")

  quote = each("> x " + body.replace("\n", "\n> "), "Begin forwarded message:\nx {body}")
  expect report_on([concat([header, quote])]).starts_with("Read 1 message: 0 endorsements")
}

test "a forward is flagged just when it has a request, and nothing was found to be forwarded" {
  (subject, is_forward) = each(
    ("{each("Fw", "FW", "fwd", "FWD", "WG", "wg", "TR", "Tr")}:{each("", " Van")}", true),
    (each("Van", "Re: Van", "Re: Fwd: Van", "Trailer: van", "Fwd van", "AW: Van"), false),
  )
  warning = "  Is a forward, but no forwarded text was found"
  for own in [List<Ask>(), [Ask { wish: :van }]] {
    for quoted in [List<Ask>(), [Ask { wish: :limit }]] {
      for quoting in Quoting.all {
        for body in Body.all {
          source = Letter { day: 1, own, quoted, quoting, body }.source()
          report = report_on([source.replace("Subject: Cover", "Subject: {subject}")])
          expect report.contains(warning)
            == (is_forward and not own.is_empty() and quoted.is_empty())
        }
      }
    }
  }
}

test "a forward isn't flagged if its marker or quote was found, even with nothing in it" {
  below = each(">", "Begin forwarded message:", "-----Original Message-----\n\n")
  source = "Date: 4 Jan 2027 09:00 +0000\nSubject: Fwd: Van\n\nAdd Jo to MOT-1001\n{below}"
  expect report_on([concat([source])]).starts_with("Read 1 message: 1 endorsement, 0 to look at.")
}

// The report on messages that were sent on these days.
fn report_of(bodies: [(Int, Text)]) -> Text {
  report_on(bodies.map(((day, body)) => concat([
    "Date: {day} Jan 2027 09:00 +0000\nSubject: MOT-1001\n\n{body}",
  ])))
}

fn is_one_with_no_check(report: Str) -> Bool {
  report.contains(": 1 endorsement, 0 to look at.") and not report.contains("  Check ")
}

// However two requests reach the mailbox, the handler has to see that they differ. A request that
// only comes again mustn't trouble them.
fn expect_told_apart(first: Text, second: Text) {
  for (other, is_same) in [(second, false), (first, true)] {
    (quoted, both) = ("> " + other.replace("\n", "\n> "), "{first}\n\n{other}")
    mailboxes: List<List<(Int, Text)>> = [
      [(4, first), (5, other)],
      [(5, first), (4, other)],
      [(4, both)],
      [(4, first), (5, quoted)],
      [(4, first), (5, "{first}\n\n{quoted}")],
      [(4, first), (5, "> " + both.replace("\n", "\n> "))],
    ]
    for mailbox in mailboxes {
      expect (mailbox, is_one_with_no_check(report_of(mailbox))) == (mailbox, is_same)
    }
  }
}

test "drivers with different birth dates are never one entry with no Check line" {
  layout = each(
    "Please add John Smith, born _, as a driver.",
    "Please add John Smith (_) as a driver.",
    "Please add John Smith, born in Leeds on _.",
    "Please add driver John Smith\nDate of birth: _",
    "John Smith was born on _, so please add him as a driver.",
    "Please add John Smith as a driver. He was born _.",
    "Please add John Smith as a driver.\n\nD.O.B. _",
    "Our new man was born on _. Please add John Smith as a driver.",
    "Please add AB12 CDE for John Smith, DOB _.",
  )
  (first, second) = each(
    ("12 March 1960", "4 June 1995"),
    ("12/03/1960", "13/03/1960"),
    ("12.3.60", "12.3.95"),
    ("March 12th, 1960", "1995-03-12"),
  )
  expect_told_apart(layout.replace("_", first), layout.replace("_", second))
}

test "drivers whose birth dates differ but name no whole day get a Check line" {
  layout = each("Add John Smith, born _.", "Add John Smith as a driver. He was born _.")
  (first, second) = each(
    ("in 1960", "in 1995"),
    ("12 March 60", "12 March 95"),
    ("30 February 1960", "31 February 1960"),
  )
  expect_told_apart(layout.replace("_", first), layout.replace("_", second))
}

// "In March" is also read as timing, so even a plain repeat has a Check line of another kind.
test "a month of birth tells drivers apart" {
  layout = each("Add John Smith, born _.", "Add John Smith as a driver. He was born _.")
  (month, mark) = (each("March", "June"), each("", "> "))
  report = report_of([
    (4, layout.replace("_", "in March 1960")),
    (5, mark + layout.replace("_", "in {month} 1960")),
  ])
  expect report.contains("#2 may be a different change") == (month == "June")
}

test "drivers with different names are never one entry with no Check line, in any case" {
  (first, second) = each(
    ("An Nguyen", "My Nguyen"),
    ("To Nguyen", "Do Nguyen"),
    ("An NGUYEN", "My NGUYEN"),
    ("Thi An Tran", "Thi My Tran"),
    ("Minh Do", "Minh To"),
    ("A Smith", "I Smith"),
    ("Sunday Okafor", "Monday Okafor"),
    ("Jo Friday", "Jo Monday"),
  )
  layout =
    each("Please add _ as a driver from 1 March.", "Add _ from 1 March.", "Remove _ on 1 May.")
  (a, b) = (layout.replace("_", first), layout.replace("_", second))
  expect_told_apart(a, b)
  expect_told_apart(a.lower_ascii(), b.lower_ascii())
  expect_told_apart(a.upper_ascii(), b.upper_ascii())
}

const kinds = [
  ("van", 1),
  ("car", 2),
  ("lorry", 3),
  ("truck", 3),
  ("motorbike", 4),
  ("motorcycle", 4),
]

test "kinds of vehicle are told apart, unless there's a registration" {
  ((first, first_kind), (second, second_kind)) = (each(kinds), each(kinds))
  for plate in ["", " AB12 CDE"] {
    report = report_of([(4, "Add the Ford {first}{plate}"), (5, "Add our Ford {second}{plate}")])
    expect is_one_with_no_check(report) == (first_kind == second_kind or plate != "")
  }
}

test "a resend is checked against every earlier request, and a quote only if it's new" {
  (none_given, older, younger) = ("Add Jo.", "Add Jo, born 1/2/1960.", "Add Jo, born 1/2/1995.")
  report = report_of([
    (9, "{older}"),
    (4, "{none_given}"),
    (5, "Add Jo (1 February 1960)."),
    (6, "{younger}\n> {older}"),
    (7, "> {younger}"),
    (8, "{none_given}"),
  ])
  expect report.starts_with("Read 6 messages: 1 endorsement, 0 to look at.")
  expect report.lines().filter(line => line.starts_with("  Check")) == [
    "  Check      #1 may be a different change: \"{older}\"",
    "  Check      #4 may be a different change: \"{younger}\"",
  ]
}

test "a resend in other words, or with other dates than a birth's, isn't a different change" {
  (first, second) = each(
    ("Add my son Jo as a driver", "Can our son Jo be added as a driver"),
    ("Add Jo as a driver on Acme's policy", "Add Jo as a driver to Acme's policy"),
    ("Add Jo as a main driver", "Can Jo be added as the main driver"),
    ("Add Jo until 1 May", "Add Jo until 1 June"),
    ("Add Jo, passed 1 May 1990", "Add Jo, born 1 May 1970"),
    ("Add Jo today, to start on 1 May", "Add Jo today, to start on 1 May"),
    ("Add the Ford van", "Add the Ford vehicle"),
  )
  expect is_one_with_no_check(report_of([(4, "{first}"), (5, "{second}")]))
}

test "any small word before \"as a driver\" may be a surname" {
  surname = each("Done", "Call", "Able", "Her")
  expect_told_apart("Add Jo New as a driver.", "Add Jo {surname} as a driver.")
}

// The report's line for each endorsement.
fn titles(report: Str) -> List<Text> {
  report.lines().filter_map(line => line.strip_prefix("MOT-1001  ").map(rest => "{rest}"))
}

test "changes with the same details are printed with what tells them apart" {
  (body, title) = each(
    ("Change the excess to £500.", "change excess: 500"),
    ("Change the excess to $500.", "change excess (in $): 500"),
    ("Change the excess to €500.", "change excess (in €): 500"),
    ("Change the excess from £250 to £500.", "change excess: 250 500"),
    ("Change the excess to £250 from £500.", "change excess (old value last): 250 500"),
    ("Change the excess to $250 from $500.", "change excess (in $, old value last): 250 500"),
    ("Change the Ford to a van.", "change vehicle (to van): ford"),
    ("Change the Ford to a car.", "change vehicle (to car): ford"),
    ("Change the end to 2 weeks time.", "change: end 2 weeks time"),
    ("Change the end date to 2 weeks time.", "change (as a date): end 2 weeks time"),
  )
  expect titles(report_of([(4, "{body}")])) == [title]
}

test "no two entries are printed alike, whatever is changed to whatever" {
  var bodies = List<(Int, Text)>()
  verb = each("Change", "Raise", "Replace")
  for thing in ["the end", "the end date", "the renewal", "the van", "the Ford", "the excess"] {
    for lead in ["to", "with", "by", "from", "from 5 to", "to 5 from"] {
      for value in [
        "£6", "$6", "€6", "$6 or €7", "€6 or $7", "a van", "a car", "vans", "6 months", "a year",
        "2 weeks time", "two weeks time", "next month", "spring 2028", "Easter Monday",
      ] {
        bodies.push((4, "{verb} {thing} {lead} {value}."))
      }
    }
  }

  printed = titles(report_of(bodies))
  expect printed.size > 100 and Set.of(printed).size == printed.size
}

test "a courtesy's words don't decide whether a request is a reminder of a quote" {
  (own, quoted) = each(
    (
      "please change the Elm House address",
      "please change the address from Elm House to Oak House",
    ),
    ("please add Sam", "please add Lee Wu"),
  )
  polite = each("Sorry to chase, _", "Thanks Sam, _", "_, cheers Sam")
  plain = titles(report_of([(4, "{own}.\n\n> {quoted}.")]))
  for body in [
    "{polite.replace("_", own)}.\n\n> {quoted}.",
    "{own}.\n\n> {polite.replace("_", quoted)}.",
  ] {
    expect (body, titles(report_of([(4, body)]))) == (body, plain)
  }
}

test "a courtesy's words don't decide whether a subject asks for more than the body" {
  source = "Date: 4 Jan 2027 09:00 +0000\nSubject: Add Sam\n\nThanks Sam, please add Jo to MOT-1001"
  expect report_on([concat([source])]).contains("isn't listed: \"Add Sam\"")
}

// Whoever wrote it, the handler has to see it once.
fn expect_shown_once(body: Str, wording: Str) {
  quoted = "Please add Lee Wu.\n> " + body.replace("\n", "\n> ")
  mailboxes: List<List<(Int, Text)>> = [
    [(4, "{body}")],
    [(4, quoted)],
    [(4, "{body}"), (5, quoted)],
  ]
  for mailbox in mailboxes {
    expect (mailbox, report_of(mailbox).count("isn't listed: \"{wording}\"")) == (mailbox, 1)
  }
}

test "a removal that's kept off the list is shown, even if it's only quoted" {
  expect_shown_once("Remove the van, not AB12 CDE.", "Remove the van, not AB12 CDE.")
}

test "a list under a question about cost is shown, even if it's only quoted" {
  expect_shown_once("How much would it cost to:\n- add Jo", "How much would it cost to: add Jo")
}

const nameless_requests = [
  "Please add another driver.",
  "Please add a temporary driver from 1 March.",
  "Please add my son as a driver.",
  "Please remove our new employee.",
  "Add a Second Driver.",
  "PLEASE ADD ANOTHER DRIVER.",
  "please add someone else as a driver.",
  "Another driver needs to be added.",
  "Please add another driver to Acme's policy.",
  "Please add another driver on AB12 CDE.",
  "Please change the main driver.",
  "Please remove AB12 CDE and add another driver.",
  "We have a new starter. Please add a driver.",
]

const ways_to_name = [
  " His name is _.",
  "\nName: _",
  " Thanks. Her name is _, cheers.",
  "\n\nHis name is _.",
  " He's called _.",
  " _ is the one.",
  "\n\n_\n\nThanks\nAnn",
  "\nThanks, she is _.",
]

fn has_no_warning(report: Str) -> Bool {
  report.contains(" 0 to look at.") and not report.contains("may be a different change")
}

// The second has to have an entry of its own, or a warning. A mere repeat mustn't have either.
fn expect_second_seen(first: Text, second: Text) {
  alone = titles(report_of([(4, first)]))
  for (other, is_same) in [(second, false), (first, true)] {
    quoted = "> " + other.replace("\n", "\n> ")
    mailboxes: List<List<(Int, Text)>> = [
      [(4, first), (5, other)],
      [(4, "{first}\n\n{other}")],
      [(4, first), (5, quoted)],
      [(4, first), (5, "{first}\n\n{quoted}")],
    ]
    for mailbox in mailboxes {
      report = report_of(mailbox)
      expect (mailbox, titles(report) == alone and has_no_warning(report)) == (mailbox, is_same)
    }
  }
}

test "two drivers who are named after their requests are never one entry with no warning" {
  layout = "{each(nameless_requests)}{each(ways_to_name)}"
  expect_second_seen(layout.replace("_", "Tom Roe"), layout.replace("_", "Jo Bolt"))
}

test "two drivers are told apart by the next sentence, even if the request has their surname" {
  expect_second_seen("Add Mr Roe. His name is Tom Roe.", "Add Mr Roe. His name is Al Roe.")
}

test "two new values that are given after their requests are never one entry with no warning" {
  (request, first, second) = each(
    ("Please change our postal address.", "4 High Street, Leeds", "9 Mill Lane, York"),
    ("Please change Jo's address for MOT-1001.", "Rose Cottage", "Ivy Cottage"),
    ("Please change our postal address to the following.", "4 High Street", "9 Mill Lane"),
    ("Please amend the mileage on AB12 CDE.", "12,000", "20,000"),
    ("Please change the renewal date.", "1 April", "1 May"),
    ("Please raise the indemnity period.", "24 months", "36 months"),
  )
  for lead in [" It is now", "\n\nIt is now", " Make it"] {
    (a, b) = ("{request}{lead} {first}.", "{request}{lead} {second}.")
    report = report_of([(4, a), (5, b)])
    expect (
      a,
      titles(report).size == 2 or report.contains("different change: \"{lead.trim()} {second}.\""),
    ) == (a, true)
    if lead == " It is now" {
      expect (a, titles(report).size, report.contains("as asked")) == (a, 2, false)
    }
  }
}

test "courtesies, sign-offs and other requests after a resend don't make it a different change" {
  endings = [
    "",
    " Many thanks.",
    "\n\nThanks,\nAnn",
    "\nKind regards\n\nBob Lee\nAcme Ltd",
    " Sorry to chase.",
    "\n\nBest wishes, Al",
    "\n\nWarm regards\nAl",
    "\n\nSent from my iPhone",
    " Thanks.\nAnn Lee",
    "\n\nIf you received this in error, tell us.",
    " Please add AB12 CDE.",
  ]
  request = "Please change the annual mileage.{each("", " We now do 12,000 miles.")}"
  first = request + each(endings)
  for ending in endings {
    expect (first, ending, has_no_warning(report_of([(4, first), (5, request + ending)])))
      == (first, ending, true)
  }
}

test "no next sentence makes a different change of a request with a name, registration or value" {
  request = each(
    "Please add Lee Wu.",
    "please add lee wu as a driver.",
    "Lee Wu needs to be added as a driver.",
    "Lee Wu has joined, so please add him as a driver.",
    "Please add a driver to MOT-1001: Lee Wu.",
    "Please add another driver. His name is Lee Wu.",
    "Please add a tow bar to AB12 CDE.",
    "We sold AB12 CDE. Please remove it.",
    "Please raise the limit to £2m.",
    "Please change the trading name: Acme.",
    "Please change the trading name. It should be Acme.",
  )
  report = report_of([(4, "{request} It is now urgent."), (5, "{request} I have heard nothing.")])
  expect is_one_with_no_check(report)
}

test "a resend is pointed out if any earlier one has another next sentence, or the first has none" {
  (request, tom, jo) = ("Add another driver.", "He is Tom Roe.", "She is Jo Bolt.")
  bodies: List<(Int, Text)> = [
    (4, request),
    (5, "{request} {tom}"),
    (6, request),
    (7, "{request} {jo}"),
    (8, "> {request} {jo}"),
  ]
  expect report_of(bodies).lines().filter(line => line.starts_with("  Check")) == [
    "  Check      #2 may be a different change: \"{tom}\"",
    "  Check      #4 may be a different change: \"{jo}\"",
  ]
}

test "a name gets one Check line from the next paragraph, and none for another way to give it" {
  request = "Please add another driver."
  apart = report_of([(4, "{request}\n\nName: Tom Roe"), (5, "{request}\n\nName: Jo Bolt")])
  expect apart.lines().filter(line => line.starts_with("  Check"))
    == ["  Check      #2 may be a different change: \"Name: Jo Bolt\""]
  lead = each(request, "Please add Mr Roe.")
  expect is_one_with_no_check(report_of([
    (4, "{lead} His name is Tom Roe."),
    (5, "{lead}\nName: Tom Roe"),
  ]))
}
