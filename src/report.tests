// These tests go from a mailbox's bytes to its report.
import codec
import tasks
import extra/mbox
import ./book { Book }
import ./mail

const numbers = "MOT-1001\nMOT-1002"

fn report_on(sources: [List<u8>]) -> Text {
  policies = Book.parse(numbers)
  var mailbox = List<Message>()
  for at, bytes in sources {
    mailbox.push(
      messages.read(mail.decode(mbox.Message { bytes }, at + 1), policies, is_month_first: false)
    )
  }

  text(review.of(mailbox), mailbox)
}

table Policy | number: Str {
  first      | "MOT-1001"
  second     | "MOT-1002"
  lapsed     | "MOT-1003"
}

table Wish | sentence: Str                            | reworded: Str                                 | label: Str {
  van      | "Please add the Ford AB12 CDE"           | "We need ab12cde added"                       | "add vehicle: AB12CDE"
  address  | "Please change our address to 1 High St" | "Can you update the address to 1 High Street" | "change address: 1 high street"
  limit    | "Please raise the limit to £2m"          | "Increase our limit to 2,000,000"             | "raise limit: 2000000"
}

table Style  | is_own: Bool {
  plain      | true
  wrapped    | true
  encoded    | true
  html       | true
  reply      | false
  html_reply | false
  forward    | false
  outlook    | false
  attached   | false
}

// There are few days, so that ties are common.
type Day = Int where 1 <= it <= 4

data Letter {
  day: Day,
  policy: Policy,
  wish: Wish,
  is_reworded: Bool,
  asked_day: Day?,
  style: Style,
}

fn Letter.source(self) -> List<u8> {
  asking = if @is_reworded { @wish.reworded } else { @wish.sentence }
  date = if @asked_day is some(day) { " from {day} March" } else { "" }
  request = "{asking} on policy {@policy.number}{date}."
  page = "Content-Type: text/html; charset=utf-8\n\n"
  rest = match @style {
    :plain => "\nHi Sam,\n\n{request}\n\nThanks,\nAnn"
    :wrapped => "\n" + request.replace(" ", "\n")
    :encoded => "Content-Transfer-Encoding: base64\n\n{codec.base64(request)}"
    :html => "{page}<p>Hi Sam,</p><p><b>{request}</b></p>"
    :reply => "\nAny news?\n\nOn 1 Jan 2027, Ann wrote:\n> > " + request.replace(" ", "\n> > ")
    :html_reply => "{page}Any news?<blockquote><div>{request}</div></blockquote>"
    :forward => "\nFYI\n\n----- Forwarded message -----\nFrom: Ann\nDate: 1 Jan 2027\n\n{request}"
    :outlook => "\nFYI\n\nFrom: Ann\nSent: 1 January 2027\nTo: Sam\nSubject: Cover\n\n{request}"
    :attached => "Content-Type: message/rfc822\n\nSubject: Cover\n\n{request}"
  }

  concat(["From: ann@x\nDate: {@day} Jan 2027 09:00 +0000\nSubject: Cover\n{rest}"])
}

// Works out the report from the spec's rules, but for the lines that quote or explain.
fn expected_lines(letters: [Letter]) -> List<Text> {
  in_order =
    List.filled_by(letters.size, at => (at + 1, letters[at])).sorted_by(((_, letter)) => letter.day)
  var lines = List<Text>(), listed = Set<Int>()
  for policy in [Policy.first, Policy.second] {
    for at, (number, letter) in in_order {
      if letter.policy != policy or not letter.style.is_own or listed.has(number) { continue }
      lines.push("{policy.number}  {letter.wish.label}")
      lines.push(match letter.asked_day {
        some(day) => "  Effective  2027-03-0{day}, as asked"
        none => "  Effective  2027-01-0{letter.day}, the date of the first message"
      })

      for (later_number, later) in in_order[at..] {
        if later.policy != policy or later.wish != letter.wish { continue }
        label = if later_number == number {
          "First "
        } else if later.style.is_own {
          "Resent"
        } else {
          "Quoted"
        }

        lines.push("  {label}     #{later_number}  2027-01-0{later.day}  ann@x  Cover")
        listed.add(later_number)
      }
    }
  }

  for at, letter in letters {
    if listed.has(at + 1) { continue }
    lines.push("#{at + 1}  2027-01-0{letter.day}  ann@x  Cover")
    if letter.policy == :lapsed { lines.push("  Names no policy on the book.") }
  }

  lines
}

test "the report matches a plain model, however requests are sent and repeated" (
  letters: List<Letter>,
) {
  compared = ["MOT-", "#", "  Effective", "  First", "  Resent", "  Quoted", "  Names no"]
  lines = report_on(letters.map(letter => letter.source())).lines().map(line => "{line}")
  expect lines.filter(line => compared.any(start => line.starts_with(start)))
    == expected_lines(letters)
}

test "a damaged message is still in the report" (letter: Letter, position: u16, new_byte: u8?) {
  var source = letter.source()
  at = Int(position) % source.size
  if new_byte is some(byte) { source[at] = byte } else { source.truncate(at) }
  limits = tasks.Limits { cpu: :total(1s), memory: 1 << 28 }
  expect tasks.isolated(limits: limits, () => report_on([source])).contains("#1  ")
}

const pieces: List<Text> = [
  "Please", "add", "removed", "need", "not", "and", ",", ".", ":", "\n", "\n\n", "\n- ", "\n> ",
  "to", "from", "on", "1", "March", "Monday", "31/2/27", "policy", "MOT-1001", "MOT 1002",
  "MOT-1003", "AB12 CDE", "LS1 4AB", "£2m", "van", "cover", "it", "é", "\nOn 1 wrote:\n",
  "\nSubject:",
]

test "whatever a message says, it's in the report, and quoting it makes no endorsement" (
  picks: List<u8>,
) {
  body = picks.map(pick => pieces[Int(pick) % pieces.size]).join(" ")
  header = "Date: 4 Jan 2027 09:00 +0000\nSubject: Add AB12 CDE to MOT-1001\n\n"
  expect report_on([concat([header, body])]).contains("#1  ")

  quote = each("> x " + body.replace("\n", "\n> "), "Begin forwarded message:\nx {body}")
  expect report_on([concat([header, quote])]).starts_with("Read 1 message: 0 endorsements")
}
