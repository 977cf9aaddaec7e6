// These tests keep a register through several runs and edits, beside a plain model of it.
import csv
import extra/mbox
import ./book { Book }
import ./mail
import ./messages { Message }
import ./register { Register }
import ./report
import ./review

// Jo's changes are each like the other, and the van is like neither.
table Wish | words: Str           | label: Str {
  van      | "Add AB12 CDE"       | "add vehicle: AB12CDE"
  driver   | "Add Jo as a driver" | "add driver: jo"
  jo       | "Add Jo"             | "add: jo"
}

// Days of January. There are few, so that ties are common.
type Day = Int where 1 <= it <= 5
type Timing = not_given | on(Day) | unclear

data Letter { day: Day, wish: Wish, timing: Timing = :not_given }

type Letters = List<Letter> where it.size <= 5

// A run has its own letters, and a late reply that quotes them all. The rest is the handler's work.
type Step =
  | run(Letters)
  | decide(Wish, Decision?)
  | correct(Wish, Day?)
  | set_days(Wish, Day, Day)
  | reverse_rows

data Line {
  wish: Wish,
  effective: Day?,
  first: Day,
  last: Day,
  request: Text,
  decision: Decision? = none,
}

fn shown(day: Day?) -> Text {
  if day is some(known) { "2027-01-0{known}" } else { "unclear" }
}

fn Letter.sentence(self) -> Text {
  timing = match @timing {
    :not_given => ""
    :on(day) => " from {day} January"
    :unclear => " at month end"
  }

  "{@wish.words} to MOT-1001{timing}."
}

fn Letter.effective(self) -> Day? {
  match @timing {
    :not_given => @day
    :on(day) => day
    :unclear => none
  }
}

fn Line.cells(self) -> List<Text> {
  decision = if @decision is some(known) { "{known.name}" } else { "" }
  dates = [shown(@effective), shown(@first), shown(@last)]
  ["MOT-1001", "{@wish.label}"] + dates + ["ann@x", @request, decision]
}

fn sheet(lines: [Line]) -> List<List<Text>> {
  heading = "Policy,Change,Effective,First,Last,Sender,Request,Decision"
  [heading.split(',').map(name => "{name}")] + lines.map(line => line.cells())
}

// Returns the new file, and the report's lines that the register has a say in.
fn run(file: Str, letters: [Letter]) -> (Text, List<Text>) {
  quotes = letters.map(letter => "> {letter.sentence()}").join("\n>\n")
  bodies = letters.map(letter => (Int(letter.day), letter.sentence()))
    + if letters.is_empty() { [] } else { [(9, quotes)] }
  var mailbox = List<Message>()
  for at, (day, body) in bodies {
    bytes = concat(["From: ann@x\nDate: {day} Jan 2027 09:00 +0000\n\n{body}"])
    source = mail.decode(mbox.Message { bytes }, at + 1)
    mailbox.push(messages.read(source, Book.parse("MOT-1001"), is_month_first: false))
  }

  result = review.of(mailbox)
  saved =
    register.updated(file, register.entries_of(result.listed(), mailbox), is_month_first: false)
  lines = report.text(result, mailbox, Register.parse(saved, is_month_first: false))
    .lines()
    .filter(
      line => line.words().first() is not (none | some("Request" | "First" | "Resent" | "Quoted"))
    )
  (saved, lines.map(line => line.words().list().join(" ")))
}

// Works out those lines by README.md's rules, from the register as it was before the run.
fn expected_run(edit lines: List<Line>, letters: [Letter]) -> List<Text> {
  numbered = List.filled_by(letters.size, at => (at + 1, letters[at]))
  in_order = numbered.sorted_by(((_, letter)) => letter.day)
  wishes = Set.of(in_order.map(((_, letter)) => letter.wish)).keys()
  unmatched = lines.map(line => line.wish).filter(wish => not wishes.has(wish))
  var open = List<List<Text>>(), settled = List<List<Text>>()
  for at, wish in wishes {
    earliest = in_order.filter(((_, letter)) => letter.wish == wish)[0]
    asks = [earliest] + numbered.filter(each => each.1.wish == wish and each != earliest)
    latest = asks.map(((_, letter)) => letter.day).max() else panic("there's one")
    var (entry, is_settled) =
      expected_entry(asks, lines.filter(line => line.wish == wish).first().map(line => line))
    if wish != :van
        and (unmatched + wishes[..at]).first_where(each => each != :van) is some(other) {
      entry.push("Check May be the same as \"{other.label}\".")
    }

    if is_settled { settled.push(entry) } else { open.push(entry) }
    if edit lines.first_where(line => line.wish == wish) is some(line) {
      if line.decision is none and latest > line.last { line.last = latest }
    } else {
      first = earliest.1
      lines.push(Line {
        wish,
        effective: first.effective(),
        first: first.day,
        last: latest,
        request: first.sentence(),
      })
    }
  }

  count = if letters.is_empty() { 0 } else { letters.size + 1 }
  var out: List<Text> = [
    "Read {count} messages: {open.size.with_noun("endorsement", "endorsements")}, {settled.size} settled, 0 to look at.",
  ]
  if not open.is_empty() { out += ["ENDORSEMENTS"] + open.flat_map(entry => entry) }
  if not settled.is_empty() { out += ["SETTLED"] + settled.flat_map(entry => entry) }
  out
}

// The earliest request comes first. Returns the entry's lines, and whether it's settled.
fn expected_entry(asks: [(Int, Letter)], row: Line?) -> (List<Text>, Bool) {
  first = asks[0].1
  is_chaser = row is some(line) and first.day > line.first
  date = if row is some(line) and first.day >= line.first {
    line.effective
  } else {
    first.effective()
  }

  source = match first.timing {
    _ if date != first.effective() => ", from the register"
    :not_given => ", the date of the first message"
    :on(_) => ", as asked"
    :unclear => ": read the date in the message"
  }

  var out: List<Text> = ["MOT-1001 {first.wish.label}", "Effective {shown(date)}{source}"]
  for (number, letter) in asks[if is_chaser { 0 } else { 1 }..] {
    if letter.timing is :unclear { out.push("Check #{number} asks for a date that's unclear.") }
    if letter.timing is :on(day) and day != date {
      out.push("Check #{number} asks for {shown(day)} instead.")
    }
  }

  line = row else return (out, false)
  if date != line.effective { out.push("Check The register has {shown(line.effective)}.") }
  if is_chaser {
    out.push("Check First asked on {shown(line.first)}: \"{line.request}\"")
  }

  decision = line.decision else return (out, false)
  outside = asks.filter(((_, letter)) => letter.day < line.first or letter.day > line.last)
  for (number, _) in outside {
    out.push("Check #{number} isn't covered by the decision \"{decision.name}\".")
  }

  if outside.is_empty() { out.insert(2, "Decision {decision.name}") }
  (out, outside.is_empty())
}

fn expect_model(steps: [Step]) {
  var lines = List<Line>(), file = ""
  for step in steps {
    match step {
      :run(letters) => {
        (saved, printed) = run(file, letters)
        expect printed == expected_run(edit lines, letters)
        expect csv.rows(saved, ',') == sheet(lines)
        expect run(saved, letters) == (saved, printed)
        file = saved
        continue
      }
      :decide(wish, decision) => for edit line in lines {
        if line.wish == wish { line.decision = decision }
      }
      :correct(wish, day) => for edit line in lines {
        if line.wish == wish { line.effective = day }
      }
      :set_days(wish, first, last) => for edit line in lines {
        if line.wish == wish { (line.first, line.last) = (first, last) }
      }
      :reverse_rows => lines.reverse()
    }

    file = sheet(lines).map(cells => cells.join(",")).join("\n")
  }
}

test "the report and the register match a plain model, and a second run changes neither" (
  steps: List<Step>,
) {
  expect_model(steps)
}

const days: List<Day> = [1, 2, 3, 4, 5]

test "the report and the register match a plain model for two requests on any days around a row's" {
  decision: Decision? = each(none, :done)
  timing = each(Timing.not_given, :on(2), :on(5), :unclear)
  for first in days {
    for second in days {
      expect_model([
        :run([Letter { day: 2, wish: :driver }, Letter { day: 4, wish: :driver }]),
        :decide(:driver, decision),
        :run([Letter { day: first, wish: :driver, timing }, Letter { day: second, wish: :driver }]),
        :run([Letter { day: first, wish: :jo }]),
      ])
    }
  }
}
