// Reads and updates the register, a CSV file that the handler also edits in a spreadsheet.
import csv
import printf
import time { Date }
import ./endorsements { Endorsement, Title }
import ./messages { Message }

const heading: List<Text> = [
  "Policy", "Change", "Effective", "First", "Last", "Sender", "Request", "Decision",
]

const last_column = 4

pub type Decision = done | withdrawn | duplicate

pub data Row {
  number: Size,      // As a spreadsheet shows it.
  effective: Date?,  // None if it's unclear.
  first: Date,
  last: Date,
  request: Text,
  decision: Decision? = none,
}

// The rows are in the file's order. `columns` counts the handler's own too, and is none if there's
// no heading yet.
pub data Register { rows: Map<Title, Row> = Map(), columns: Size? = none }

// Returns the rows that are for none of these entries.
pub fn Register.unmatched(self, entries: [Title]) -> List<Title> {
  matched = Set.of(entries)
  @rows.keys().filter(title => not matched.has(title))
}

// What the mail says of an entry.
pub data Entry { effective: Date?, first: Date, last: Date, sender: Text, request: Text }

// Returns the entries in the order that they're listed.
pub fn entries_of(listed: [Endorsement], mailbox: [Message]) -> Map<Title, Entry> {
  var entries = Map<Title, Entry>()
  for endorsement in listed {
    first = endorsement.first

    // If two were ever printed alike they'd share a row, since a second would spoil the register.
    edit entry = entries.get_or_insert(endorsement.title(), Entry {
      effective: endorsement.effective_date(),
      first: first.sent.date,
      last: first.sent.date,
      sender: mailbox[first.number - 1].heading.sender,
      request: first.request.wording,
    })

    for request in endorsement.requests() {
      entry.first = min(entry.first, request.sent.date)
      entry.last = max(entry.last, request.sent.date)
    }
  }

  entries
}

pub data Problem { line_number: Int, fault: Fault }

pub type Fault =
  | not_utf8
  | broken(csv.ErrorKind)
  | wrong_heading
  | too_few_cells
  | bad_date(column: Text)
  | unknown_decision
  | second_row(first_line: Int)

Problem is Shown {
  fn text(self) -> LogLine {
    line: LogLine = "line {@line_number} of the register"
    match @fault {
      :not_utf8 => "{line} isn't UTF-8, so save the file as CSV UTF-8"
      :broken(kind) => "{line} is broken CSV: {kind.message()}"
      :wrong_heading =>
        "{line} isn't the heading Policy,Change,Effective,First,Last,Sender,Request,Decision"
      :too_few_cells => "{line} has too few cells"
      :bad_date(column) => "{line} has a bad date under {column}"
      :unknown_decision => "{line} has a decision that isn't done, withdrawn or duplicate"
      :second_row(first_line) => "{line} is for the same change as line {first_line}"
    }
  }
}

pub fn Register.parse(contents: [u8], is_month_first: Bool) -> Register {
  var register = Register {}, line_of = Map<Title, Int>()
  for at, record in records_in(as_text(contents)) {
    if at == 0 {
      if record.cells.first_items(heading.size) != heading { fail record.problem(:wrong_heading) }
      register.columns = record.cells.size
      continue
    }

    (title, row) = record.read(is_month_first)
    if line_of.get(title) is some(line) { fail record.problem(:second_row(line)) }
    line_of[title] = record.line_number
    register.rows[title] = row
  }

  register
}

// Returns the file with a row for each entry. All that doesn't have to change keeps its bytes.
pub fn updated(contents: [u8], entries: Map<Title, Entry>, is_month_first: Bool) -> Text {
  register = Register.parse(contents, is_month_first)

  // Excel only takes a file for UTF-8 if it has the mark.
  text = if contents.is_empty() { "\u{feff}" } else { as_text(contents) }

  // As a number, the policy 007123 would lose its zeros.
  writer = csv.Writer.for_people(',', [:words])
  csv.with_changes(text, writer, register.changes_for(entries)) catch _ {
    panic("the text and its rows were just read")
  }
}

fn Register.changes_for(self, entries: Map<Title, Entry>) -> List<csv.Change> {
  // No row is removed or moved, and no cell changes but an undecided row's Last, to a later day.
  claim every change in result { change is :append(_) or @moves_last_forward(change, entries) }

  // Each entry with no row gets one.
  claim every title, _ in entries {
    @rows.has(title) or any change in result { adds_row(change, title) }
  }

  // If the register already has all that the mail says, nothing changes.
  claim if @columns is not none and every title, entry in entries {
    @rows.get(title) is some(row) and (row.decision is not none or entry.last <= row.last)
  } {
    result.is_empty()
  }

  var changes = List<csv.Change>()
  if @columns is none { changes.push(:append(heading)) }
  for title, entry in entries {
    match @rows.get(title) {
      none => changes.push(:append(cells_for(title, entry, @columns else heading.size)))
      some(row) => if row.decision is none and row.last < entry.last {
        changes.push(:set(row.number, last_column, "{entry.last}"))
      }
    }
  }

  changes
}

spec fn Register.moves_last_forward(self, change: csv.Change, entries: Map<Title, Entry>) -> Bool {
  change is :set(number, column, value)
    and heading.get(column) is some("Last")
    and any title, entry in entries {
      @rows.get(title) is some(row)
        and row.number == number
        and row.decision is none
        and row.last < entry.last
        and value == "{entry.last}"
    }
}

spec fn adds_row(change: csv.Change, title: Title) -> Bool {
  change is :append(cells)
    and cells is [policy, label, ..]
    and policy == title.policy
    and label == title.change
}

fn cells_for(title: Title, entry: Entry, columns: Size) -> List<Text> {
  var cells: List<Text> = [
    title.policy,
    title.change,
    date_text(entry.effective),
    "{entry.first}",
    "{entry.last}",
    printf.replace_control_chars(entry.sender),
    printf.replace_control_chars(entry.request),
  ]
  cells.grow_to(columns, "")
  cells
}

pub fn date_text(effective: Date?) -> Text {
  if effective is some(date) { "{date}" } else { "unclear" }
}

// A guess at another charset could change cells, or part a row from its entry.
fn as_text(contents: [u8]) -> Str {
  contents.utf8() else {
    at = contents.split('\n').list().find_where(line => line.utf8() is none)
      else panic("a line end is never inside a character")
    fail Problem { line_number: at + 1, fault: :not_utf8 }
  }
}

// A row as it's written. `line_number` is that of its first line.
data Record { line_number: Int, row_number: Size, cells: List<Text> }

// Blank rows are left out, whatever is in the handler's own columns.
fn records_in(text: Str) -> List<Record> {
  var reader = csv.reader(text, ','), records = List<Record>()
  while reader.next() catch e { fail Problem { line_number: e.line, fault: :broken(e.kind) } } {
    if reader.row.first_items(heading.size).all(cell => cell.is_blank()) { continue }
    records.push(Record {
      line_number: reader.line,
      row_number: reader.row_number,
      cells: reader.row,
    })
  }

  records
}

fn Record.problem(self, take fault: Fault) -> Problem {
  Problem { line_number: @line_number, fault }
}

fn Record.read(self, is_month_first: Bool) -> (Title, Row) {
  [policy, change, effective, first, last, _, request, ..] =
    @cells else fail @problem(:too_few_cells)
  is_unclear = effective.trim().lower_ascii() == "unclear"
  title = Title {
    policy: csv.unescape_formula(policy.trim()),
    change: csv.unescape_formula(change.trim()),
  }

  row = Row {
    number: @row_number,
    effective: if is_unclear { none } else { @date(effective, "Effective", is_month_first) },
    first: @date(first, "First", is_month_first),
    last: @date(last, "Last", is_month_first),
    request: csv.unescape_formula(request),
    decision: @decision(),
  }

  (title, row)
}

fn Record.date(self, cell: Str, column: Str, is_month_first: Bool) -> Date {
  Date.parse(cell.trim())
    else slashed_date(cell.trim(), is_month_first)
    else fail @problem(:bad_date(column))
}

fn slashed_date(text: Str, is_month_first: Bool) -> Date? {
  [first, second, year] = text.split('/').list() else return none
  (month, day) = if is_month_first { (first, second) } else { (second, first) }
  Date.parse("{year}-{month.pad_start(2, '0')}-{day.pad_start(2, '0')}")
}

// A spreadsheet may leave off a row's last cell if it's empty.
fn Record.decision(self) -> Decision? {
  word = (@cells.get(heading.size - 1) else "").trim().lower_ascii()
  if word == "" { return none }
  decision = Decision.from_name(word) else fail @problem(:unknown_decision)
  decision
}
