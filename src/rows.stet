// Splits the book into rows, and keeps just the first cell of each. lib/csv won't do, since a book
// may mix its separators.

// `line_number` is that of the row's first line.
pub data Row { line_number: Int, first_cell: Text }

pub data UnclosedQuote { line_number: Int }

UnclosedQuote is Shown {
  fn text(self) -> LogLine {
    "line {@line_number} of the book has a quote that's never closed"
  }
}

const separators = ascii_set(",;\t")
const cell_ends = ascii_set(",;\t\n")
const padding = ascii_set(" \t\r\n\"")

// Blank rows and comments are left out.
pub fn split(text: Str) -> List<Row> {
  var rows = List<Row>(), rest = text.trim_prefix("\u{feff}"), line_number = 1
  while rest != "" {
    is_comment = rest.starts_with("#")
    var end = -1, first_end: Int? = none
    while end < 0 or (rest.get(end) is some(byte) and separators.has(byte)) {
      end = cell_end(rest, end + 1, is_comment)
        else fail UnclosedQuote { line_number: line_number + rest[..end + 1].count("\n") }
      first_end = first_end else end
    }

    row = rest[..end]
    if not is_comment and not row.bytes.all(byte => padding.has(byte) or separators.has(byte)) {
      first_cell = row[..first_end else end].trim_chars(padding).replace("\"\"", "\"")
      rows.push(Row { line_number, first_cell })
    }

    line_number += row.count("\n") + 1
    rest = rest[min(end + 1, rest.size)..]
  }

  rows
}

// Returns none if the cell begins with a quote that's never closed.
fn cell_end(text: Str, start: Int, is_comment: Bool) -> Int? {
  opening = text.bytes.skip(start, " ")
  if text.get(opening) != '"' { return plain_end(text, start) }
  closing = closing_quote(text, opening + 1)

  // A comment may be a row that's commented out, or may just have a stray quote.
  is_whole_cell = closing is some(at) and text[at + 1..plain_end(text, at + 1)].is_blank()
  if is_comment and not is_whole_cell { return plain_end(text, start) }
  plain_end(text, (try closing) + 1)
}

fn plain_end(text: Str, from: Int) -> Int {
  from + (text.bytes[from..].find_in(cell_ends) else text.size - from)
}

fn closing_quote(text: Str, from: Int) -> Int? {
  var at = from
  loop {
    at += try text.bytes[at..].find('"')
    if text.get(at + 1) != '"' { return at }
    at += 2
  }
}
