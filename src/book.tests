fn named(book: Str, text: Str) -> List<Policy> { Book.parse(book).named_in(text) }

test "a number is found however it's spaced, in any case" {
  spelling = each("MOT-1001", "mot 1001", "Mot1001", "MOT/1001", "(MOT-1001's)", "MOT\n1001.")
  expect named("HOM-2002\nMOT-1001", "About {spelling}") == ["MOT-1001"]
}

test "a number isn't found inside a longer one" {
  expect named("MOT-1001", each("MOT-10012", "XMOT-1001", "MOT-1001-B", "MOT-100")) == []
  expect named("MOT 1001\nMOT 1001 B", "mot 1001 b") == ["MOT 1001 B"]
}

test "a spelling that could mean two policies names neither" {
  expect named("AB-123\nAB1-23", "AB123") == []
  expect named("AB-123\nAB1-23", "AB1-23") == ["AB1-23"]
  expect named("AB-123\nAB123", "AB123") == ["AB123"]
}

test "each number is found at its words" {
  expect Book.parse("A-1\nB-2").find(words.split("On A 1 B-2 and a-1")) == [
    Found { start: 1, end: 3, policy: "A-1" },
    Found { start: 3, end: 4, policy: "B-2" },
    Found { start: 5, end: 6, policy: "A-1" },
  ]
}

test "a book can be a spreadsheet's export, and can list a policy twice" {
  book = "\u{feff}Policy,Client\r\n\"A-1\",Acme\r\n,\r\n# lapsed\r\nB-2\tBolt\r\na-1\r\n"
  expect named(book, "policy a1 and b2 for Acme") == ["A-1", "B-2"]
}

test "a book with no numbers, or a line without one, is refused" {
  expect Book.parse("Policy\n\n") fails :empty
  expect Book.parse("A-1\nAcme,B-2") fails :not_a_policy(2)
}

test "a mistyped number resembles the book's" {
  book = Book.parse("MOT-1001\n123456")
  expect book.resembles("mot-9999") and book.resembles("mot1010")
  expect not book.resembles("ab12") and not book.resembles("250000")
}

// Any of these would pass for a policy, or be refused, if it began a row.
const cell_pieces = [
  "12 High St", "Leeds", "B-7", "\n", "\r\n", "\n\n", "\"", ",", ";", "\t", "#", " ",
]

data Entry { is_number_quoted: Bool, is_commented_out: Bool, cells: List<List<u8>> }

fn written(picks: [u8]) -> Text {
  cell = picks.map(pick => cell_pieces[Int(pick) % cell_pieces.size]).join("")
  needs_quotes = cell.trim_start().starts_with("\"") or cell.bytes.any(byte => ",;\t\n".has(byte))
  if needs_quotes { "\"{cell.replace("\"", "\"\"")}\"" } else { cell }
}

test "the policies are just the first cells of the rows, whatever the other cells hold" (
  entries: List<Entry>,
) {
  (separator, line_end) = (each(",", ", ", ";", "\t"), each("\n", "\r\n"))
  var text = "\u{feff}\"Policy\nnumber\"{line_end}A-0", expected: List<Policy> = ["A-0"]
  for at, entry in entries {
    number = "A-{at + 1}"
    first = if entry.is_number_quoted { "\"{number}\"" } else { number }
    text.add(line_end + (if entry.is_commented_out { "#{number}" } else { first }))
    for picks in entry.cells { text.add(separator + written(picks)) }
    if not entry.is_commented_out { expected.push(number) }
  }

  expect Set.of(Book.parse(text).policies).keys() == expected
}

test "a quote that doesn't begin a cell, or is left open in a comment, takes in no more lines" {
  line = each("C-3,5\" pipes", "C-3,\"Al\" and \"Di", "# from \"Acme", "# see,\"Ann")
  expect named("{line}\nA-1,{each("Acme", "\"Acme\"")}\nB-2", "a-1 b-2") == ["A-1", "B-2"]
}

test "a line is named by its place in the file, however many lines the rows above it have" {
  expect Book.parse("A-1,\"1\n2\"\n\nAcme,B-2") fails :not_a_policy(4)
}

test "a quote that's never closed is refused, by the line where its cell began" {
  open = each("\"", "\"3 Elm Road\nLeeds", "\"The \"\"Yard\"\"\n", " \"x")
  expect Book.parse("A-1\n{open}") fails rows.UnclosedQuote { line_number: 2 }
  expect Book.parse("A-1\nB-2,\"1\n2\",{open}") fails rows.UnclosedQuote { line_number: 3 }
}

test "any text is split into rows or refused" (text: Text) {
  _ = rows.split(text) catch _ { [] }
}
