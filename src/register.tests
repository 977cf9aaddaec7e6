const head = "Policy,Change,Effective,First,Last,Sender,Request,Decision"
const jo = "MOT-1001,add: jo,2027-02-01,2027-01-04,2027-01-08,ann@x,Add Jo"

fn day(month: Int, number: Int) -> Date { Date.of(2027, month, number) else panic("that's a day") }

const jo_title = Title { policy: "MOT-1001", change: "add: jo" }

const jo_row = Row {
  number: 2,
  effective: day(2, 1),
  first: day(1, 4),
  last: day(1, 8),
  request: "Add Jo",
}

fn rows_in(text: Str, is_month_first: Bool = false) -> Map<Title, Row> {
  Register.parse(text, is_month_first).rows
}

fn message_for(contents: [u8]) -> Text {
  _ = Register.parse(contents, is_month_first: false) catch e { return "{e}" }
  "accepted"
}

test "a row is read as a spreadsheet saves it" {
  (mark, end, blank) =
    (each("", "\u{feff}"), each("\n", "\r\n"), each("", ",,,,,,,,", " ", ",,,,,,,,9"))
  (more_heading, more) =
    each(("", ","), ("", ""), (",Notes", ",,\"a,\nb\""), (",Notes", ","), ("", ",,x"))
  text = [blank, head + more_heading, blank, jo + more, blank].join(end)
  expect rows_in(mark + text) == Map.of_pairs([(jo_title, Row { ..jo_row, number: 4 })])
}

test "a file with no rows is an empty register" {
  expect rows_in(each("", "\u{feff}", "\r\n,,\r\n", "{head}", "{head}\n")).is_empty()
}

test "dates follow --month-first, unless the year is first" {
  (dates, is_month_first) = each(
    ("2027-02-01,2027-01-04,2027-01-08", true),
    ("01/02/2027,4/1/2027, 08/01/2027 ", false),
    ("02/01/2027,1/4/2027,01/8/2027", true),
  )
  text = "{head}\nMOT-1001 , add: jo,{dates},ann@x,Add Jo,"
  expect rows_in(text, is_month_first).get(jo_title) == jo_row
}

test "a decision and \"unclear\" are read in any case" {
  (word, decision) =
    each(("done", Decision.done), ("Withdrawn", :withdrawn), ("DUPLICATE ", :duplicate))
  text = "{head}\n{jo.replace("2027-02-01", each("unclear", "Unclear"))},{word}"
  expect rows_in(text).get(jo_title) == Row { ..jo_row, effective: none, decision }
}

test "a fault is named with its line, which counts blank lines and those inside a cell" {
  al = jo.replace("jo", "al")
  (row, message) = each(
    ("{al},maybe", "has a decision that isn't done, withdrawn or duplicate"),
    ("{jo},done", "is for the same change as line 3"),
    (
      al.replace("2027-02-01", each("", "soon", "31/02/2027", "01/02/27", "02/13/2027", "46419")),
      "has a bad date under Effective",
    ),
    (al.replace("2027-01-04", "unclear"), "has a bad date under First"),
    (al.replace("2027-01-08", ""), "has a bad date under Last"),
    ("MOT-1001,add: al", "has too few cells"),
    ("{al},\"done", "is broken CSV: a quote isn't closed"),
  )
  expect message_for("{head}\n\n{jo},,\"a\nb\"\n{row}\n") == "line 5 of the register {message}"
}

test "a wrong heading is refused" {
  wrong = each(
    "{jo},",
    head.replace("First,Last", "Last,First"),
    head.replace(",", ";"),
    head.replace(",Decision", ""),
    "Notes,{head}",
  )
  expect message_for("\n{wrong}\n") == "line 2 of the register isn't the heading {head}"
}

test "a register that isn't UTF-8 is refused" {
  expect message_for(concat(["{head}\n{jo},,", [0xa3], "120\n"]))
    == "line 2 of the register isn't UTF-8, so save the file as CSV UTF-8"
}

test "a damaged file is read or refused, with no panic" (position: u8, byte: u8) {
  var contents = concat(["{head}\r\n{jo},\"done\",£5\r\n"])
  contents[Int(position) % contents.size] = byte
  message = message_for(contents)
  expect message == "accepted" or message.starts_with("line ")
}

const jo_entry = Entry {
  effective: day(2, 1),
  first: day(1, 4),
  last: day(1, 8),
  sender: "ann@x",
  request: "Add Jo",
}

fn with_entry(text: Str, entry: Entry, title: Title = jo_title) -> Text {
  updated(text, Map.of_pairs([(title, entry)]), is_month_first: false)
}

// The writer quotes each cell of a row that has an @.
const jo_written = "\"" + "{jo},".replace(",", "\",\"") + "\""

test "a new register has a heading, and a row for each entry" {
  expect updated("", Map(), is_month_first: false) == "\u{feff}{head}\r\n"
  expect with_entry("", jo_entry) == "\u{feff}{head}\r\n{jo_written}\r\n"
  expect with_entry(each("\u{feff}", "\n", ",,"), jo_entry).contains("{head}")
}

test "a new row goes at the end, as wide as the heading and with its line ending" {
  end = each("\n", "\r\n")
  kept = "{head},Notes{end}{jo.replace("jo", "al")},done,\"a\nb\""
  expect with_entry(kept + each("", end), jo_entry).trim_end() == "{kept}{end}{jo_written},\"\""
}

test "Last only moves forward, and only while there's no decision" {
  (decision, last) = (each("", ",", ", ", ",done", ",Withdrawn,x"), each(7, 8, 9))
  text = "\u{feff}\n{head}\n\n,,\n{jo.replace("2027-01-08", "8/1/2027")}{decision}\n"
  entry = Entry { effective: none, first: day(1, 1), last: day(1, last), sender: "", request: "" }
  does_move = last == 9 and decision.size <= 2
  expect with_entry(text, entry)
    == if does_move { text.replace("8/1/2027", "2027-01-09") } else { text }
}

test "a sender's text can't run as a formula, and is read back as it was" {
  text = each("=1+1", "+cmd|x", "-2+3 add Jo", "@SUM(A1)", "=HYPERLINK(\"a\",\"b\")")
  saved = with_entry("", Entry { ..jo_entry, sender: text, request: text })
  expect csv.rows(saved, ',')[1][5..7].all(cell => cell.starts_with("'"))
  expect rows_in(saved).get(jo_title)?.request == text
}

test "a policy of digits is kept from being read as a number" {
  title = Title { ..jo_title, policy: "007123" }
  saved = with_entry("", jo_entry, title)
  expect saved.contains("'007123") and rows_in(saved).has(title)
}

const awkward: List<Text> = [
  "'", "=", "-", "+", "@", ",", ";", "\"", " ", "\t", "\n", "\r", "0", "1", "é", "a",
]

test "whatever an entry has, its row is found again" (
  picks: List<u8>,
  effective: Date?,
  first: Date,
  last: Date,
) {
  text = picks.map(pick => awkward[Int(pick) % awkward.size]).join("")
  title = Title { policy: text.trim(), change: "add: {text}".trim() }
  entry = Entry { effective, first, last, sender: text, request: text }
  saved = with_entry("", entry, title)
  request = printf.replace_control_chars(text)
  expect rows_in(saved)
    == Map.of_pairs([(title, Row { number: 2, effective, first, last, request })])
  expect with_entry(saved, entry, title) == saved
}

test "the right Last moves, below a quoted heading and a note of several lines" {
  above = "\u{feff}\"{head.replace(",", "\",\"")}\"\r\n{jo.replace("jo", "al")},,\"a\r\n\r\nb\"\r\n"
  later = Entry { ..jo_entry, last: day(1, 9) }
  expect with_entry(above + jo, later) == above + jo.replace("2027-01-08", "2027-01-09")
}
