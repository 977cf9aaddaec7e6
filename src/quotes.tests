fn own_lines(body: Str) -> List<Text> {
  split(lines_of(body)).own.filter(line => line != "").map(line => "{line}")
}

test "quoted lines go, and answers between them stay" {
  expect own_lines("> Add a van\nYes\n  >> Which?\nThe red one") == ["Yes", "The red one"]
}

test "all below a forward marker goes, and the marker stays" {
  marker = each(
    "---------- Forwarded message ---------",
    "-------- Forwarded Message --------",
    "-----Original Message-----",
    "----- Forwarded by Sam Roe on 04/01/2027 -----",
    "----- Forwarded message from Ann <ann@example.com> -----",
    "Begin forwarded message:",
    "On 4 Jan 2027, at 09:00, Ann wrote:",
  )
  expect own_lines("See below\n{marker}\n\nAdd a van") == ["See below", marker]
}

test "Outlook's copy of a header is a forward marker" {
  expect own_lines("FYI\nFrom: Ann\nSent: Monday\nTo: Sam\nSubject: Van\n\nAdd a van")
    == ["FYI", "From: Ann"]
  expect own_lines("*From:* Ann\n*Date:* Monday\n*Subject:* Van\nAdd a van") == ["*From:* Ann"]
}

test "a client's own From line isn't taken for the header below it" {
  expect own_lines("From: 1 March\nAdd a van\nFrom: Ann\nSent: Monday\nSubject: Van")
    == ["From: 1 March", "Add a van", "From: Ann"]
}

test "lines that only look like markers remove nothing" {
  line = each(
    "I forwarded message 3 to you",
    "Original message",
    "From: 1 March\nTo: 5 March",
    "The limit should be > 2m",
    "On Monday our landlord wrote:",
    "--",
    "--\nForwarded by our mail gateway",
    "__________",
  )
  expect own_lines("{line}\nAdd a van").join("\n") == "{line}\nAdd a van"
}

test "the sender can write below a quote, even one that has a marker in it" {
  expect own_lines("> -----Original Message-----\n> Add a van\nAnd a car") == ["And a car"]
  expect own_lines("> From: Ann\n> Sent: Monday\n> Subject: Van\nAnd a car") == ["And a car"]
  expect own_lines("On 4 Jan, Ann\nwrote:\n\n> Add a van\nAnd a car")
    == ["On 4 Jan, Ann", "wrote:", "And a car"]
}

test "unquoting keeps each depth apart" {
  expect unquote("> a\n> b > c\n> > d\n>> e\nf".lines())
    == ["", "a", "b > c", "", "d", "e", "", "f"]
  expect unquote(["\u{a0}>\u{a0}> a", ">> b"]) == ["", "a", "b"]
}

test "a marker in a quote is set apart from the text on its line" {
  expect unquote(["> ---- Ann wrote ----Add a van"]) == ["", "", "Add a van"]
}

const pieces = [
  "--",
  "-",
  " ",
  "\u{a0}",
  "é",
  "\n",
  ">",
  "Ann",
  "On 4 Jan",
  "a@x",
  " wrote",
  ":",
  "From:",
  "Sent:",
  "Subject:",
  "Original Message",
  "Begin forwarded message",
]

test "breaking lines at markers loses nothing" (picks: List<u8>) {
  body = picks.map(pick => pieces[Int(pick) % pieces.size]).join("")
  expect lines_of(body).join("") == body.replace("\n", "")
}

test "a wrapped attribution begins with a date, and isn't a sentence" {
  (first, size) = each(
    ("On 4 Jan, Ann", 2),
    ("On Wednesday, September 30, 2027 at 9:00 AM Ann J.", 2),
    ("On 4 Jan 2027, Insure Direct <please-reply@x>", 2),
    ("On 1 March.", 0),
    ("On 1 March we collect it", 0),
    ("On the van, AB12 CDE", 0),
  )
  expect attribution_size([first, "Lee wrote:"]) == size
}
