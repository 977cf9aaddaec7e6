import codec

fn decoded(source: Str, received_at: Moment? = none) -> Mail {
  decode(mbox.Message { bytes: copy source.bytes, sender: "envelope@example.com", received_at }, 1)
}

fn multipart(kind: Str, parts: [Str]) -> Text {
  bodies = parts.map(part => "--{kind}\n{part}\n").join("")
  "Content-Type: multipart/{kind}; boundary={kind}\n\n{bodies}--{kind}--\n"
}

test "headers and text are decoded" {
  mail = decoded("""
    From: Ann Lee <ann@example.com>
    Subject: =?utf-8?Q?Caf=C3=A9?=
    Content-Type: text/plain; charset=iso-8859-1
    Content-Transfer-Encoding: quoted-printable

    Raise it to =A32=
    m
    """)
  expect mail.heading.sender == "ann@example.com" and mail.heading.subject == "Café"
  expect mail.text == "Raise it to £2m\n"
  expect not mail.is_damaged and not mail.is_reply
}

test "a message's date is the day where it was sent" {
  sent = decoded("Date: Sun, 31 Jan 2027 23:30:00 -0500\n\n").heading.sent else panic("it's dated")
  expect "{sent.date} {sent.at}" == "2027-01-31 2027-02-01T04:30:00.000Z"
}

test "the mailbox's own date stands in for one that can't be read" {
  received_at = time.parse("2027-01-04T09:00:00Z")
  expect decoded("Date: soon\n\n", received_at).heading.sent?.at == received_at
  expect decoded("Date: soon\n\n").heading.sent is none
}

test "replies and forwards are recognized" {
  expect decoded(each("Subject: RE: Van", "Subject: [EXT] Fwd:Van", "In-Reply-To: <1@x>")).is_reply
  expect not decoded("Subject: Fire: new cover").is_reply
}

test "an attached message is kept apart from the sender's own text" {
  inner = "Subject: Van\n\nAdd a van"
  attachment = each(
    "Content-Type: message/rfc822\n\n{inner}",
    "Content-Type: message/rfc822\nContent-Transfer-Encoding: base64\n\n{codec.base64(inner)}",
    "Content-Type: application/octet-stream; name=Van.EML\n\n{inner}",
    "Content-Type: text/plain\nContent-Disposition: attachment; filename=van.eml\n\n{inner}",
    "Content-Type: text/plain; name=van.eml\n\n{inner}",
  )
  mail = decoded(multipart("mixed", ["\nSee attached", attachment]))
  expect mail.text == "See attached\n"
  expect mail.attached == "\nSubject: Van\n\nAdd a van\n"
}

test "a message that is nothing but a forward has no text of its own" {
  mail = decoded("Content-Type: message/rfc822\n\nSubject: Van\n\nAdd a van")
  expect mail.text == "" and mail.attached.contains("Add a van")
}

test "forwards inside forwards are read, up to a depth" {
  wrapper = "Content-Type: message/rfc822\n\n"
  expect decoded(wrapper.repeat(20) + "\nAdd a van").attached.contains("Add a van")
  expect decoded(wrapper.repeat(21) + "\nAdd a van").is_damaged
}

test "a message that's cut short or badly encoded is marked, and read as far as it goes" {
  mail = decoded("Content-Type: multipart/mixed; boundary=b\n\n--b\n\nAdd a van")
  expect mail.is_damaged and mail.text == "Add a van\n"
  expect decoded("Content-Transfer-Encoding: base64\n\nQWRk*!").is_damaged
}

test "HTML is read only where there's no plain version" {
  page = "Content-Type: text/html\n\nYes<blockquote>Add a van</blockquote>"
  expect decoded(page).text == "Yes\n> Add a van\n\n"
  expect decoded(multipart("alternative", ["Content-Type: text/plain\n\nPlain", page])).text
    == "Plain\n"
}

test "a subject that's copied from another message is known by any prefix, wherever that is" {
  prefix = each(
    "Re",
    "FW",
    "Fwd",
    "AW",
    "Re[2]",
    "Re(3)",
    "RE ",
    "Automatic reply",
    "Auto-Reply",
    "Autoreply",
    "Out of Office",
    "Undeliverable",
    "Returned mail",
    "Recall",
  )
  expect decoded(
    "Subject: {each("", "[EXT] ", "[EXT]", "[", "*SPAM*", "MOT-1001: ")}{prefix}:Van"
  ).is_reply
}

test "a receipt or an automatic reply is known without such a prefix" {
  header = each(
    "Subject: Read: Van",
    "Subject: Not read: Van",
    "Subject: Delivered: Van",
    "References: <1@x>",
    "Auto-Submitted: auto-replied",
    "Content-Type: multipart/report; boundary=b",
  )
  expect decoded(header).is_reply
}

test "a sender's own subject is no reply's" {
  subject = each(
    "Please read: add a van",
    "Please reply: add a van",
    "New office: add it",
    "Hire: van",
    "Pre: 2",
    "Re 1001: van",
  )
  expect not decoded("Subject: {subject}").is_reply
  expect not decoded("Auto-Submitted: auto-generated").is_reply
}
