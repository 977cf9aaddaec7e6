// Forwards, quotes and subjects, which may or may not be the sender's own words.
import server/scenarios
import ./main_helpers { add_van, entries, outcome, report_lines, shown, with_tool }

test "a forward is only reported, wherever its marker's line ends" with scenarios {
  with_tool(() => {
    marker = each(
      "----- Forwarded Message ----- From: Ann <ann@acme.example>To: Sam",
      "---- On Mon, 04 Jan 2027 09:00 Ann <ann@acme.example> wrote ---",
      "---- Ann Lee wrote ----",
      "Begin forwarded message:\u{a0}",
    )
    expect report_lines(["FYI\n\n{marker}\n\n{add_van}"])
      == ["Quotes a request on MOT-1001 that no earlier message makes: \"{add_van}\""]
  })
}

test "a forward is only reported, even if its marker is wrapped, bare or long" with scenarios {
  with_tool(() => {
    marker = each(
      ". From: Ann\nSent: 4 January 2027\nTo: Sam\nSubject: Van",
      "\n\nAnn Lee <ann@acme.example> wrote:",
      "\n\nFrom: Ann\nSent: Monday\nTo: {"Sam <sam@x>;\n".repeat(14)}Subject: Van",
      "\n\nDate: 4 January 2027\nSubject: Van\nFrom: ann@x\nTo: sam@x",
    )
    expect report_lines(["FYI{marker}\n\n{add_van}"])
      == ["Quotes a request on MOT-1001 that no earlier message makes: \"{add_van}\""]
  })
}

test "a request on a marker's own line is quoted" with scenarios {
  with_tool(() => {
    expect report_lines([
      add_van,
      "FYI\n\n-------- Original message --------From: Ann Subject: Van {add_van}",
      "Any news?\n\nOn 4 Jan 2027 09:00, Ann <ann@acme.example> wrote:{add_van}",
    ])
      == [
        "MOT-1001 add vehicle: AB12CDE",
        "Effective 2027-01-04, the date of the first message",
        "Request \"{add_van}\"",
        "First #1 2027-01-04 ann@x Van",
        "Quoted #2 2027-01-04 ann@x Van",
        "Quoted #3 2027-01-04 ann@x Van",
      ]
  })
}

test "a request below a header with no Subject, or after a hidden quote mark, is quoted"
    with scenarios {
  with_tool(() => {
    lead = "Quotes a request on MOT-1001 that no earlier message makes:"
    expect entries([
      "FYI\n\nFrom: Jo\nSent: 4 January 2027 08:00\nTo: Ann\n\nPlease add AB13 CDE to MOT-1001.",
      "Noted\n\n\u{200b}> Please add AB14 CDE to MOT-1001.",
    ])
      == [
        "TO LOOK AT",
        "{lead} \"Please add AB13 CDE to MOT-1001.\"",
        "{lead} \"Please add AB14 CDE to MOT-1001.\"",
      ]
  })
}

test "a sentence that mentions a forwarded message is no marker" with scenarios {
  with_tool(() => {
    expect report_lines(["Thanks for the forwarded message from Al.\n\n{add_van}"]) == [
      "MOT-1001 add vehicle: AB12CDE",
      "Effective 2027-01-04, the date of the first message",
      "Request \"{add_van}\"",
      "First #1 2027-01-04 ann@x Van",
    ]
  })
}

const unmarked_forward =
  "Is a forward, but no forwarded text was found, so its requests may be someone else's."

test "a forward whose marker isn't known is listed with a warning" with scenarios {
  with_tool(() => {
    van = "MOT-1001 add vehicle: AB12CDE"
    german = "Zur Info\n\nAnfang der weitergeleiteten Nachricht:\n\n{add_van}"
    marked = "{add_van}\n\nBegin forwarded message:\n\nThank you for choosing us."
    expect outcome([german], "Fwd: Van") == [van, unmarked_forward]
    expect outcome([add_van], "fw: Van") == [van, unmarked_forward]
    expect outcome([marked], "FW: Van") == [van]
    expect outcome([add_van], "Re: Van") == [van]
  })
}

test "a request to change back isn't a reminder of the quote below it" with scenarios {
  with_tool(() => {
    first = "Please change the address on HOM-2002 from Elm House to Oak House."
    expect outcome([first, "Please change the address to Elm House.\n> {first}"])
      == ["HOM-2002 change address: elm house oak house", "HOM-2002 change address: elm house"]
  })
}

test "the subject of an automatic reply or a forward makes no endorsement" with scenarios {
  with_tool(() => {
    prefix = each("Automatic reply:", "Undeliverable:", "Recall:", "[Fwd:", "[EXT]RE:")
    expect outcome(["I'm out of the office."], "{prefix} {add_van}")
      == ["No request was found in it."]
  })
}

test "a subject's request is shown if the body asks for something else" with scenarios {
  with_tool(() => {
    subject = "MOT-1001: please add AB12 CDE"
    expect outcome(["Also, please add Jo Roe as a driver."], subject)
      == ["MOT-1001 add driver: jo roe", shown(subject)]
  })
}
