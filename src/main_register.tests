// A run with --register: making the file, its dates and its decisions.
import csv
import server/scenarios { CommandResult, read_file, run_command, write_file }
import ./main_helpers {
  add_lee, add_van, day_sent, fields, head, lee_row, letter, remove_late, report_on, thanks_sam,
  van_in_february, with_register, with_tool, without,
}

const january = letter("4 Jan 2027", van_in_february)
  + letter("5 Jan 2027", add_lee)
  + letter("6 Jan 2027", remove_late)
  + letter("8 Jan 2027", add_lee)

fn saved_rows() -> List<Text> {
  csv.rows(read_file("register.csv") else "", ',')[1..].map(cells => cells.join(","))
}

test "a register is made, with a row for each entry in the report's order" with scenarios {
  with_tool(() => {
    _ = report_on(january + letter("20 Jan 2027", "Any news?\n> {add_lee}"), with_register)
    expect saved_rows() == [
      "MOT-1001,add vehicle: AB12CDE,2027-02-01,2027-01-04,2027-01-04,ann@x,{van_in_february},",
      "MOT-1001,add driver: lee wu,2027-01-05,2027-01-05,2027-01-08,ann@x,{add_lee},",
      "MOT-1001,remove vehicle: XY70ZZZ,unclear,2027-01-06,2027-01-06,ann@x,{remove_late},",
    ]
  })
}

test "First and Last are the earliest and latest days, whichever message came first"
    with scenarios {
  with_tool(() => {
    mailbox = letter("5 Jan 2027", add_lee, time: "01:00 +1000")
      + letter("4 Jan 2027", add_lee, time: "20:00 +0000")
    _ = report_on(mailbox, with_register)
    expect saved_rows()
      == ["MOT-1001,add driver: lee wu,2027-01-05,2027-01-04,2027-01-05,ann@x,{add_lee},"]
  })
}

test "a faulty register gives no report and exit code 2, and is left alone" with scenarios {
  with_tool(() => {
    text = "{head}\n"
      + "MOT-1001,add vehicle: AB12CDE,2027-02-01,2027-01-04,2027-01-04,ann@x,{van_in_february},done\n"
      + "MOT-1001,add driver: lee wu,2027-01-05,2027-01-05,2027-01-05,ann@x,{add_lee},maybe\n"
    write_file("register.csv", text)
    message = "line 3 of the register has a decision that isn't done, withdrawn or duplicate"
    expect run_command("book mbox {with_register}")
      == CommandResult { exit_code: 2, stderr: "endorsements: {message}\n" }
    expect read_file("register.csv") == text
  })
}

test "a register that can't be written gives no report and exit code 3" with scenarios {
  with_tool(() => {
    message = "the register can't be written: \"nowhere/register.csv\": no such file or folder"
    expect run_command("book mbox --register nowhere/register.csv")
      == CommandResult { exit_code: 3, stderr: "endorsements: {message}\n" }
  })
}

test "a run that's cut short leaves the old register or the new one" with scenarios {
  with_tool(() => {
    write_file("mbox", january)
    if each(false, true) { write_file("register.csv", "{head}\n{lee_row}\n") }
    scenarios.check_all_or_nothing("book mbox {with_register}")
  })
}

test "two runs at once lose none of each other's rows" with scenarios {
  with_tool(() => {
    write_file("january", january)
    if each(false, true) { write_file("register.csv", "{head}\n{lee_row}\n") }
    scenarios.check_concurrent("book mbox {with_register}", "book january {with_register}")
  })
}

test "next month's chasers keep the dates that were first asked for" with scenarios {
  with_tool(() => {
    expect report_on(january, with_register).lines()[1..] == report_on(january).lines()[1..]

    (van, removal) =
      ("Please add AB12 CDE to MOT-1001 from 8 February.", "Please remove XY70 ZZZ from MOT-1001.")
    february =
      letter("2 Feb 2027", add_lee) + letter("3 Feb 2027", van) + letter("4 Feb 2027", removal)
    expect report_on(february, with_register) == """
      Read 3 messages: 3 endorsements, 0 settled, 0 to look at.

      ENDORSEMENTS

      MOT-1001  add driver: lee wu
        Effective  2027-01-05, from the register
        Request    "{add_lee}"
        First      #1  2027-02-02  ann@x  Change
        Check      First asked on 2027-01-05: "{add_lee}"

      MOT-1001  add vehicle: AB12CDE
        Effective  2027-02-01, from the register
        Request    "{van}"
        First      #2  2027-02-03  ann@x  Change
        Check      #2 asks for 2027-02-08 instead.
        Check      First asked on 2027-01-04: "{van_in_february}"

      MOT-1001  remove vehicle: XY70ZZZ
        Effective  unclear, from the register
        Request    "{removal}"
        First      #3  2027-02-04  ann@x  Change
        Check      First asked on 2027-01-06: "{remove_late}"

      """
    expect saved_rows().map(row => "{row.split(',').list()[4]}")
      == ["2027-02-03", "2027-02-02", "2027-02-04"]
  })
}

// What's said of the van's date, if its row has these Effective, First and Last cells.
fn date_lines(cells: Str, mailbox: Str, options: Str = "") -> List<Text> {
  write_file("register.csv", "{head}\nMOT-1001,add vehicle: AB12CDE,{cells},ann@x,Add it,\n")
  fields(report_on(mailbox, "{with_register} {options}"), [:effective, :check])
}

const van_twice = letter("4 Jan 2027", van_in_february)
  + letter("6 Jan 2027", van_in_february.replace("1 Feb", "8 Feb"))

test "a corrected date is the one that resends are checked against" with scenarios {
  with_tool(() => {
    expected: List<Text> = ["2027-02-08, from the register"]
    expect date_lines("08/02/2027,04/01/2027,04/01/2027", van_twice) == expected
    expect date_lines("02/08/2027,01/04/2027,01/04/2027", van_twice, "--month-first") == expected
  })
}

test "a request from before the row's First decides the date" with scenarios {
  with_tool(() => {
    as_today: List<Text> = ["2027-02-01, as asked", "#2 asks for 2027-02-08 instead."]
    date = each("2027-02-08", "unclear")
    expect date_lines("{date},2027-01-06,2027-01-06", van_twice)
      == as_today + ["The register has {date}."]
    expect date_lines("2027-02-01,2027-01-05,2027-01-06", van_twice) == as_today
  })
}

test "a chaser's first message is checked ahead of its resends" with scenarios {
  with_tool(() => {
    expect date_lines("2027-01-03,2027-01-03,2027-01-03", van_twice) == [
      "2027-01-03, from the register",
      "#1 asks for 2027-02-01 instead.",
      "#2 asks for 2027-02-08 instead.",
      "First asked on 2027-01-03: \"Add it\"",
    ]
  })
}

test "an entry that a decision covers is settled, whatever quotes it later" with scenarios {
  with_tool(() => {
    write_file(
      "register.csv",
      "\u{feff}{head},Notes\r\n"
        + "MOT-1001,add driver: lee wu,05/01/2027,05/01/2027,08/01/2027,ann@x,{add_lee},Withdrawn,\"Rang on the 9th,\nnot needed\"\r\n"
        + "MOT-1001,add vehicle: AB12CDE,01/02/2027,04/01/2027,04/01/2027,ann@x,{van_in_february},DONE,£120\r\n"
        + ",,,,,,,,\r\n"
        + "MOT-1001,remove vehicle: XY70ZZZ,31/01/2027,06/01/2027,06/01/2027,ann@x,{remove_late},,\r\n"
        + "MOT-1002,add vehicle: LM21NOP,10/12/2026,10/12/2026,10/12/2026,ann@x,Please add LM21 NOP to MOT-1002.,,\r\n",
    )
    before = read_file("register.csv")
    mailbox = january
      + letter("20 Jan 2027", "Any news?\n\n> {van_in_february}")
      + letter("21 Jan 2027", "Happy new year to you all.")
    expect report_on(mailbox, with_register) == """
      Read 6 messages: 1 endorsement, 2 settled, 1 to look at.

      ENDORSEMENTS

      MOT-1001  remove vehicle: XY70ZZZ
        Effective  2027-01-31, from the register
        Request    "{remove_late}"
        First      #3  2027-01-06  ann@x  Change

      TO LOOK AT

      #6  2027-01-21  ann@x  Change
        Names no policy on the book.

      SETTLED

      MOT-1001  add vehicle: AB12CDE
        Effective  2027-02-01, as asked
        Decision   done
        Request    "{van_in_february}"
        First      #1  2027-01-04  ann@x  Change
        Quoted     #5  2027-01-20  ann@x  Change

      MOT-1001  add driver: lee wu
        Effective  2027-01-05, the date of the first message
        Decision   withdrawn
        Request    "{add_lee}"
        First      #2  2027-01-05  ann@x  Change
        Resent     #4  2027-01-08  ann@x  Change

      """
    expect read_file("register.csv") == before
  })
}

// The report with a register of these rows, less what it says of each entry's messages.
fn with_rows(rows: [Text], mailbox: Str) -> List<Text> {
  write_file("register.csv", "{head}\n{rows.join("\n")}\n")
  without(report_on(mailbox, with_register), [:request, :first, :resent])
}

test "a request on either side of a decision's days keeps its entry open" with scenarios {
  with_tool(() => {
    rows: List<Text> = [
      "MOT-1001,add vehicle: AB12CDE,2027-01-08,2027-01-08,2027-01-08,ann@x,{add_van},done",
      "MOT-1001,add driver: lee wu,2027-01-05,2027-01-05,2027-01-08,ann@x,{add_lee},withdrawn",
    ]
    mailbox = letter("4 Jan 2027", add_van)
      + letter("5 Jan 2027", add_lee)
      + letter("8 Jan 2027", add_van)
      + letter("8 Jan 2027", add_lee)
      + letter("9 Jan 2027", add_lee)
    expect with_rows(rows, mailbox) == [
      "Read 5 messages: 2 endorsements, 0 settled, 0 to look at.",
      "ENDORSEMENTS",
      "MOT-1001 add vehicle: AB12CDE",
      "Effective 2027-01-04, the date of the first message",
      "Check The register has 2027-01-08.",
      "Check #1 isn't covered by the decision \"done\".",
      "MOT-1001 add driver: lee wu",
      "Effective 2027-01-05, the date of the first message",
      "Check #5 isn't covered by the decision \"withdrawn\".",
    ]
  })
}

test "a settled entry keeps its Check lines" with scenarios {
  with_tool(() => {
    row =
      "MOT-1001,add vehicle: AB12CDE,2027-02-08,2027-01-04,2027-01-07,ann@x,{van_in_february},done"
    expect with_rows([row], van_twice + letter("7 Jan 2027", van_in_february)) == [
      "Read 3 messages: 0 endorsements, 1 settled, 0 to look at.",
      "SETTLED",
      "MOT-1001 add vehicle: AB12CDE",
      "Effective 2027-02-08, from the register",
      "Decision done",
      "Check #3 asks for 2027-02-01 instead.",
    ]
  })
}

test "an entry may be the same as an unmatched row, or an earlier entry" with scenarios {
  with_tool(() => {
    rows: List<Text> = [
      "HOM-2002,change address: 12 high street leeds LS14AB,2026-12-10,2026-12-10,2026-12-10,ann@x,Moved,done",
      "MOT-1001,add: john smith,2027-01-06,2027-01-06,2027-01-06,ann@x,Add John Smith,duplicate",
    ]
    mailbox = letter("4 Jan 2027", "Please change the address on HOM-2002 to 12 High St, LS1 4AB.")
      + letter("5 Jan 2027", "Please add John Smith as a driver on MOT-1001.")
      + letter("6 Jan 2027", "Can you add John Smith to MOT-1001 please?")
    expect with_rows(rows, mailbox) == [
      "Read 3 messages: 2 endorsements, 1 settled, 0 to look at.",
      "ENDORSEMENTS",
      "HOM-2002 change address: 12 high street LS14AB",
      "Effective 2027-01-04, the date of the first message",
      "Check May be the same as \"change address: 12 high street leeds LS14AB\".",
      "MOT-1001 add driver: john smith",
      "Effective 2027-01-05, the date of the first message",
      "SETTLED",
      "MOT-1001 add: john smith",
      "Effective 2027-01-06, the date of the first message",
      "Decision duplicate",
      "Check May be the same as \"add driver: john smith\".",
    ]
  })
}

test "a decision on pounds doesn't settle dollars" with scenarios {
  with_tool(() => {
    row = "MOT-1001,change excess: 500,2027-01-04,2027-01-04,2027-01-04,ann@x,Change it,done"
    mailbox = letter("4 Jan 2027", "Change the excess on MOT-1001 to $500.")
      + letter("4 Jan 2027", "Change the excess on MOT-1001 to £500.")
    expect with_rows([row], mailbox)[..3] == [
      "Read 2 messages: 1 endorsement, 1 settled, 0 to look at.",
      "ENDORSEMENTS",
      "MOT-1001 change excess (in $): 500",
    ]
  })
}

test "a row with a courtesy in its change stays as it is, and is unmatched" with scenarios {
  with_tool(() => {
    days = "2027-01-04,2027-01-04,2027-01-04"
    row = "MOT-1001,add driver: sam lee wu,{days},ann@x,\"{thanks_sam}\",done"
    expect with_rows([row], letter("4 Jan 2027", thanks_sam)) == [
      "Read 1 message: 1 endorsement, 0 settled, 0 to look at.",
      "ENDORSEMENTS",
      "MOT-1001 add driver: lee wu",
      "Effective {day_sent}",
      "Check May be the same as \"add driver: sam lee wu\".",
    ]
    expect saved_rows()
      == [row.replace("\"", ""), "MOT-1001,add driver: lee wu,{days},ann@x,{thanks_sam},"]
  })
}
