// A run with --since, which leaves old mail out of the report.
import server/scenarios { read_file, run_command, write_file }
import ./main_helpers {
  add_lee, add_van, fields, head, lee_row, letter, remove_late, report_on, van_in_february,
  with_register, with_tool,
}

const since_february = "--since 2027-02-01"
const van_on_the_10th = "Please add AB12 CDE to MOT-1001 from 10 February."

test "old entries are left out, and a new one may still be the same as one of them" with scenarios {
  with_tool(() => {
    moving = "Please change the address on HOM-2002 to 4 Elm Road, York"
    mailbox = letter("4 Jan 2027", van_on_the_10th)
      + letter("8 Jan 2027", van_on_the_10th)
      + letter("12 Jan 2027", "{moving}.")
      + letter("3 Feb 2027", add_lee)
      + letter("5 Feb 2027", "{moving}, YO1 7HH.")
    expect report_on(mailbox, since_february) == """
      Read 5 messages: 2 endorsements, 0 to look at, 3 old.

      ENDORSEMENTS

      HOM-2002  change address: 4 elm road york YO17HH
        Effective  2027-02-05, the date of the first message
        Request    "{moving}, YO1 7HH."
        First      #5  2027-02-05  ann@x  Change
        Check      May be the same as "change address: 4 elm road york".

      MOT-1001  add driver: lee wu
        Effective  2027-02-03, the date of the first message
        Request    "{add_lee}"
        First      #4  2027-02-03  ann@x  Change

      """
  })
}

test "a message is old by its sender's own date, however other dates are read" with scenarios {
  with_tool(() => {
    mailbox = letter("31 Jan 2027", van_on_the_10th, time: "23:00 -0800")
      + letter("1 Feb 2027", add_lee, time: "00:00 +1000")
    expect report_on(mailbox, each("", "--month-first ") + since_february) == """
      Read 2 messages: 1 endorsement, 0 to look at, 1 old.

      ENDORSEMENTS

      MOT-1001  add driver: lee wu
        Effective  2027-02-01, the date of the first message
        Request    "{add_lee}"
        First      #2  2027-02-01  ann@x  Change

      """
  })
}

test "an old message is only counted, and one with no date is never old" with scenarios {
  with_tool(() => {
    mailbox = letter("5 Jan 2027", "Are you free for lunch?")
      + letter("2 Feb 2027", "Are you free for lunch?")
      + "From ann@x\nSubject: Van\n\n{van_on_the_10th}\n\n"
    expect report_on(mailbox, since_february) == """
      Read 3 messages: 0 endorsements, 2 to look at, 1 old.

      TO LOOK AT

      #2  2027-02-02  ann@x  Change
        Names no policy on the book.

      #3  (no date)  ann@x  Van
        Has no date, so its requests weren't read.

      """
  })
}

test "the old messages are counted even if there are none" with scenarios {
  with_tool(() => {
    mailbox =
      letter("6 Jan 2027", "Please add AB12 CDE to MOT-1001 as discussed with Sam yesterday.")
    report = report_on(mailbox, "--since 2027-01-01")
    expect report.lines()[0] == "Read 1 message: 1 endorsement, 0 to look at, 0 old."
    expect report.lines()[1..] == report_on(mailbox).lines()[1..]
  })
}

test "an old entry isn't printed, settled or not, but has its row for a later chaser"
    with scenarios {
  with_tool(() => {
    write_file("register.csv", "{head}\n{lee_row}done\n")
    mailbox = letter("4 Jan 2027", van_on_the_10th) + letter("5 Jan 2027", add_lee)
    expect report_on(mailbox, "{with_register} {since_february}")
      == "Read 2 messages: 0 endorsements, 0 settled, 0 to look at, 2 old.\n"
    expect report_on(letter("2 Mar 2027", add_van), with_register) == """
      Read 1 message: 1 endorsement, 0 settled, 0 to look at.

      ENDORSEMENTS

      MOT-1001  add vehicle: AB12CDE
        Effective  2027-02-10, from the register
        Request    "{add_van}"
        First      #1  2027-03-02  ann@x  Change
        Check      First asked on 2027-01-04: "{van_on_the_10th}"

      """
  })
}

test "--since takes only a real day, year first, or there's no report or register" with scenarios {
  with_tool(() => {
    date = each(
      "01/02/2027",
      "2027-02-30",
      "2027-02-29",
      "2027-13-01",
      "2027-2-1",
      "27-02-01",
      "20270201",
      "2027/02/01",
      "2027-02-01T00:00",
      "+027-02-01",
      "yesterday",
      "",
    )
    run = run_command("book mbox {with_register} {each("", "--month-first ")}--since {date}")
    expect run.exit_code == 2 and run.stdout == "" and run.stderr.contains("--since")
    expect read_file("register.csv") is none
  })
}

test "a new resend or quote keeps an old entry whole, with its date" with scenarios {
  with_tool(() => {
    (body, label) = each((add_lee, "Resent"), ("Any news?\n> {add_lee}", "Quoted"))
    mailbox = letter("5 Jan 2027", add_lee)
      + letter("6 Jan 2027", "Add Lee Wu as a driver on MOT-1001 from 1 March.")
      + letter("3 Feb 2027", body)
    expect report_on(mailbox, since_february) == """
      Read 3 messages: 1 endorsement, 0 to look at, 2 old.

      ENDORSEMENTS

      MOT-1001  add driver: lee wu
        Effective  2027-01-05, the date of the first message
        Request    "{add_lee}"
        First      #1  2027-01-05  ann@x  Change
        Resent     #2  2027-01-06  ann@x  Change
        {label}     #3  2027-02-03  ann@x  Change
        Check      #2 asks for 2027-03-01 instead.

      """
  })
}

test "a first message that's only new in its own zone keeps its entry whole" with scenarios {
  with_tool(() => {
    mailbox = letter("1 Feb 2027", add_lee, time: "00:00 +1000")
      + letter("31 Jan 2027", add_lee, time: "23:00 -0800")
    expect report_on(mailbox, since_february).lines()[1..] == report_on(mailbox).lines()[1..]
  })
}

test "no Check line points to an old message under TO LOOK AT" with scenarios {
  with_tool(() => {
    withdrawal = "Please ignore this.\n> {add_lee}"
    mailbox = letter("5 Jan 2027", add_lee)
      + letter("6 Jan 2027", withdrawal)
      + letter("3 Feb 2027", withdrawal)
    expect fields(report_on(mailbox, since_february), [:check])
      == ["#3 is listed under TO LOOK AT."]
  })
}

test "a new resend is still checked against old mail" with scenarios {
  with_tool(() => {
    undone = letter("4 Jan 2027", add_van)
      + letter("5 Jan 2027", "Please remove AB12 CDE from MOT-1001.")
      + letter("3 Feb 2027", add_van)
    expect fields(report_on(undone, since_february), [:check])
      == ["#3 may be a new request, as it follows the change in #2."]

    (older, younger) =
      ("Add Jo, born 1/2/1960, to MOT-1001.", "Add Jo, born 1/2/1995, to MOT-1001.")
    mailbox = letter("4 Jan 2027", older) + letter("3 Feb 2027", younger)
    expect fields(report_on(mailbox, since_february), [:check])
      == ["#2 may be a different change: \"{younger}\""]
  })
}

test "--since never changes what's written to the register" (picks: List<(u8, u8)>, day: u8)
    with scenarios {
  with_tool(() => {
    bodies: List<Text> = [add_lee, van_in_february, remove_late, "> {add_lee}", "Lunch?"]
    mailbox = picks.first_items(8)
      .map(((sent, body)) => letter("{sent % 8 + 1} Jan 2027", bodies[Int(body) % bodies.size]))
      .join("")
    before = each("", "{head}\n{lee_row}\n", "{head}\n{lee_row}done\n")
    var saved = List<Text?>()
    for option in ["", "--since 2027-01-0{day % 9 + 1}"] {
      write_file("register.csv", before)
      _ = report_on(mailbox, "{with_register} {option}")
      saved.push(read_file("register.csv"))
    }

    expect saved[0] == saved[1]
  })
}
