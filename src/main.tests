// The command line and the files that it names. The other main_*.tests each have a subject.
import server/scenarios { CommandResult, run_command, write_file }
import ./main_helpers {
  add_van, day_sent, example_mailbox, letter, outcome, report_on, with_tool, without,
}

const example_report: [u8] = embed "../example/report.txt"

test "the example, with either line ending" with scenarios {
  with_tool(() => {
    mailbox = example_mailbox.utf8_lossy().replace("\n", each("\n", "\r\n"))
    expect report_on(mailbox) == example_report.utf8_lossy()
  })
}

test "an empty mailbox has an empty report" with scenarios {
  with_tool(() => {
    expect report_on("") == "Read 0 messages: 0 endorsements, 0 to look at.\n"
  })
}

test "--month-first changes how a date is read" with scenarios {
  with_tool(() => {
    mailbox = letter("4 Jan 2027", "Add Jo from 03/02/2027", "MOT-1001")
    expect report_on(mailbox).contains("Effective  2027-02-03, as asked")
    expect report_on(mailbox, "--month-first").contains("Effective  2027-03-02, as asked")
  })
}

test "a message with no date at all is reported" with scenarios {
  with_tool(() => {
    expect report_on("From ann@x\n\nAdd Jo to MOT-1001\n").ends_with(
      "#1  (no date)  ann@x  (no subject)\n  Has no date, so its requests weren't read.\n"
    )
  })
}

test "a sender can't forge a line or drive the terminal" with scenarios {
  with_tool(() => {
    expect report_on(letter("4 Jan 2027", "", "=?utf-8?Q?a=0Ab=1B[2J?="))
      .contains("ann@x  a b\u{fffd}[2J\n")
  })
}

test "input that can't be read gives no report, and exit code 2" with scenarios {
  with_tool(() => {
    write_file("empty", "")
    (arguments, message) = each(
      ("x mbox", "\"x\": no such file or folder"),
      ("book x", "\"x\": no such file or folder"),
      ("empty mbox", "the book lists no policies"),
      ("mbox book", "line 2 of the book has no policy number"),
      (
        "book book",
        "the file isn't an mbox, because it doesn't begin with a From line that ends in LF or CR LF",
      ),
    )
    expect run_command(arguments)
      == CommandResult { exit_code: 2, stderr: "endorsements: {message}\n" }
  })
}

fn html_letter(body: Str) -> Text {
  letter("4 Jan 2027", body, "Van", headers: "Content-Type: text/html\n")
}

test "text that's struck out isn't read" with scenarios {
  with_tool(() => {
    (read, van) = ("Read 1 message: 1 endorsement, 0 to look at.", "MOT-1001 add vehicle: AB12CDE")
    add = "Please add AB12 CDE to MOT-1001 from"
    expect without(report_on(html_letter("<p>{add} <del>1 February</del> 8 February.</p>")), [
      :section,
      :first,
    ]) == [read, van, "Effective 2027-02-08, as asked", "Request \"{add} 8 February.\""]
    expect without(
      report_on(html_letter("<p>Please add <s>XY34 ZZZ</s> AB12 CDE to MOT-1001.</p>")),
      [:section, :first],
    ) == [read, van, "Effective {day_sent}", "Request \"{add_van}\""]
  })
}

test "a table with a paragraph in each cell lists its vehicles" with scenarios {
  with_tool(() => {
    add = "Please add these vans to MOT-1001 from 1 February:"
    rows = "<tr><td><p>Ford Transit</p></td><td><p>AB13 CDE</p></td></tr>"
      + "<tr><td><p>Ford Ranger</p></td><td><p>AB14 CDE</p></td></tr>"
    request = "Request \"{add} Ford Transit AB13 CDE Ford Ranger AB14 CDE\""
    expect without(report_on(html_letter("<p>{add}</p><table>{rows}</table>")), [:section, :first])
      == [
        "Read 1 message: 2 endorsements, 0 to look at.",
        "MOT-1001 add vehicle: AB13CDE",
        "Effective 2027-02-01, as asked",
        request,
        "MOT-1001 add vehicle: AB14CDE",
        "Effective 2027-02-01, as asked",
        request,
      ]
  })
}

test "a book may have addresses of several lines" with scenarios {
  with_tool(() => {
    write_file(
      "book",
      """
        Policy,Client,Address
        MOT-1001,Acme Deliveries,"Unit 4, ""The Yard""
        12 High St
        Leeds"
        HOM-2002,Priya Shah,"3 Elm Road
        LS1 4AB"

        """,
    )
    expect outcome([add_van, "Please change the address on HOM-2002 to 12 High St."])
      == ["HOM-2002 change address: 12 high street", "MOT-1001 add vehicle: AB12CDE"]

    write_file("book", "MOT-1001,Acme\nHOM-2002,\"3 Elm Road\nLS1 4AB\n")
    message = "endorsements: line 2 of the book has a quote that's never closed\n"
    expect run_command("book mbox") == CommandResult { exit_code: 2, stderr: message }
  })
}

const damaged = "Is damaged, so some of its text may be missing."

test "a mailbox that's cut off has its last message marked" with scenarios {
  with_tool(() => {
    last = letter("5 Jan 2027", "Please add AB12 CDE to MOT-1001 f", "Van").trim_end()
    report = report_on(letter("4 Jan 2027", "Please add AB11 CDE to MOT-1001.", "Van") + last)
    expect report.starts_with("Read 2 messages: 2 endorsements, 1 to look at.")
    expect report.ends_with(
      "  Check      #2 is listed under TO LOOK AT.\n\nTO LOOK AT\n\n#2  2027-01-05  ann@x  Van\n  {damaged}\n"
    )
  })
}

test "wherever a mailbox is cut within a line, just its last message is marked" with scenarios {
  with_tool(() => {
    line_end = each("\n", "\r\n")
    whole = letter("4 Jan 2027", add_van, "Van").replace("\n", line_end)
    for size in 0..=whole.size {
      mailbox = whole + whole[..size]
      report = report_on(mailbox)
      last = if report.starts_with("Read 1 ") { "#1" } else { "#2" }
      marked = report.split_text("\n\n").filter(entry => entry.contains(damaged))
      expect (mailbox, marked.map(entry => entry.starts_with(last)))
        == (mailbox, List.filled(if mailbox.ends_with("\n") { 0 } else { 1 }, true))
    }
  })
}
