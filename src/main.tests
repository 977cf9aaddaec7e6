// These tests run the real main on a simulated machine.
import server/scenarios { CommandResult, run_command, write_file }
import ./main_helpers {
  add_van, daily, day_sent, entries, example_mailbox, fields, letter, outcome, report_lines,
  report_on, sent_on, shown, thanks_sam, with_tool, without,
}

const example_report: [u8] = embed "../example/report.txt"

test "the example, with either line ending" with scenarios {
  with_tool(() => {
    mailbox = example_mailbox.utf8_lossy().replace("\n", each("\n", "\r\n"))
    expect report_on(mailbox) == example_report.utf8_lossy()
  })
}

test "an empty mailbox has an empty report" with scenarios {
  with_tool(() => {
    expect report_on("") == "Read 0 messages: 0 endorsements, 0 to look at.\n"
  })
}

test "--month-first changes how a date is read" with scenarios {
  with_tool(() => {
    mailbox = letter("4 Jan 2027", "Add Jo from 03/02/2027", "MOT-1001")
    expect report_on(mailbox).contains("Effective  2027-02-03, as asked")
    expect report_on(mailbox, "--month-first").contains("Effective  2027-03-02, as asked")
  })
}

test "a message with no date at all is reported" with scenarios {
  with_tool(() => {
    expect report_on("From ann@x\n\nAdd Jo to MOT-1001\n").ends_with(
      "#1  (no date)  ann@x  (no subject)\n  Has no date, so its requests weren't read.\n"
    )
  })
}

test "a sender can't forge a line or drive the terminal" with scenarios {
  with_tool(() => {
    expect report_on(letter("4 Jan 2027", "", "=?utf-8?Q?a=0Ab=1B[2J?="))
      .contains("ann@x  a b\u{fffd}[2J\n")
  })
}

test "input that can't be read gives no report, and exit code 2" with scenarios {
  with_tool(() => {
    write_file("empty", "")
    (arguments, message) = each(
      ("x mbox", "\"x\": no such file or folder"),
      ("book x", "\"x\": no such file or folder"),
      ("empty mbox", "the book lists no policies"),
      ("mbox book", "line 2 of the book has no policy number"),
      (
        "book book",
        "the file isn't an mbox, because it doesn't begin with a From line that ends in LF or CR LF",
      ),
    )
    expect run_command(arguments)
      == CommandResult { exit_code: 2, stderr: "endorsements: {message}\n" }
  })
}

test "paperwork makes no endorsement, and is shown" with scenarios {
  with_tool(() => {
    (invoice, footer) =
      ("Please raise an invoice for the premium.", "Please add us to your safe list.")
    expect report_lines([
      "{add_van} {invoice}\n\nThanks,\nAnn\n\n{footer}",
      "Please add XY70 ZZZ to MOT-1001 and confirm the premium.",
    ])
      == [
        "MOT-1001 add vehicle: AB12CDE",
        "Effective {day_sent}",
        "Request \"{add_van}\"",
        "First #1 2027-01-04 ann@x Van",
        "Check #1 is listed under TO LOOK AT.",
        "MOT-1001 add vehicle: XY70ZZZ",
        "Effective {day_sent}",
        "Request \"Please add XY70 ZZZ to MOT-1001 and confirm the premium.\"",
        "First #2 2027-01-04 ann@x Van",
        shown(invoice),
        shown(footer),
      ]
  })
}

test "quoted paperwork is shown, unless its own message shows it" with scenarios {
  with_tool(() => {
    invoice = "Please raise an invoice."
    reply = "{add_van}\n> {invoice}"
    expect report_lines([reply]).last() == shown(invoice)
    expect report_lines([invoice, reply]).count(line => line == shown(invoice)) == 1
  })
}

test "a removal that's run on to an addition is still a removal" with scenarios {
  with_tool(() => {
    body = each(
      "add AB12 CDE to MOT-1001\nremove XY34 ZZZ",
      "Please add AB12 CDE to MOT-1001 - please remove XY34 ZZZ.",
      "Please add AB12 CDE to MOT-1001.Please remove XY34 ZZZ.",
      "Please add AB12 CDE to MOT-1001 plus remove XY34 ZZZ.",
    )
    expect outcome([body]) == ["MOT-1001 add vehicle: AB12CDE", "MOT-1001 remove vehicle: XY34ZZZ"]
  })
}

test "a vehicle that's only mentioned isn't removed, and one beside it isn't lost" with scenarios {
  with_tool(() => {
    body = each(
      "Please remove AB12 CDE from MOT-1001, XY34 ZZZ stays on.",
      "Please remove AB12 CDE from MOT-1001 and retain XY34 ZZZ.",
      "Please remove AB12 CDE and JON 1 from MOT-1001.",
      "Please remove Jo Roe and AB12 CDE from MOT-1001.",
    )
    expect outcome([body]) == ["MOT-1001 remove vehicle: AB12CDE", shown(body)]
    expect outcome(["Please remove all vehicles except AB12 CDE from MOT-1001."])
      == ["MOT-1001 remove: all except AB12CDE"]
    expect outcome(["Please remove AB12 CDE's tow bar from MOT-1001."])
      == ["MOT-1001 remove: AB12CDE's tow bar"]
  })
}

test "each vehicle goes on its own policy, and not on every one in the sentence" with scenarios {
  with_tool(() => {
    expect outcome(["Please add these:\n- AB12 CDE to MOT-1001\n- XY34 ZZZ to LIA-3003"])
      == ["LIA-3003 add vehicle: XY34ZZZ", "MOT-1001 add vehicle: AB12CDE"]

    body = "LIA-3003 is fine as it is, but please add AB12 CDE to MOT-1001."
    expect outcome([body]) == ["Asks for a change, but its policy is unclear: \"{body}\""]
  })
}

test "a request for a policy that's not on the book doesn't go on one that is" with scenarios {
  with_tool(() => {
    request = "Please add AB12 CDE to {each("FLT-7788", "HOM-20022")}."
    expect outcome(["{request}\n\nAlso, when is HOM-2002 due?"])
      == ["Asks for a change, but its policy is unclear: \"{request}\""]
  })
}

test "requests that differ only in a small word are different endorsements" with scenarios {
  with_tool(() => {
    (wording, first, second) = each(
      ("Please change the excess on MOT-1001 _.", "from £250 to £500", "to £250 from £500"),
      ("Please add drivers _ 25 to MOT-1001.", "over", "under"),
      ("Please change the address on HOM-2002 to 12 _ Road.", "Park", "New Park"),
      ("Please add Mr _ Smith to MOT-1001.", "A", "I"),
    )
    expect outcome([wording.replace("_", first), wording.replace("_", second)]).size == 2
  })
}

test "a request isn't dropped for sounding like small print" with scenarios {
  with_tool(() => {
    request = "I received the schedule and there's an error, please change the excess to £500."
    listed = outcome(["{add_van} {request}"])
    expect listed.size == 2 and listed[1].starts_with("MOT-1001 change excess: ")
  })
}

test "a refusal makes no endorsement, however far its \"not\" is from the verb" with scenarios {
  with_tool(() => {
    body = "We do not at this stage wish to remove AB12 CDE from MOT-1001."
    expect outcome([body]) == [shown(body)]
  })
}

test "a second request with no known verb is shown" with scenarios {
  with_tool(() => {
    van = "MOT-1001 add vehicle: AB12CDE"
    second = each(
      "Jo Roe needs to go on as a driver.",
      "We also need the trailer covered.",
      "Jo will be driving it too.",
    )
    expect outcome(["{add_van} {second}"]) == [van, shown(second)]
    expect outcome(["{add_van}\n\nKind regards\nAnn Lee\nAcme Deliveries Limited"]) == [van]
  })
}

test "a driver's first name may be a small word or a weekday" with scenarios {
  with_tool(() => {
    lines = report_lines([
      "Please add An Nguyen as a driver on MOT-1001.",
      "Please add My Nguyen as a driver on MOT-1001.",
      "Please add Sunday Okafor as a driver on MOT-1001.",
    ])
    expect lines.filter(line => not line.starts_with("Request")) == [
      "MOT-1001 add driver: an nguyen",
      "Effective {day_sent}",
      "First #1 2027-01-04 ann@x Van",
      "MOT-1001 add driver: my nguyen",
      "Effective {day_sent}",
      "First #2 2027-01-04 ann@x Van",
      "MOT-1001 add driver: sunday okafor",
      "Effective {day_sent}",
      "First #3 2027-01-04 ann@x Van",
    ]
  })
}

fn html_letter(body: Str) -> Text {
  letter("4 Jan 2027", body, "Van", headers: "Content-Type: text/html\n")
}

test "text that's struck out isn't read" with scenarios {
  with_tool(() => {
    (read, van) = ("Read 1 message: 1 endorsement, 0 to look at.", "MOT-1001 add vehicle: AB12CDE")
    add = "Please add AB12 CDE to MOT-1001 from"
    expect without(report_on(html_letter("<p>{add} <del>1 February</del> 8 February.</p>")), [
      :section,
      :first,
    ]) == [read, van, "Effective 2027-02-08, as asked", "Request \"{add} 8 February.\""]
    expect without(
      report_on(html_letter("<p>Please add <s>XY34 ZZZ</s> AB12 CDE to MOT-1001.</p>")),
      [:section, :first],
    ) == [read, van, "Effective {day_sent}", "Request \"{add_van}\""]
  })
}

test "a table with a paragraph in each cell lists its vehicles" with scenarios {
  with_tool(() => {
    add = "Please add these vans to MOT-1001 from 1 February:"
    rows = "<tr><td><p>Ford Transit</p></td><td><p>AB13 CDE</p></td></tr>"
      + "<tr><td><p>Ford Ranger</p></td><td><p>AB14 CDE</p></td></tr>"
    request = "Request \"{add} Ford Transit AB13 CDE Ford Ranger AB14 CDE\""
    expect without(report_on(html_letter("<p>{add}</p><table>{rows}</table>")), [:section, :first])
      == [
        "Read 1 message: 2 endorsements, 0 to look at.",
        "MOT-1001 add vehicle: AB13CDE",
        "Effective 2027-02-01, as asked",
        request,
        "MOT-1001 add vehicle: AB14CDE",
        "Effective 2027-02-01, as asked",
        request,
      ]
  })
}

test "a book may have addresses of several lines" with scenarios {
  with_tool(() => {
    write_file(
      "book",
      """
        Policy,Client,Address
        MOT-1001,Acme Deliveries,"Unit 4, ""The Yard""
        12 High St
        Leeds"
        HOM-2002,Priya Shah,"3 Elm Road
        LS1 4AB"

        """,
    )
    expect outcome([add_van, "Please change the address on HOM-2002 to 12 High St."])
      == ["HOM-2002 change address: 12 high street", "MOT-1001 add vehicle: AB12CDE"]

    write_file("book", "MOT-1001,Acme\nHOM-2002,\"3 Elm Road\nLS1 4AB\n")
    message = "endorsements: line 2 of the book has a quote that's never closed\n"
    expect run_command("book mbox") == CommandResult { exit_code: 2, stderr: message }
  })
}

const damaged = "Is damaged, so some of its text may be missing."

test "a mailbox that's cut off has its last message marked" with scenarios {
  with_tool(() => {
    last = letter("5 Jan 2027", "Please add AB12 CDE to MOT-1001 f", "Van").trim_end()
    report = report_on(letter("4 Jan 2027", "Please add AB11 CDE to MOT-1001.", "Van") + last)
    expect report.starts_with("Read 2 messages: 2 endorsements, 1 to look at.")
    expect report.ends_with(
      "  Check      #2 is listed under TO LOOK AT.\n\nTO LOOK AT\n\n#2  2027-01-05  ann@x  Van\n  {damaged}\n"
    )
  })
}

test "wherever a mailbox is cut within a line, just its last message is marked" with scenarios {
  with_tool(() => {
    line_end = each("\n", "\r\n")
    whole = letter("4 Jan 2027", add_van, "Van").replace("\n", line_end)
    for size in 0..=whole.size {
      mailbox = whole + whole[..size]
      report = report_on(mailbox)
      last = if report.starts_with("Read 1 ") { "#1" } else { "#2" }
      marked = report.split_text("\n\n").filter(entry => entry.contains(damaged))
      expect (mailbox, marked.map(entry => entry.starts_with(last)))
        == (mailbox, List.filled(if mailbox.ends_with("\n") { 0 } else { 1 }, true))
    }
  })
}

test "a chaser that begins with a courtesy is a resend" with scenarios {
  with_tool(() => {
    mailbox = daily([
      thanks_sam,
      "Sorry to chase, but please add Lee Wu as a driver on MOT-1001.",
      "Further to my earlier email, could you add Lee Wu as a driver on MOT-1001?",
    ])
    expect without(report_on(mailbox), [:first, :resent]) == [
      "Read 3 messages: 1 endorsement, 0 to look at.",
      "ENDORSEMENTS",
      "MOT-1001 add driver: lee wu",
      "Effective {day_sent}",
      "Request \"{thanks_sam}\"",
    ]
  })
}

test "the words after a courtesy stay in the change" with scenarios {
  with_tool(() => {
    expect outcome([
      "Further to my email about Lee Wu, please add him as a driver on MOT-1001.",
      "Further to my email about Jo Roe, please add her as a driver on MOT-1001.",
    ]) == ["MOT-1001 add driver: lee wu", "MOT-1001 add driver: jo roe"]
  })
}

test "a name or an address keeps a word that looks like a courtesy" with scenarios {
  with_tool(() => {
    expect outcome([
      "Please change the trading name on LIA-3003 to Hello Bar.",
      "Hiya Sam, please change the trading name on MOT-1001 to Cheers Bar.",
      "Please add Jo Dear as a driver on MOT-1001.",
      "Please change the address on HOM-2002 to 4 Dear Street.",
    ])
      == [
        "HOM-2002 change address: 4 dear street",
        "LIA-3003 change: trading name hello bar",
        "MOT-1001 change: trading name cheers bar",
        "MOT-1001 add driver: jo dear",
      ]
  })
}

test "a chaser that ends with a courtesy is a resend" with scenarios {
  with_tool(() => {
    first = "Please add Lee Wu as a driver on MOT-1001 from 1 February, many thanks."
    mailbox = daily([
      first,
      "Please add Lee Wu as a driver on MOT-1001 from 1 February and send me the certificate.",
      "Please add Lee Wu as a driver on MOT-1001 when you get a chance, cheers Ann.",
    ])
    expect without(report_on(mailbox), [:first, :resent]) == [
      "Read 3 messages: 1 endorsement, 0 to look at.",
      "ENDORSEMENTS",
      "MOT-1001 add driver: lee wu",
      "Effective 2027-02-01, as asked",
      "Request \"{first}\"",
    ]
  })
}

test "courtesies at both ends are no part of a limit or an address" with scenarios {
  with_tool(() => {
    limit = "Hi Sam - hope you are well, could you raise the limit on LIA-3003 to 5m from 1 March, thanks."
    chaser =
      "Hey Sam can you raise the limit on LIA-3003 to 5m from 8 March and let me know the cost?"
    address = "Afternoon Sam, please change the address on HOM-2002 to 12 High Street, Leeds, "
      + "as discussed with Pat."
    mailbox = daily([limit, chaser, address])
    expect without(report_on(mailbox), [:first, :resent]) == [
      "Read 3 messages: 2 endorsements, 0 to look at.",
      "ENDORSEMENTS",
      "HOM-2002 change address: 12 high street leeds",
      "Effective 2027-01-06, the date of the first message",
      "Request \"{address}\"",
      "LIA-3003 raise limit: 5000000",
      "Effective 2027-03-01, as asked",
      "Request \"{limit}\"",
      "Check #2 asks for 2027-03-08 instead.",
    ]
  })
}

test "a name that looks like a courtesy stays when a real one follows it" with scenarios {
  with_tool(() => {
    expect outcome([
      "Please change the address on HOM-2002 to 4 Morning Lane, York, thank you very much.",
      "Please add Hope Wells as a driver on MOT-1001, much appreciated.",
    ]) == ["HOM-2002 change address: 4 morning lane york", "MOT-1001 add driver: hope wells"]
  })
}

test "a lone word before \"please\" goes only if a driver is named after it" with scenarios {
  with_tool(() => {
    expect outcome([
      "Sam, please remove Jo Roe as a driver from MOT-1001.",
      "Stock, please raise the sum insured on LIA-3003 to 50,000.",
      "Lee, please add him as a driver on MOT-1001.",
    ])
      == [
        "LIA-3003 raise: stock sum insured 50000",
        "MOT-1001 remove driver: jo roe",
        "MOT-1001 add driver: lee",
      ]
  })
}

test "a registration after the policy is only a vehicle's if one is asked for" with scenarios {
  with_tool(() => {
    expect entries([
      "Please remove Jo Roe from MOT-1001 (AB12 CDE).",
      "Please remove the van from MOT-1001 (XY34 ZZZ).",
      "Please add my wife to MOT-1002 (LM56 NOP).",
      "Please add our Ford Transit to MOT-1002, registration AB13 CDE.",
    ])
      == [
        "MOT-1001 remove: jo roe AB12CDE",
        sent_on(4),
        "MOT-1001 remove vehicle: XY34ZZZ",
        sent_on(5),
        "MOT-1002 add: wife LM56NOP",
        sent_on(6),
        "MOT-1002 add vehicle: AB13CDE",
        sent_on(7),
      ]
  })
}

test "a removal whose only registration is to stay is shown" with scenarios {
  with_tool(() => {
    van = "Please remove the van from MOT-1001, not AB12 CDE."
    all = "Please remove all vehicles from MOT-1002, leaving LM56 NOP."
    expect entries([van, all]) == ["TO LOOK AT", shown(van), shown(all)]
  })
}

test "a name or a value in the next sentence is part of the change" with scenarios {
  with_tool(() => {
    tom = "Please add another driver to MOT-1001. His name is Tom Roe."
    expect entries([
      tom,
      "Please add another driver to MOT-1001. Her name is Jo Bolt.",
      tom,
      "Please change our postal address on HOM-2002. It is now 4 High Street, Leeds.",
      "Please change our postal address on HOM-2002. It is now 9 Mill Lane, York.",
    ])
      == [
        "HOM-2002 change address: postal 4 high street leeds",
        sent_on(7),
        "HOM-2002 change address: postal 9 mill lane york",
        sent_on(8),
        "MOT-1001 add driver: another name tom roe",
        sent_on(4),
        "MOT-1001 add driver: another name jo bolt",
        sent_on(5),
        "Check May be the same as \"add driver: another name tom roe\".",
      ]
    expect fields(report_on(daily([tom])), [:request]) == ["\"{tom}\""]
  })
}

test "a list under a question about cost or a refusal is shown with its heading" with scenarios {
  with_tool(() => {
    expect entries([
      "How much would it cost to:\n- add AB12 CDE to MOT-1001\n- remove XY34 ZZZ from MOT-1001\n\n"
        + "Please add Lee Wu as a driver on MOT-1002.",
      "Please do not:\n- remove LM56 NOP from MOT-1001",
      "Please do the following:\n- add AB13 CDE to MOT-1002",
    ])
      == [
        "MOT-1002 add driver: lee wu",
        sent_on(4),
        "Check #1 is listed under TO LOOK AT.",
        "MOT-1002 add vehicle: AB13CDE",
        sent_on(6),
        "TO LOOK AT",
        shown("How much would it cost to: add AB12 CDE to MOT-1001; remove XY34 ZZZ from MOT-1001"),
        shown("Please do not: remove LM56 NOP from MOT-1001"),
      ]
  })
}

test "copying someone in, or a remark on a change, is shown and isn't listed" with scenarios {
  with_tool(() => {
    sentence =
      each("Please add Jo in cc on MOT-1001.", "Thanks Sam, change looks fine on MOT-1001.")
    expect entries([sentence]) == ["TO LOOK AT", shown(sentence)]
  })
}
