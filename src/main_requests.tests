// Which changes are listed, on which policies, and what's shown in their place.
import server/scenarios
import ./main_helpers {
  add_van, daily, day_sent, entries, fields, outcome, report_lines, report_on, sent_on, shown,
  with_tool,
}

test "a removal that's run on to an addition is still a removal" with scenarios {
  with_tool(() => {
    body = each(
      "add AB12 CDE to MOT-1001\nremove XY34 ZZZ",
      "Please add AB12 CDE to MOT-1001 - please remove XY34 ZZZ.",
      "Please add AB12 CDE to MOT-1001.Please remove XY34 ZZZ.",
      "Please add AB12 CDE to MOT-1001 plus remove XY34 ZZZ.",
    )
    expect outcome([body]) == ["MOT-1001 add vehicle: AB12CDE", "MOT-1001 remove vehicle: XY34ZZZ"]
  })
}

test "a vehicle that's only mentioned isn't removed, and one beside it isn't lost" with scenarios {
  with_tool(() => {
    body = each(
      "Please remove AB12 CDE from MOT-1001, XY34 ZZZ stays on.",
      "Please remove AB12 CDE from MOT-1001 and retain XY34 ZZZ.",
      "Please remove AB12 CDE and JON 1 from MOT-1001.",
      "Please remove Jo Roe and AB12 CDE from MOT-1001.",
    )
    expect outcome([body]) == ["MOT-1001 remove vehicle: AB12CDE", shown(body)]
    expect outcome(["Please remove all vehicles except AB12 CDE from MOT-1001."])
      == ["MOT-1001 remove: all except AB12CDE"]
    expect outcome(["Please remove AB12 CDE's tow bar from MOT-1001."])
      == ["MOT-1001 remove: AB12CDE's tow bar"]
  })
}

test "a registration after the policy is only a vehicle's if one is asked for" with scenarios {
  with_tool(() => {
    expect entries([
      "Please remove Jo Roe from MOT-1001 (AB12 CDE).",
      "Please remove the van from MOT-1001 (XY34 ZZZ).",
      "Please add my wife to MOT-1002 (LM56 NOP).",
      "Please add our Ford Transit to MOT-1002, registration AB13 CDE.",
    ])
      == [
        "MOT-1001 remove: jo roe AB12CDE",
        sent_on(4),
        "MOT-1001 remove vehicle: XY34ZZZ",
        sent_on(5),
        "MOT-1002 add: wife LM56NOP",
        sent_on(6),
        "MOT-1002 add vehicle: AB13CDE",
        sent_on(7),
      ]
  })
}

test "a removal whose only registration is to stay is shown" with scenarios {
  with_tool(() => {
    van = "Please remove the van from MOT-1001, not AB12 CDE."
    all = "Please remove all vehicles from MOT-1002, leaving LM56 NOP."
    expect entries([van, all]) == ["TO LOOK AT", shown(van), shown(all)]
  })
}

test "each vehicle goes on its own policy, and not on every one in the sentence" with scenarios {
  with_tool(() => {
    expect outcome(["Please add these:\n- AB12 CDE to MOT-1001\n- XY34 ZZZ to LIA-3003"])
      == ["LIA-3003 add vehicle: XY34ZZZ", "MOT-1001 add vehicle: AB12CDE"]

    body = "LIA-3003 is fine as it is, but please add AB12 CDE to MOT-1001."
    expect outcome([body]) == ["Asks for a change, but its policy is unclear: \"{body}\""]
  })
}

test "a request for a policy that's not on the book doesn't go on one that is" with scenarios {
  with_tool(() => {
    request = "Please add AB12 CDE to {each("FLT-7788", "HOM-20022")}."
    expect outcome(["{request}\n\nAlso, when is HOM-2002 due?"])
      == ["Asks for a change, but its policy is unclear: \"{request}\""]
  })
}

test "requests that differ only in a small word are different endorsements" with scenarios {
  with_tool(() => {
    (wording, first, second) = each(
      ("Please change the excess on MOT-1001 _.", "from £250 to £500", "to £250 from £500"),
      ("Please add drivers _ 25 to MOT-1001.", "over", "under"),
      ("Please change the address on HOM-2002 to 12 _ Road.", "Park", "New Park"),
      ("Please add Mr _ Smith to MOT-1001.", "A", "I"),
    )
    expect outcome([wording.replace("_", first), wording.replace("_", second)]).size == 2
  })
}

test "a driver's first name may be a small word or a weekday" with scenarios {
  with_tool(() => {
    lines = report_lines([
      "Please add An Nguyen as a driver on MOT-1001.",
      "Please add My Nguyen as a driver on MOT-1001.",
      "Please add Sunday Okafor as a driver on MOT-1001.",
    ])
    expect lines.filter(line => not line.starts_with("Request")) == [
      "MOT-1001 add driver: an nguyen",
      "Effective {day_sent}",
      "First #1 2027-01-04 ann@x Van",
      "MOT-1001 add driver: my nguyen",
      "Effective {day_sent}",
      "First #2 2027-01-04 ann@x Van",
      "MOT-1001 add driver: sunday okafor",
      "Effective {day_sent}",
      "First #3 2027-01-04 ann@x Van",
    ]
  })
}

test "a name or a value in the next sentence is part of the change" with scenarios {
  with_tool(() => {
    tom = "Please add another driver to MOT-1001. His name is Tom Roe."
    expect entries([
      tom,
      "Please add another driver to MOT-1001. Her name is Jo Bolt.",
      tom,
      "Please change our postal address on HOM-2002. It is now 4 High Street, Leeds.",
      "Please change our postal address on HOM-2002. It is now 9 Mill Lane, York.",
    ])
      == [
        "HOM-2002 change address: postal 4 high street leeds",
        sent_on(7),
        "HOM-2002 change address: postal 9 mill lane york",
        sent_on(8),
        "MOT-1001 add driver: another name tom roe",
        sent_on(4),
        "MOT-1001 add driver: another name jo bolt",
        sent_on(5),
        "Check May be the same as \"add driver: another name tom roe\".",
      ]
    expect fields(report_on(daily([tom])), [:request]) == ["\"{tom}\""]
  })
}

test "a second request with no known verb is shown" with scenarios {
  with_tool(() => {
    van = "MOT-1001 add vehicle: AB12CDE"
    second = each(
      "Jo Roe needs to go on as a driver.",
      "We also need the trailer covered.",
      "Jo will be driving it too.",
    )
    expect outcome(["{add_van} {second}"]) == [van, shown(second)]
    expect outcome(["{add_van}\n\nKind regards\nAnn Lee\nAcme Deliveries Limited"]) == [van]
  })
}

test "a refusal makes no endorsement, however far its \"not\" is from the verb" with scenarios {
  with_tool(() => {
    body = "We do not at this stage wish to remove AB12 CDE from MOT-1001."
    expect outcome([body]) == [shown(body)]
  })
}

test "a list under a question about cost or a refusal is shown with its heading" with scenarios {
  with_tool(() => {
    expect entries([
      "How much would it cost to:\n- add AB12 CDE to MOT-1001\n- remove XY34 ZZZ from MOT-1001\n\n"
        + "Please add Lee Wu as a driver on MOT-1002.",
      "Please do not:\n- remove LM56 NOP from MOT-1001",
      "Please do the following:\n- add AB13 CDE to MOT-1002",
    ])
      == [
        "MOT-1002 add driver: lee wu",
        sent_on(4),
        "Check #1 is listed under TO LOOK AT.",
        "MOT-1002 add vehicle: AB13CDE",
        sent_on(6),
        "TO LOOK AT",
        shown("How much would it cost to: add AB12 CDE to MOT-1001; remove XY34 ZZZ from MOT-1001"),
        shown("Please do not: remove LM56 NOP from MOT-1001"),
      ]
  })
}

test "paperwork makes no endorsement, and is shown" with scenarios {
  with_tool(() => {
    (invoice, footer) =
      ("Please raise an invoice for the premium.", "Please add us to your safe list.")
    expect report_lines([
      "{add_van} {invoice}\n\nThanks,\nAnn\n\n{footer}",
      "Please add XY70 ZZZ to MOT-1001 and confirm the premium.",
    ])
      == [
        "MOT-1001 add vehicle: AB12CDE",
        "Effective {day_sent}",
        "Request \"{add_van}\"",
        "First #1 2027-01-04 ann@x Van",
        "Check #1 is listed under TO LOOK AT.",
        "MOT-1001 add vehicle: XY70ZZZ",
        "Effective {day_sent}",
        "Request \"Please add XY70 ZZZ to MOT-1001 and confirm the premium.\"",
        "First #2 2027-01-04 ann@x Van",
        shown(invoice),
        shown(footer),
      ]
  })
}

test "quoted paperwork is shown, unless its own message shows it" with scenarios {
  with_tool(() => {
    invoice = "Please raise an invoice."
    reply = "{add_van}\n> {invoice}"
    expect report_lines([reply]).last() == shown(invoice)
    expect report_lines([invoice, reply]).count(line => line == shown(invoice)) == 1
  })
}

test "copying someone in, or a remark on a change, is shown and isn't listed" with scenarios {
  with_tool(() => {
    sentence =
      each("Please add Jo in cc on MOT-1001.", "Thanks Sam, change looks fine on MOT-1001.")
    expect entries([sentence]) == ["TO LOOK AT", shown(sentence)]
  })
}

test "a request isn't dropped for sounding like small print" with scenarios {
  with_tool(() => {
    request = "I received the schedule and there's an error, please change the excess to £500."
    listed = outcome(["{add_van} {request}"])
    expect listed.size == 2 and listed[1].starts_with("MOT-1001 change excess: ")
  })
}
