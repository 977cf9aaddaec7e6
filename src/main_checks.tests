// The Check lines, which say where an entry may not be the whole story.
import server/scenarios { write_file }
import ./main_helpers {
  checks_on, daily, day_sent, entries, lines_of, report_lines, report_on, sent_on, shown,
  van_in_february, with_tool,
}

test "a repeat that asks for another date is pointed out" with scenarios {
  with_tool(() => {
    expect checks_on(["Add Jo", "Add Jo from 1 March", "Add Jo from renewal"])
      == ["#2 asks for 2027-03-01 instead.", "#3 asks for a date that's unclear."]
    expect checks_on(["Add Jo from 1 March", "Add Jo from 01/03/27", "Add Jo"]) == []
    expect checks_on(["Add Jo from tomorrow", "> Add Jo from tomorrow"]) == []
  })
}

test "a repeat of something that was undone meanwhile is pointed out" with scenarios {
  with_tool(() => {
    advice: List<Text> = ["#3 may be a new request, as it follows the change in #2."]
    expect checks_on(["Add AB12 CDE", "Remove AB12 CDE", "Add AB12 CDE"]) == advice
    expect checks_on(["Raise the limit to 2m", "Lower the limit to 1m", "Raise the limit to 2m"])
      == advice
    expect checks_on(["Add AB12 CDE", "Remove XY34 ZZZ", "Add AB12 CDE"]) == []
  })
}

test "a change that only follows on from another doesn't undo it" with scenarios {
  with_tool(() => {
    (first, second) = ("Raise the limit to 2m from", "Raise the limit to 3m from")
    advice: List<Text> = ["#3 may be a new request, as it follows the change in #2."]
    expect checks_on(["{first} 1 May", "{second} 2 May", "{first} 1 May"]) == []
    expect checks_on([
      "{first} 1 May",
      "{second} {each("1 May", "1 April", "renewal")}",
      "{first} 1 May",
    ]) == advice
    expect checks_on(["{first} 1 May", "Lower the limit to 1m from 2 May", "{first} 1 May"])
      == advice
  })
}

test "a reply that withdraws a request, or a request with no details, is pointed out"
    with scenarios {
  with_tool(() => {
    expect checks_on(["Add Jo", "Please ignore this.\n> Add Jo"])
      == ["#2 is listed under TO LOOK AT."]
    expect checks_on(["Please add a vehicle"])
      == ["The request gives no details, so the messages may not all mean the same change."]
  })
}

test "a reply that withdraws or postpones what it quotes is shown" with scenarios {
  with_tool(() => {
    (postponed, withdrawn) =
      ("Please postpone this to 1 March.", "Please don't go ahead with this.")
    replies = ["Any news?", postponed, withdrawn].map(own => "{own}\n\n> {van_in_february}")
    expect entries([van_in_february, replies[0], replies[1], replies[2]]) == [
      "MOT-1001 add vehicle: AB12CDE",
      "Effective 2027-02-01, as asked",
      "Quoted #2 2027-01-05 ann@x Change",
      "Quoted #3 2027-01-06 ann@x Change",
      "Quoted #4 2027-01-07 ann@x Change",
      "Check #3 is listed under TO LOOK AT.",
      "Check #4 is listed under TO LOOK AT.",
      "TO LOOK AT",
      shown(postponed),
      shown(withdrawn),
    ]
  })
}

test "a resend with another birth date or kind of vehicle is pointed out" with scenarios {
  with_tool(() => {
    younger = "Please add John Smith, born 4 June 1995, as a driver on MOT-1001."
    car = "Please add the Ford car to MOT-1001."
    lines = report_lines([
      "Please add John Smith, born 12 March 1960, as a driver on MOT-1001.",
      younger,
      "Please add John Smith as a driver on MOT-1001.",
      "Please add the Ford van to MOT-1001.",
      car,
    ])
    expect lines.filter(line => not line.starts_with("Request")) == [
      "MOT-1001 add driver: john smith",
      "Effective {day_sent}",
      "First #1 2027-01-04 ann@x Van",
      "Resent #2 2027-01-04 ann@x Van",
      "Resent #3 2027-01-04 ann@x Van",
      "Check #2 may be a different change: \"{younger}\"",
      "MOT-1001 add vehicle: ford",
      "Effective {day_sent}",
      "First #4 2027-01-04 ann@x Van",
      "Resent #5 2027-01-04 ann@x Van",
      "Check #5 may be a different change: \"{car}\"",
    ]
  })
}

test "a resend with no name or value is pointed out if the next sentence differs" with scenarios {
  with_tool(() => {
    expect entries([
      "Please change the annual mileage on MOT-1001. We now do 12,000 miles.",
      "Please change the annual mileage on MOT-1001. We now do 20,000 miles.",
      "Please add Lee Wu as a driver on MOT-1002. He starts with us soon.",
      "Please add Lee Wu as a driver on MOT-1002. I have heard nothing.",
    ])
      == [
        "MOT-1001 change: annual mileage",
        sent_on(4),
        "Check #2 may be a different change: \"We now do 20,000 miles.\"",
        "MOT-1002 add driver: lee wu",
        sent_on(6),
      ]
  })
}

test "an entry that's like an earlier one is pointed out, and both stay" with scenarios {
  with_tool(() => {
    write_file("book", "MOT-1001\nMOT-1002\nLIA-3003\n")
    bodies = [
      "Please add John Smith as a driver on MOT-1001.",
      "Can you add John Smith to MOT-1001 please?",
      "Please add Jane Smith as a driver on MOT-1001.",
      "Please add John Smith as a driver on MOT-1002.",
      "Please increase the limit on LIA-3003 from £2m to £5m.",
      "Please change the limit on LIA-3003 to £5m.",
      "Please increase the limit on LIA-3003 from £5m to £10m.",
    ]
    expect lines_of(report_on(daily(bodies)), [:counts, :section, :title, :check, :message]) == [
      "Read 7 messages: 7 endorsements, 0 to look at.",
      "ENDORSEMENTS",
      "LIA-3003  raise limit: 2000000 5000000",
      "LIA-3003  change limit: 5000000",
      "  Check      May be the same as \"raise limit: 2000000 5000000\".",
      "LIA-3003  raise limit: 5000000 10000000",
      "  Check      May be the same as \"change limit: 5000000\".",
      "MOT-1001  add driver: john smith",
      "MOT-1001  add: john smith",
      "  Check      May be the same as \"add driver: john smith\".",
      "MOT-1001  add driver: jane smith",
      "MOT-1002  add driver: john smith",
    ]
  })
}
