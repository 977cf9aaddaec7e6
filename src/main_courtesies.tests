// Courtesies, which are no part of a change.
import server/scenarios
import ./main_helpers { daily, day_sent, outcome, report_on, thanks_sam, with_tool, without }

test "a chaser that begins with a courtesy is a resend" with scenarios {
  with_tool(() => {
    mailbox = daily([
      thanks_sam,
      "Sorry to chase, but please add Lee Wu as a driver on MOT-1001.",
      "Further to my earlier email, could you add Lee Wu as a driver on MOT-1001?",
    ])
    expect without(report_on(mailbox), [:first, :resent]) == [
      "Read 3 messages: 1 endorsement, 0 to look at.",
      "ENDORSEMENTS",
      "MOT-1001 add driver: lee wu",
      "Effective {day_sent}",
      "Request \"{thanks_sam}\"",
    ]
  })
}

test "a chaser that ends with a courtesy is a resend" with scenarios {
  with_tool(() => {
    first = "Please add Lee Wu as a driver on MOT-1001 from 1 February, many thanks."
    mailbox = daily([
      first,
      "Please add Lee Wu as a driver on MOT-1001 from 1 February and send me the certificate.",
      "Please add Lee Wu as a driver on MOT-1001 when you get a chance, cheers Ann.",
    ])
    expect without(report_on(mailbox), [:first, :resent]) == [
      "Read 3 messages: 1 endorsement, 0 to look at.",
      "ENDORSEMENTS",
      "MOT-1001 add driver: lee wu",
      "Effective 2027-02-01, as asked",
      "Request \"{first}\"",
    ]
  })
}

test "courtesies at both ends are no part of a limit or an address" with scenarios {
  with_tool(() => {
    limit = "Hi Sam - hope you are well, could you raise the limit on LIA-3003 to 5m from 1 March, thanks."
    chaser =
      "Hey Sam can you raise the limit on LIA-3003 to 5m from 8 March and let me know the cost?"
    address = "Afternoon Sam, please change the address on HOM-2002 to 12 High Street, Leeds, "
      + "as discussed with Pat."
    mailbox = daily([limit, chaser, address])
    expect without(report_on(mailbox), [:first, :resent]) == [
      "Read 3 messages: 2 endorsements, 0 to look at.",
      "ENDORSEMENTS",
      "HOM-2002 change address: 12 high street leeds",
      "Effective 2027-01-06, the date of the first message",
      "Request \"{address}\"",
      "LIA-3003 raise limit: 5000000",
      "Effective 2027-03-01, as asked",
      "Request \"{limit}\"",
      "Check #2 asks for 2027-03-08 instead.",
    ]
  })
}

test "the words after a courtesy stay in the change" with scenarios {
  with_tool(() => {
    expect outcome([
      "Further to my email about Lee Wu, please add him as a driver on MOT-1001.",
      "Further to my email about Jo Roe, please add her as a driver on MOT-1001.",
    ]) == ["MOT-1001 add driver: lee wu", "MOT-1001 add driver: jo roe"]
  })
}

test "a name or an address keeps a word that looks like a courtesy" with scenarios {
  with_tool(() => {
    expect outcome([
      "Please change the trading name on LIA-3003 to Hello Bar.",
      "Hiya Sam, please change the trading name on MOT-1001 to Cheers Bar.",
      "Please add Jo Dear as a driver on MOT-1001.",
      "Please change the address on HOM-2002 to 4 Dear Street.",
    ])
      == [
        "HOM-2002 change address: 4 dear street",
        "LIA-3003 change: trading name hello bar",
        "MOT-1001 change: trading name cheers bar",
        "MOT-1001 add driver: jo dear",
      ]
  })
}

test "a name that looks like a courtesy stays when a real one follows it" with scenarios {
  with_tool(() => {
    expect outcome([
      "Please change the address on HOM-2002 to 4 Morning Lane, York, thank you very much.",
      "Please add Hope Wells as a driver on MOT-1001, much appreciated.",
    ]) == ["HOM-2002 change address: 4 morning lane york", "MOT-1001 add driver: hope wells"]
  })
}

test "a lone word before \"please\" goes only if a driver is named after it" with scenarios {
  with_tool(() => {
    expect outcome([
      "Sam, please remove Jo Roe as a driver from MOT-1001.",
      "Stock, please raise the sum insured on LIA-3003 to 50,000.",
      "Lee, please add him as a driver on MOT-1001.",
    ])
      == [
        "LIA-3003 raise: stock sum insured 50000",
        "MOT-1001 remove driver: jo roe",
        "MOT-1001 add driver: lee",
      ]
  })
}
