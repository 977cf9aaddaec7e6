// The effective date that the report gives.
import server/scenarios
import ./main_helpers {
  add_van, day_sent, effective, entries, letter, report_lines, report_on, shown, unclear, with_tool,
}

test "a date that can't be read isn't replaced by the message's" with scenarios {
  with_tool(() => {
    expect report_on(letter("4 Jan 2027", "Add Jo from renewal", "MOT-1001"))
      .contains("Effective  unclear")
  })
}

test "timing that names no day is unclear, and isn't taken for no date" with scenarios {
  with_tool(() => {
    timing = each(
      "at the end of the month",
      "from the end of the month",
      "at month end",
      "at the end of the week",
      "this weekend",
      "in a fortnight",
      "after Easter",
      "on delivery",
      "when it is sold",
      "from then",
      "from 1 Febuary",
    )
    expect effective("Please remove AB12 CDE from MOT-1001 {timing}.") == unclear
    expect effective("Please remove AB12 CDE from MOT-1001.") == day_sent
  })
}

test "a day that's only part of the timing isn't the date" with scenarios {
  with_tool(() => {
    (timing, expected) = each(
      ("from the day after tomorrow", unclear),
      ("the day after tomorrow", unclear),
      ("a week today", unclear),
      ("a week on Monday", unclear),
      ("tomorrow", "2027-01-05, as asked"),
      ("on Monday", "2027-01-11, as asked"),
    )
    expect effective("Please add AB12 CDE to MOT-1001 {timing}.") == expected
  })
}

test "a date whose weekday doesn't fit is unclear" with scenarios {
  with_tool(() => {
    (day, expected) = each(
      ("Monday 2 February", unclear),
      ("Tuesday 2 February", "2027-02-02, as asked"),
      ("Fri 16th Jan", unclear),
      ("Monday 1 February 2027", "2027-02-01, as asked"),
    )
    expect effective("Please add AB12 CDE to MOT-1001 from {day}.") == expected
  })
}

test "a number or a name near a date doesn't change which day it is" with scenarios {
  with_tool(() => {
    add = "Please add AB12 CDE to MOT-1001"
    (body, expected) = each(
      ("{add} from 1 February (2019 model).", unclear),
      ("{add} from 1 February, 25 years old.", unclear),
      ("{add} from 1 March close of business.", "2027-03-01, as asked"),
      ("{add} (12/05/98).", day_sent),
      ("{add}. 3 March is when the MOT runs out.", unclear),
    )
    expect effective(body) == expected
    expect report_lines(["Please change the address on MOT-1001 to 3 Friday Street."])[..2]
      == ["MOT-1001 change address: 3 friday street", "Effective {day_sent}"]
  })
}

test "a date in a passing remark isn't the one that's asked for" with scenarios {
  with_tool(() => {
    add = "Please add AB12 CDE to MOT-1001"
    (body, expected) = each(
      ("{add}, the MOT runs out on 3 March.", unclear),
      ("{add} and call me tomorrow.", unclear),
      ("{add} as per your quote of 22 December.", unclear),
      ("As I said yesterday, please add AB12 CDE to MOT-1001.", unclear),
      ("{add} from 1 February, the MOT runs out on 3 March.", "2027-02-01, as asked"),
      ("{add} on 3 March.", "2027-03-03, as asked"),
      ("{add} and confirm by Friday.", day_sent),
    )
    expect effective(body) == expected
  })
}

test "a holiday isn't the date that's asked for" with scenarios {
  with_tool(() => {
    add = "Please add AB12 CDE to MOT-1001"
    expect effective("{add} today, I'm away from 5 March.") == unclear
    expect effective("{add} from 1 February, I'm away from 5 March.") == "2027-02-01, as asked"
    expect report_lines(["{add_van} Cover should start from 5 March."])[1]
      == "Effective 2027-03-05, as asked"

    remark = each("I'm away from 5 March, so Jo will cover.", "I am on holiday from 5 March.")
    expect report_lines(["{add_van} {remark}"]) == [
      "MOT-1001 add vehicle: AB12CDE",
      "Effective {day_sent}",
      "Request \"{add_van}\"",
      "First #1 2027-01-04 ann@x Van",
      "Check #1 is listed under TO LOOK AT.",
      shown(remark),
    ]
  })
}

test "a day after a courtesy's name isn't the date that's asked for" with scenarios {
  with_tool(() => {
    ending = each(
      " as discussed with Sam yesterday",
      " as mentioned with Sam yesterday",
      ", thanks Sam speak tomorrow",
    )
    expect effective("Please add AB12 CDE to MOT-1001{ending}.") == unclear
  })
}

test "temporary cover starts on its first day, or is unclear if that has no month" with scenarios {
  with_tool(() => {
    (timing, expected) = each(
      ("between 10 January and 24 January", "2027-01-10, as asked"),
      ("between 10/01/2027 and 24/01/2027", "2027-01-10, as asked"),
      ("from 10 January to 24 January", "2027-01-10, as asked"),
      ("from 10 to 24 January", unclear),
      ("between 10 and 24 January", unclear),
      ("from 10 through 24 January", unclear),
      ("on the 10th, 11th and 12th January", unclear),
      ("10th to 24th January", unclear),
    )
    expect effective("Please add AB12 CDE to MOT-1001 {timing}.") == expected
    expect report_lines(["Please add Lee Wu as a driver on MOT-1001 {timing}."])[..2]
      == ["MOT-1001 add driver: lee wu", "Effective {expected}"]
  })
}

test "an end date makes a removal's date unclear, and is ignored for an addition" with scenarios {
  with_tool(() => {
    (remove, add) = ("Please remove AB12 CDE from MOT-1001", "Please add AB12 CDE to MOT-1001")
    (body, expected) = each(
      ("{remove} but keep it covered until 31 January.", unclear),
      ("{remove} from 10 January until 31 January.", "2027-01-10, as asked"),
      ("{add} until 31 January.", day_sent),
      ("{add} two weeks from Monday.", unclear),
      ("{add} for two weeks from Monday.", "2027-01-11, as asked"),
    )
    expect effective(body) == expected
  })
}

test "a backdated request takes effect on the day that it's backdated to" with scenarios {
  with_tool(() => {
    remove = "Please remove AB12 CDE from MOT-1001"
    (rest, expected) = each(
      (" and backdate it to 1 January.", "2027-01-01, as asked"),
      (" backdated to 1 January.", "2027-01-01, as asked"),
      (" back-dated to 1 January.", "2027-01-01, as asked"),
      (" back dated to 1 January.", "2027-01-01, as asked"),
      (", backdating to 1 January.", "2027-01-01, as asked"),
      (" and backdate it to the date of sale.", unclear),
    )
    expect effective(remove + rest) == expected
    expect report_lines(["{remove}. Please backdate this to 1 January."]) == [
      "MOT-1001 remove vehicle: AB12CDE",
      "Effective 2027-01-01, as asked",
      "Request \"{remove}.\"",
      "First #1 2027-01-04 ann@x Van",
    ]
  })
}

test "\"back to\" a day is backdating" with scenarios {
  with_tool(() => {
    expect entries(["Please add AB12 CDE to MOT-1001 back to 1 January."])
      == ["MOT-1001 add vehicle: AB12CDE", "Effective 2027-01-01, as asked"]
  })
}

test "a time of day is no part of a name" with scenarios {
  with_tool(() => {
    (time, expected) = each(
      ("tomorrow morning", "Effective 2027-01-05, as asked"),
      ("this afternoon", "Effective {day_sent}"),
    )
    expect entries(["Please add Lee Wu as a driver on MOT-1001 {time}."])
      == ["MOT-1001 add driver: lee wu", expected]
  })
}

test "each change in a sentence or a list has its own day, if they're given several"
    with scenarios {
  with_tool(() => {
    (today, march) = ("Effective 2027-01-04, as asked", "Effective 2027-03-01, as asked")
    expect entries([
      "Please add AB12 CDE and LM56 NOP to MOT-1001 today, and XY34 ZZZ from 1 March.",
      "Please add these drivers to MOT-1002:\n- Jo Roe today\n- Al Bolt from 1 March",
      "Please add AB13 CDE to MOT-1002 and remove AB14 CDE from 1 March.",
    ])
      == [
        "MOT-1001 add vehicle: AB12CDE",
        today,
        "MOT-1001 add vehicle: LM56NOP",
        today,
        "MOT-1001 add vehicle: XY34ZZZ",
        march,
        "MOT-1002 add driver: jo roe al bolt",
        "Effective unclear: read the date in the message",
        "MOT-1002 add vehicle: AB13CDE",
        march,
        "MOT-1002 remove vehicle: AB14CDE",
        march,
      ]
  })
}

test "a new length of time is part of the change, and leaves the date as it's asked for"
    with scenarios {
  with_tool(() => {
    raise = "Please increase the indemnity period on MOT-1001 to"
    lines = report_lines([
      "{raise} 24 months from 1 February.",
      "{raise} 36 months from 1 March.",
      "{raise} 24 months with effect from 1 February.",
      "Please increase the foreign use on MOT-1001 to 90 days on 1 February.",
      "{raise} two years from tomorrow.",
    ])
    expect lines.filter(line => not line.starts_with("Request")) == [
      "MOT-1001 raise: indemnity period 24 months",
      "Effective 2027-02-01, as asked",
      "First #1 2027-01-04 ann@x Van",
      "Resent #3 2027-01-04 ann@x Van",
      "MOT-1001 raise: indemnity period 36 months",
      "Effective 2027-03-01, as asked",
      "First #2 2027-01-04 ann@x Van",
      "MOT-1001 raise: foreign use 90 days",
      "Effective 2027-02-01, as asked",
      "First #4 2027-01-04 ann@x Van",
      "MOT-1001 raise: indemnity period two years",
      "Effective 2027-01-05, as asked",
      "First #5 2027-01-04 ann@x Van",
      "Check May be the same as \"raise: indemnity period 24 months\".",
    ]
  })
}

test "a new date is part of the change, and isn't when it takes effect" with scenarios {
  with_tool(() => {
    change = "Please change the renewal date on MOT-1001 to"
    mailbox = letter("4 Jan 2027", "{change} 1 April.")
      + letter("8 Jan 2027", "{change} 1 May.")
      + letter("11 Jan 2027", "{change} 1 May.")
    expect report_on(mailbox) == """
      Read 3 messages: 2 endorsements, 0 to look at.

      ENDORSEMENTS

      MOT-1001  change: renewal 2027-04-01
        Effective  2027-01-04, the date of the first message
        Request    "{change} 1 April."
        First      #1  2027-01-04  ann@x  Change

      MOT-1001  change: renewal 2027-05-01
        Effective  2027-01-08, the date of the first message
        Request    "{change} 1 May."
        First      #2  2027-01-08  ann@x  Change
        Resent     #3  2027-01-11  ann@x  Change

      """
  })
}
