// Which words of a request give its date, and which make that unclear.
import time { Date }
import ./requests_helpers {
  all_of, date_asked, dates_asked, day_in_2027, expect_values_apart, found, one_of,
}

// Wherever a client may say when, the date has to be the one that's expected.
fn expect_timing(timing: Str, expected: Str) {
  for body in [
    "Please add AB12 CDE to MOT-1001 {timing}.",
    "{timing}, please add AB12 CDE.",
    "We need AB12 CDE added with effect from {timing}, thanks.",
    "Please add AB12 CDE. Cover should start {timing}.",
  ] {
    expect (body, date_asked(body)) == (body, expected)
  }
}

test "a day is the date only if it's the whole of the timing" {
  (day, date) = each(
    ("today", "2027-01-07"),
    ("tomorrow", "2027-01-08"),
    ("Monday", "2027-01-11"),
    ("next Friday", "2027-01-08"),
    ("1 March", "2027-03-01"),
    ("Monday the 1st of March", "2027-03-01"),
    ("01/03/2027", "2027-03-01"),
  )
  for whole in ["_", "9am on _", "_ at 9am", "_ before noon", "_ for a week", "_ until Easter"] {
    expect_timing(whole.replace("_", day), date)
  }

  expect date_asked("Please add AB12 CDE for a couple of weeks from {day}") == date
  longer = one_of("""
    the day after _ | the day before _ | a week _ | a week on _ | a fortnight from _
    3 working days after _ | two months from _ | 2 years from _ | the week of _ | week commencing _
    a year from _
    w/c _ | after _ | before _ | around _ | on or about _ | no earlier than _
    between _ and Easter | the end of _ | _ or later | _ or when it arrives | delivery or _
    _ at the earliest | _ next year | _ plus 2 days | a week before _ | within 7 days of _
    """)
  expect_timing(longer.replace("_", day), "?")
}

test "a weekday that's pinned down by other words isn't the next one" {
  longer = one_of("""
    _ week | _ fortnight | _ next week | _ morning of next week | next week from _
    the _ after next | the _ before Easter | the first _ in March | the last _ of the month
    the following _ | the 2nd _ | _ in two weeks | _ 18th | _, the 18th | _ 1 Febuary | Easter _
    bank holiday _ | a week last _
    """)
  expect_timing(longer.replace("_", each("Monday", "Fri")), "?")
}

test "timing that names no day is never taken for no date" {
  timing = one_of("""
    at the end of the month | by the end of the lease | at month end | at year-end
    at the start of the month | in the middle of the month | mid-March | on the first of the month
    on the last day of the month | this weekend | over the weekend | next quarter | the next day
    in a fortnight | in a couple of days | in 2 weeks' time | two weeks from now | after Easter
    at Christmas | in the new year | in the spring | on delivery | upon collection
    on the date of sale | on the day it arrives | when it arrives | once we have the keys
    as soon as it arrives | after the auction | before we collect it | from then | from that date
    on 1 Febuary | on Febuary 1st | on 1 Marhc | on 1Feb | on 1/2/202 | tommorow | on Wensday
    1 or 2 March | from 1 to 5 March | from 1/2 March | in two or three weeks | in 100 days
    from the first | on the twentieth | on his birthday | at half term
    """)
  expect_timing(timing, "?")
}

test "looser timing counts in the request's own sentence" {
  timing = one_of("""
    on the date it is sold | the moment it's sold | following the sale | on expiry | on Sat | later
    at a later date | in due course | within 7 days | effective TBC | but not until 1 March
    """)
  expect date_asked("Please add AB12 CDE to MOT-1001 {timing}") == "?"
}

test "words that only look like timing leave the date alone" {
  words = one_of("""
    when you can | when you get a chance | as soon as possible | at once | as before
    and let me know when it's done | and send the certificate once it's ready
    and confirm by the end of the week | until the end of the month | for two weeks
    for delivery work | (it's 3 years old) | (it's kept at Spring Cottage, Mill End)
    with 6 months of warranty | for its first year | or let me know if you can't
    as ours was written off after a crash
    """)
  expect date_asked("Please add AB12 CDE to MOT-1001 {words}") == ""
  expect date_asked("Please add AB12 CDE to MOT-1001 on 1 March {words}") == "2027-03-01"
  expect date_asked("Add AB12 CDE for 12 months on 1 March") == "2027-03-01"
  expect date_asked("Add AB12 CDE, 9,000 miles a year from 1 March") == "2027-03-01"
  expect found("Add Jo Day from 1 March") == ["MOT-1001 add: jo day on 2027-03-01"]
  expect found("Change the address from 1 Marsh View to 2 Easter Road")
    == ["MOT-1001 change address: 1 marsh view 2 easter road"]
  expect found("Let me know when it's done. Enjoy the weekend. Best wishes for the New Year.") == []
}

test "dates that go to several things respectively are unclear" {
  things = each("AB12 CDE and XY34 ZZZ", "Jo and Al")
  asked = dates_asked("Add {things} {each("from", "on")} 1 February and 1 March respectively")
  expect not asked.is_empty() and asked.all(date => date == :unclear)
}

test "a number after a date never moves it to another year" {
  number = one_of("""
    2019 model | 2025 Ford Transit | 2028 miles | 2000 miles a year | 25 years old | 26 ft long
    28 seats | 1995 cc
    """)
  for gap in [" ", ", ", " (", ". ", "\n"] {
    body = "Add AB12 CDE {each("from", "on")} 1 February{gap}{number}"
    expect (body, dates_asked(body) is [:unclear] or dates_asked(body) == [day_in_2027(2, 1)])
      == (body, true)
  }

  expect dates_asked("Add Jo from 1 February, 26, full licence") == [:unclear]
}

test "a year that's plainly one is read" {
  year = each(" 2028", ", 2028", " 28")
  rest = one_of(
    " | , thanks | please | until 1 May 2028 | to MOT-1001 | at 9am | 9am | and Al | onwards"
  )
  expect dates_asked("Add Jo from 1 February{year} {rest}")
    == [:on(Date { year: 2028, month: 2, day: 1 })]
  expect dates_asked("Add Jo from 1 February 2027 subject to price") == [day_in_2027(2, 1)]
}

test "a birth date with a short year is never the date" {
  year = each("45", "68", "90", "99", "04")
  expect dates_asked("Add Jo Roe ({each("12/05/", "12.5.", "12-May-")}{year})") == [:not_given]
  expect dates_asked("Add Jo Roe (12 May {year})") == [:unclear]
}

test "an address that looks like a day is part of the change, and isn't its timing" {
  expect_values_apart(
    "Change the address to _#",
    all_of("3 Friday Street | 3 Monday St | 3 Saturday Road | 12 May Gardens | 12 March Terrace"),
  )
  expect found("Change the address from 1/2 High Street to 12 May Gardens")
    == ["MOT-1001 change address: 1/2 high street 12 may gardens"]
  expect dates_asked(
    "Add Jo from {each("11 January", "Monday")} close of {each("business", "play")}"
  ) == [day_in_2027(1, 11)]
}

test "a word for a street doesn't hide the day before it" {
  day = each("Monday", "11/1", "11 January")
  rest = one_of("(road risks only) | for road use | with road rescue")
  expect dates_asked("Add AB12 CDE from {day} {rest}") == [day_in_2027(1, 11)]
  expect dates_asked("Add AB12 CDE from Monday - St Albans depot") == [day_in_2027(1, 11)]
}

const weekdays = """
  Monday Mon | Tuesday Tue Tues | Wednesday Wed Weds | Thursday Thu Thur Thurs | Friday Fri
  Saturday Sat | Sunday Sun
  """

test "a weekday beside a date leaves it as it is if it fits, and else makes it unclear" {
  // In February 2027, the first seven days are Monday to Sunday.
  (day, named) = (each(1..=7), each(1..=7))
  for name in all_of(weekdays)[named - 1].words() {
    for layout in all_of("""
      _ # February | _, the #th of Feb 2027 | _ Feb # | _ 0#/02/2027 | # February (_) | # February, _
      _ morning, # February
      """) {
      for lead in ["from", "on"] {
        body = "Please add AB12 CDE {lead} {layout.replace("_", name).replace("#", "{day}")}."

        // "From Sat" is unclear whatever follows it.
        is_vague = name is "Sat" | "Sun" and lead == "from" and layout.starts_with("_")
        expected = if day == named and not is_vague { day_in_2027(2, day) } else { :unclear }
        expect (body, dates_asked(body)) == (body, [expected])
      }
    }
  }
}

test "today and tomorrow have to fit their weekday too" {
  expect date_asked("Add AB12 CDE from {each("tomorrow (Monday)", "today, Friday")}") == "?"
  expect date_asked("Add AB12 CDE from tomorrow (Friday)") == "2027-01-08"
}

test "a weekday that's about something else leaves the date alone" {
  rest = one_of("""
    , Tuesday to Friday only | , Saturday and Sunday | to Friday 5 February | - Friday 5 February
    and confirm by Friday | , Friday is my day off
    """)
  expect date_asked("Add AB12 CDE from 1 February {rest}") == "2027-02-01"
  expect date_asked("Add AB12 CDE, bought on Friday, on 1 February") == "2027-02-01"
}
