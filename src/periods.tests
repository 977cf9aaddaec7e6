import ./dates { Asked }
import ./requests_helpers { all_of, date_asked, dates_asked, day_in_2027, found, one_of }

const last_days =
  "24 January | the 24th of January | Sunday 24th January | 24/01/2027 | 5pm on 24 Jan"

// Wherever a client may give a period of cover, the date has to be the one that's expected.
fn expect_period(period: Str, expected: Str) {
  for body in [
    "Please add AB12 CDE to MOT-1001 {period}.",
    "{period}, please add AB12 CDE.",
    "We need AB12 CDE added {period}, thanks.",
  ] {
    expect (body, date_asked(body)) == (body, expected)
  }
}

test "a period starts on its first day" {
  (first, date) = each(
    ("10 January", "2027-01-10"),
    ("Sunday the 10th of January", "2027-01-10"),
    ("10/01/2027", "2027-01-10"),
    ("9am on 10 January", "2027-01-10"),
    ("today", "2027-01-07"),
    ("tomorrow", "2027-01-08"),
    ("Monday", "2027-01-11"),
  )
  for last in all_of(last_days) {
    for period in all_of("""
      between _ and # | from _ to # | from _ through # | _ until # | _ through # | _ til #
      _ up to and including # | _ for two weeks to end on #
      """) {
      expect_period(period.replace("_", first).replace("#", last), date)
    }

    expect date_asked("Add AB12 CDE. We need cover between {first} and {last}.") == date
  }
}

test "a period whose first day has no month is unclear, and is no part of the change" {
  period = one_of("""
    between 10 and _ | between the 10th and _ | from 10 to _ | from 10 through _ | from 10 thru _
    from the 10th until _ | 10th to _ | 10 to _ | 10th through to _ | 10 - _ | from 10 - _
    on the 22nd, 23rd and _ | on 22, 23 & _ | for the 23rd and _ | Saturday 23rd and _
    between Sunday 10th and _ | from the 30th to _ | from 10 up to and including _
    """)
  for last in all_of(last_days)[..4] {
    expect_period(period.replace("_", last), "?")
    expect found("Add Jo to MOT-1001 {period.replace("_", last)}") == ["MOT-1001 add: jo on ?"]
  }
}

test "a period's last day is never its date, whatever comes before it" {
  period = one_of("""
    between Christmas and _ | between delivery and _ | between the sale and _ | between then and _
    tomorrow - _ | Monday - _ | tomorrow and _ | Saturday and _
    10 January - _ | until Lee leaves on _ | until close of business on _ | until renewal on _
    for two weeks ending on _ | with the last day on _ | until the end of the month, _
    """)
  for last in all_of(last_days)[..4] {
    body = "Please add AB12 CDE to MOT-1001 {period.replace("_", last)}."
    expect (body, date_asked(body)) == (body, "?")
  }
}

test "a dash between two days doesn't make one day of them" {
  (first, date) = each(("today", "2027-01-07"), ("Monday", "2027-01-11"))
  expect date_asked("Add AB12 CDE from {first} - 24 January") == "?"
  expect date_asked("Add AB12 CDE from {first} - Sunday 24 January") == date
}

test "a period with a hyphen and no spaces is unclear, and isn't taken for no date" {
  period = one_of("""
    10 January-24 January | 10th Jan–24th Jan | Monday-24 January | tomorrow-24 January
    10/01/2027-24/01/2027 | 10 January-24/01/2027
    """)
  lead = each("", "from ")
  expect_period(lead + period, "?")
  expect found("Add Jo to MOT-1001 {lead}{period}") == ["MOT-1001 add: jo on ?"]
}

const end_words = """
  until | till | til | to | up to | through | thru | up to and including | to end on | expiring on
  ending | with an end date of | finishing
  """

test "an end date by itself is ignored" {
  end = "{one_of(end_words)} {each("24 January", "Sunday 24th January", "24/01/2027")}"
  expect date_asked("Please add AB12 CDE to MOT-1001 {end}.") == ""
}

test "the words that lead to an end date are no part of the change" {
  end = "{one_of(end_words + " | up until | through to | to cease on")} 24 January"
  expect found("Please add Jo to MOT-1001 {end}.") == ["MOT-1001 add: jo"]
  expect found("Please add Jo from 10 January {end}.") == ["MOT-1001 add: jo on 2027-01-10"]
  expect found("Change the address to 1 Mile End {end}.") == ["MOT-1001 change address: 1 mile end"]
}

test "a day that only looks like the end of a period is still the date" {
  body = one_of("""
    Add Jo today, 7 January | Add Jo today - 7 January | Add Jo today, Thursday 7 January
    Add Jo this week, 7 January | Add Jo until further notice, on 7 January
    Add Jo at renewal on 7 January | Change the address to 4 Mill End on 7 January
    Add Unit 4 on 7 January | Add Jo between now and Friday | Add Jo between January 7 and 24
    Swap the cover between AB12 CDE and XY34 ZZZ on 7 January
    Add Jo from today, as I'm away between 10 January and 24 January
    """)
  listed = found(body)
  expect listed.size == 1 and listed[0].ends_with(" on 2027-01-07")
}

test "a period in a remark or another sentence is treated as other timing is" {
  expect date_asked("Add AB12 CDE, I'm away between 10 January and 24 January") == "?"
  expect date_asked("Add AB12 CDE. We need cover between 10 and 24 January.") == "?"
  expect found("Add Unit 4 until 24 January") == ["MOT-1001 add: unit 4"]
  other = each("I'm away between 10 January and 24 January.", "Al should finish on 24 January.")
  expect found("Add Jo. {other}") == ["MOT-1001 add: jo", "unread: {other}"]
}

const end_dates = """
  until 31 January | till Friday | to 31/01/2027 | up to the 31st | through 31 January
  until the end of the month | until renewal | until March | until 5 pm on 31 January
  up to and including 31 January | to end on 31 January | as the lease expires on 31 January
  """

test "an end date in a removal's sentence or the next makes it unclear, unless it has a date" {
  end = one_of(end_dates)
  for layout in all_of("""
    _ but keep it covered # | _, it needs cover # | _. Keep it covered #. | _. It's needed #. Thanks.
    """)
      + ["_.\n\nKeep it covered #."] {
    for (request, asked) in [
      ("Please remove AB12 CDE from MOT-1001", Asked.unclear),
      ("We need Jo removed", Asked.unclear),
      ("Please take AB12 CDE off", Asked.unclear),
      ("Please remove the van. Its reg is AB12 CDE", Asked.unclear),
      ("Please remove AB12 CDE from 10 January", day_in_2027(1, 10)),
      ("Please remove AB12 CDE, backdated to 1 January", day_in_2027(1, 1)),
    ] {
      body = layout.replace("_", request).replace("#", end)
      expect (body, dates_asked(body)) == (body, [asked])
    }
  }

  expect dates_asked("Remove AB12 CDE. Keep it covered {end}. This is effective from 1 May.")
    == [day_in_2027(5, 1)]
  expect dates_asked("Remove AB12 CDE on 1 May. It's covered {end}.") == [day_in_2027(5, 1)]
  expect dates_asked("Remove AB12 CDE. It's in the yard. Al is away {end}.") == [:not_given]
  expect dates_asked("Al is away {end}. Remove AB12 CDE.") == [:not_given]
  other = each("Add AB12 CDE", "Raise the limit to £2m", "Change the address to 1 High St")
  expect dates_asked("{other}. We need it {end}.") == [:not_given]
}

test "a period in the next sentence has an end date, even if its first day has no month" {
  period = one_of("from 10 to 24 January | 10th through 24 January | between 10 and 24 January")
  expect found("Remove AB12 CDE. Add XY34 ZZZ {period}.")
    == ["MOT-1001 remove vehicle: AB12CDE on ?", "MOT-1001 add vehicle: XY34ZZZ on ?"]
}

test "an end date only unsettles the removals near it" {
  expect dates_asked("Remove AB12 CDE and add XY34 ZZZ until 31 January") == [:unclear, :not_given]
  expect dates_asked("AB12 CDE is needed until 31 January. Please remove it.") == [:unclear]
  expect dates_asked("Remove AB12 CDE but keep it covered until it's sold") == [:unclear]
}

test "a birth date, a remark or a condition in its own sentence leaves a removal's date alone" {
  rest = one_of("""
    , born 1 May 1990 | and confirm by Friday | , further to Monday's call | until further notice
    . She passed her test on 1 May. | . Do nothing until she leaves. | . The lease is ending.
    """)
  expect dates_asked("Please remove Jo {rest}") == [:not_given]
}
