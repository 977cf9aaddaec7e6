import ./requests_helpers { all_of, expect_values_apart, findings_in, found, one_of }

const new_lengths = """
  24 months | 36 months | 24 days | 365 days | two years | a year | a fortnight | 1 week | 4 weeks
  eighteen months | twenty four months | 10 working days | 2 years 6 months
  90 days a year | a maximum of 60 days | about 30 days | 12 | 15
  """

test "each new length of time is a change of its own, and is never its timing" {
  wording = one_of("""
    Please increase the indemnity period on MOT-1001 to _#. | Reduce the waiting period to _#
    We need the foreign use changed to _#, thanks. | Change the renewal period from 6 months to _#
    Raise the excess to £500 and the time limit to _# | Raise the indemnity period by _#
    Replace the indemnity period with _#
    """)
  expect_values_apart(wording, all_of(new_lengths))
}

const new_days = "1 April | the 1st of May | 02/04/2027 | 1 April 2028 | Friday 2 July | 12/05/1990"

const new_rough_dates = """
  Monday | tomorrow | 31 February | the end of March | the end of April | the start of April
  mid April | mid May | the 15th | the 16th | next month | 1 April or 1 May | two weeks from Monday
  """

test "each new date is a change of its own, and is never its timing" {
  wording = one_of("""
    Please change the renewal date on MOT-1001 to _#. | Please change the renewal date to _#.
    Amend the expiry date to _# | We need the renewal changed to _#, thanks.
    Change Jo's start date to _# | Please correct Jo's date of birth on MOT-1001 to _#
    Change the renewal date on MOT-1001 from 1 March to _#
    Our renewal date is wrong, so please change it from 1 March to _#
    """)
  expect_values_apart(wording, all_of(new_days) + all_of(new_rough_dates))
}

test "a new value is kept, whatever it's for and wherever it is in the request" {
  expect_values_apart("Change the review to _#", all_of(new_days))
  expect found("Raise the limit to £2m and the period to 2 years and 3 months from 1 May")
    == ["MOT-1001 raise limit: 2000000 period 2 years 3 months on 2027-05-01"]
  expect found("Change the address to 1 High St and the renewal date to 1 April")
    == ["MOT-1001 change address: 1 high street renewal 2027-04-01"]
  expect found("Change the address to 1 High St and the review to 1 April")
    == ["MOT-1001 change address: 1 high street review 2027-04-01"]
  expect found("Add loss of rent for up to 24 months from 1 May")
    == ["MOT-1001 add: loss rent up 24 months on 2027-05-01"]
}

test "a new date needs no \"to\", if it's a date that's changed" {
  wording = one_of("""
    Please change the renewal date: _# | Please amend Jo's DOB _#
    Replace the expiry date with _#
    """)
  expect_values_apart(wording, all_of(new_days))
}

test "a new date is the same change however it's written" {
  written = one_of("1 April | the 1st of April 2027 | 01/04/27 | Thursday, April 1")
  expect found("Change the renewal date to {written}") == ["MOT-1001 change: renewal 2027-04-01"]
}

test "a new value can be in the next sentence" {
  wording = each("It should be _#.", "The new one is _#.")
  expect_values_apart("Change the renewal date. {wording}", all_of(new_days))
  expect_values_apart("Raise the indemnity period. {wording}", all_of("24 months | two years"))
  expect_values_apart("Raise the liability limit. {wording}", all_of("£2m | £5m"))
  expect_values_apart("Change the trading name. {wording}", all_of("Acme | Bolt"))
}

test "values that differ only in their currency or kind of vehicle are different" {
  expect_values_apart("Raise the excess to _#", all_of("£50 | $50 | €50 | 50% | £60"))
  expect_values_apart("Change the vehicle type to _#", all_of("van | a car | a lorry"))
}

test "a request's timing is never taken for its new value" {
  (change, label) = each(
    ("Raise the limit to £2m", "raise limit: 2000000"),
    ("Raise the limit by 50", "raise limit: by 50"),
    ("Raise the number of staff to 12", "raise: staff 12"),
    ("Change the driver to Jo", "change driver: jo"),
    ("Change the address: 1 High St", "change address: 1 high street"),
    ("Replace AB12 CDE with XY34 ZZZ", "replace: AB12CDE XY34ZZZ"),
  )
  for (timing, date) in [
    (" two weeks from Monday", " on ?"),
    (" by a week on Monday", " on ?"),
    (" from 10 January to 24 January", " on 2027-01-10"),
    (" to start on 1 February", " on 2027-02-01"),
    (", effective date to be 1 February", " on 2027-02-01"),
    (", date: 1 February", " on 2027-02-01"),
    (", further to Monday's call", ""),
    (". Please set the effective date to 1 February.", " on 2027-02-01"),
    (". Please set the effective date to two weeks from Monday.", " on ?"),
  ] {
    expect (timing, found(change + timing)) == (timing, ["MOT-1001 {label}{date}"])
  }
}

test "a new date for nothing in particular is shown, and makes no endorsement" {
  sentence =
    "Please change {each("it", "the date", "the start date", "the effective date")} to 1 May."
  expect found(sentence) == ["unread: {sentence}"]
}

test "a filler word that's part of a value tells it from another" {
  (wording, values) = each(
    ("Change the address to 12 _#", "Park Road | New Park Road | A Park Road | Park Drive | Park"),
    ("Change the address to 1 High St, _#", "Malden | New Malden"),
    ("Change the address to Flat _, 1 High St#", "A | B | I | "),
    ("Change the trading name to _ Ltd#", "Horizons | New Horizons"),
    ("Add Mrs _ Tran#", "A | I | An | My | Do | Van | "),
    ("Add drivers _ 25#", "over | under | aged"),
    ("Change the mileage to _ 5,000#", "over | under | above | below | "),
    (
      "Raise the excess _#",
      "from £250 to £500 | to £250 from £500 | to £250 | from £250 | by £250",
    ),
    ("Change the name _#", "from Lee to Roe | to Lee from Roe"),
  )
  expect_values_apart(wording, all_of(values))
}

test "a filler word outside a value leaves the change as it is" {
  (first, repeat) = each(
    ("Change the address to 12 Park Drive", "Change over to our new address: 12 Park Drive"),
    ("Add a new tow bar", "Add the tow bar"),
    ("Raise the excess to £500", "Raise the excess under MOT-1001 to 500"),
    ("Change the name from Lee to Roe", "Change our name over from Lee to Roe"),
    ("Add Jo Roe as a driver", "Add Jo Roe to drive"),
    ("Add Jo, she is a driver", "Add Jo, she'll drive it"),
  )
  expect findings_in(repeat).requests[0].change == findings_in(first).requests[0].change
}

const value_words = """
  change increase replace add remove it the renewal date dob to to from by with should be and , . -
  ( a end of 24 months 1 10th January Monday between through until back dated backdate MOT-1001 £
  """

test "any run of words about values is read, and different new days never make one change" (
  picks: List<u8>,
) {
  choices = value_words.words().list()
  rest = picks.map(pick => choices[Int(pick) % choices.size]).join(" ")
  _ = found(each("Please change ", "Remove Jo ", "") + rest)

  april = findings_in("Change the renewal date to 1 April 2027 {rest}").requests.first()
  may = findings_in("Change the renewal date to 1 May 2027 {rest}").requests.first()
  expect april is none or april?.change != may?.change
}
