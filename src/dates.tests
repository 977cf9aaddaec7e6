// This is a Thursday.
const today = Date { year: 2027, month: 1, day: 7 }

// Returns the role and the date, and any words that are left over.
fn reading(text: Str, calendar: Calendar = Calendar { today }) -> Text {
  all = words.split(text)
  phrase = read_at(all, 0, calendar) else return "no date"
  date = if phrase.date is some(date) { "{date}" } else { "unclear" }
  (["{phrase.role.name} {date}"] + all[phrase.end..]).join(" ")
}

test "the ways to write a date" {
  written = each(
    "1 March 2027",
    "1st of March",
    "the 1st March, 2027",
    "March 1, 2027",
    "Mar 1st",
    "Monday, 1 March",
    "Monday the 1st of March",
    "01/03/2027",
    "1.3.27",
    "1-Mar-27",
    "2027-03-01",
    "1/3",
    "9am on 1 March",
    "00:01 on 1 March",
  )
  expect reading("from {written}") == "start 2027-03-01"
}

test "the words before a date give its role" {
  lead_in =
    each("effective", "with effect from", "as of", "to start on", "Effective date:", "From:")
  expect reading("{lead_in} 1 March") == "start 2027-03-01"
  expect reading(each("on 1 March", "1 March", "by 1 March")) == "plain 2027-03-01"
  expect reading(each("until 1 March", "to 1 March", "email of 1 March")) == "unrelated 2027-03-01"
  expect reading(each("email from 1 March", "requested on 1 March")) == "unrelated 2027-03-01"
  expect reading("discussed, from 1 March") == "start 2027-03-01"
  expect reading(each("date of birth: 12/05/1990", "12/05/1990")) == "unrelated 1990-05-12"
}

test "the month can come first" {
  expect reading("03/01/2027", Calendar { today, is_month_first: true }) == "plain 2027-03-01"
  expect reading("2027-03-01", Calendar { today, is_month_first: true }) == "plain 2027-03-01"
}

test "a date with no year is the next one, unless one has just passed" {
  expect reading("20 December") == "plain 2026-12-20"
  expect reading("9 October") == "plain 2026-10-09"
  expect reading("8 October") == "plain 2027-10-08"
  expect reading("2 Jan", Calendar { today: Date { year: 2026, month: 12, day: 30 } })
    == "plain 2027-01-02"
}

test "relative dates count from the day the message was sent" {
  expect reading(each("from today", "effective immediately", "from now")) == "start 2027-01-07"
  expect reading("with immediate effect") == "start 2027-01-07"
  expect reading("tomorrow") == "plain 2027-01-08"
  expect reading(each("on Monday", "next Monday")) == "plain 2027-01-11"
  expect reading("Thursday") == "plain 2027-01-14"
  expect reading("last Thursday") == "plain 2026-12-31"
  expect reading("last Wednesday") == "plain 2027-01-06"
}

test "a date that names no day isn't guessed" {
  written = each("31 February", "13/13/2027", "renewal", "next month", "the 15th", "March")
  expect reading("from {written}") == "start unclear"
  expect reading("tomorrow", Calendar { today: Date { year: 9999, month: 12, day: 31 } })
    == "plain unclear"
}

test "words that aren't dates" {
  text =
    each("12 May Street", "1/3 High St", "may be", "from the policy", "for the 2nd van", "now", "")
  expect reading(text) == "no date"
}

test "any date reads back" (date: Date) {
  if date.year < 1900 or date.year > 2999 { return }
  month = time.month_names[date.month - 1]
  written = each("{date}", "{date.day}/{date.month}/{date.year}", "{date.day} {month} {date.year}")
  expect reading("from {written}") == "start {date}"
}

test "a year can have two digits" {
  expect reading("w.e.f. 1 March 28") == "start 2028-03-01"
  expect reading("1 March 12") == "plain 2027-03-01 12"
}

const timing_words = """
  from on the a two week weeks day month end of in next last after before or not until when as soon
  Monday tomorrow 1 2nd March Febuary Easter new year delivery w/c , between to at latest éé
  """

test "a phrase takes up some of the words, and no more than there are" (picks: List<u8>) {
  choices = words.split(timing_words)
  text = picks.map(pick => choices[Int(pick) % choices.size])
  for at in 0..text.size {
    if read_at(text, at, Calendar { today }) is some(phrase) { expect at < phrase.end <= text.size }
  }
}
