// Reads a date as a client writes it, such as "from Monday 1st March" or "on 01/03/27".
import time { Date }
import ./vocabulary
import ./words { word_at }

part vague_dates

// What a date's words are read against: the day they were sent, and how to take 01/03/2027.
pub data Calendar { today: Date, is_month_first: Bool = false }

// What the words before a date say about it.
pub type Role =
  | start      // "from 1 March"
  | plain      // "on 1 March"
  | unrelated  // "born 1 March 1990", "until 5 March"
  | aside      // "the MOT runs out on 1 March", which only the whole sentence shows

pub data Phrase {
  role: Role,
  date: Date?,               // None for "31 February" or "from renewal", which name no day.
  is_relative: Bool,         // As "today" is.
  is_between: Bool = false,  // "between 1 March and 5 March" starts on its first day.
  birth: Text? = none,       // Its one spelling, if it's a birth date.
  end: Int,                  // The position of the first word after it.
}

// The date from which a client wants a change.
pub type Asked = not_given | on(Date) | unclear

// Picks the date that's asked for among those in a request. "From 1 March" beats "on 1 March",
// which beats a bare "today". If the best ones disagree, there's no telling.
pub fn choose(phrases: [Phrase]) -> Asked {
  best = phrases.filter(each => rank(each) > 0).max_by(rank) else return :not_given
  is_disputed = phrases.any(each => rank(each) == rank(best) and each.date != best.date)
  if best.date is some(date) and not is_disputed { :on(date) } else { :unclear }
}

fn rank(phrase: Phrase) -> Int {
  match phrase.role {
    :start => 3
    :plain => if phrase.is_relative { 1 } else { 2 }
    :unrelated | :aside => 0
  }
}

// Reads the date that begins at this word, along with the words that lead in to it.
pub fn read_at(text: [Text], at: Int, calendar: Calendar) -> Phrase? {
  phrase = try read_as_written(text, at, calendar)

  // Backdating always asks for a start, and "backdated to Friday" can't mean the next one.
  if text[at..phrase.end].find("backdated") is some(offset)
      and asks_to_backdate(text, at + offset) {
    is_past = phrase.role == :start and phrase.date is some(date) and date <= calendar.today
    return Phrase { ..phrase, role: :start, date: if is_past { phrase.date } else { none } }
  }

  // As in "add Jo Roe (12/05/1990)".
  is_long_past = phrase.date is some(date) and time.days_between(date, calendar.today) > 366
  role = if phrase.role == :plain and is_long_past { Role.unrelated } else { phrase.role }
  Phrase { ..phrase, role, birth: birth_at(text, at, phrase, calendar.today) }
}

// No one younger is a driver.
const min_driver_age = 15

// A birth date is called one, or else stands by itself and is long ago.
fn birth_at(text: [Text], at: Int, phrase: Phrase, today: Date) -> Text? {
  if phrase.role == :start { return none }
  from = min(past_lead_in(text, at), phrase.end)
  is_long_ago = phrase.date is some(date) and today.year - date.year >= min_driver_age
  is_birth = text[at..from].any(word => says_birth(word))
    or (word_at(text, at - 1) == "in" and says_birth(word_at(text, at - 2)))
    or (is_long_ago and (from == at or text[..at].last_items(6).any(word => says_birth(word))))
  if not is_birth { return none }
  if phrase.date is some(date) { "{date}" } else { text[from..phrase.end].join(" ") }
}

pub fn says_birth(word: Str) -> Bool { word is "born" | "dob" | "birth" | "birthday" }

fn read_as_written(text: [Text], at: Int, calendar: Calendar) -> Phrase? {
  (role, from) = lead_in(text, at)
  if is_postponed(text, at) { return vague_phrase(text, at + 1, calendar, :plain) }
  if role == :plain and period_between(text, from, calendar) is some(period) { return period }
  if one_day(text, from, calendar, role) is some(day) {
    is_whole = word_at(text, at - 1) != "or" and not goes_on(text, day)
    if is_whole { return day }
    return Phrase { ..vague_phrase(text, day.end, calendar, role), is_relative: day.is_relative }
  }

  // A starting word carries over a few more, as in "starting no later than Monday".
  for opening in from..from + 3 {
    if vague_opening(text, opening, calendar, role, has_lead_in: opening > at) is some(opened) {
      return vague_phrase(text, opened, calendar, role)
    }

    if role != :start or not leads_to_vague(word_at(text, opening)) { break }
  }

  none
}

// "Between 1 March and 5 March" is read as "from 1 March to 5 March" is.
fn period_between(text: [Text], at: Int, calendar: Calendar) -> Phrase? {
  if word_at(text, at) != "between" { return none }
  if word_at(text, at - 1) is "time" | "sometime" | "anytime" | "point" { return none }
  from = past_lead_in(text, at + 1)
  if days_end(text, from, calendar) is some(end) {
    return Phrase { role: :start, date: none, is_relative: false, is_between: true, end }
  }

  first = try one_day(text, from, calendar, :start)
  if word_at(text, first.end) != "and" { return none }
  to = past_lead_in(text, first.end + 1)
  end = match one_day(text, to, calendar, :start) {
    some(last) => if goes_on(text, last) { return none } else { last.end }
    none => if is_day_of_month(word_at(text, to)) { to + 1 } else { return none }
  }

  Phrase { ..first, is_between: true, end }
}

fn one_day(text: [Text], from: Int, calendar: Calendar, role: Role) -> Phrase? {
  // In "Monday the 1st of March", the weekday only has to fit.
  first = word_at(text, from)
  if is_weekday(first) or first is "today" | "tomorrow" {
    for at in from + 1..=from + 3 {
      if calendar_date(text, at, calendar, role) is some(phrase) {
        return checked(phrase, text, at)
      }

      if not follows_weekday(word_at(text, at)) { break }
    }
  }

  phrase = try (calendar_date(text, from, calendar, role)
    else relative_date(text, from, calendar.today, role))
  if phrase.is_relative and first is not ("today" | "tomorrow") { return phrase }
  checked(phrase, text, from)
}

fn follows_weekday(word: Str) -> Bool { word is "," | "the" or vocabulary.is_part_of_day(word) }

// The phrase's day begins at this word. It names none if the weekday on either side doesn't fit.
fn checked(phrase: Phrase, text: [Text], at: Int) -> Phrase {
  date = phrase.date else return phrase
  before = text[..at].last_items(3).last_where(word => not follows_weekday(word)) else ""
  named = [
    if phrase.is_relative { none } else { any_weekday(before) },
    weekday_after(text, phrase.end),
  ]
  fits = named.all(day => day is none or day == date.weekday())
  if fits { phrase } else { Phrase { ..phrase, date: none } }
}

// The weekday of "2 February (Monday)", but not of "1 February, Tuesday to Friday only".
fn weekday_after(text: [Text], end: Int) -> Int? {
  at = if word_at(text, end) == "," { end + 1 } else { end }
  stands_alone = word_at(text, at + 1) is "" | "," | "and" | "to" | "until" | "please" | "thanks"
    and any_weekday(word_at(text, at + 2)) is none
  if stands_alone { any_weekday(word_at(text, at)) } else { none }
}

// These short forms are only known beside a date, since they may be other words or names.
table any_weekday(word: Str) -> Int? {
  "weds" => 3
  "thur" => 4
  "sat"  => 6
  "sun"  => 7
  else   => weekday(word)
}

// Returns where the date itself begins, in a phrase that begins at this word.
pub fn past_lead_in(text: [Text], at: Int) -> Int { lead_in(text, at).1 }

// This is room for "with an effective date of midnight on the".
const max_lead_in = 10

// Returns the role that the words at this position would give a date, and where it would begin.
fn lead_in(text: [Text], at: Int) -> (Role, Int) {
  var role: Role = if word_at(text, at) == "to" { :unrelated } else { :plain }
  var from = at
  while from < at + max_lead_in {
    (word, next) = (word_at(text, from), word_at(text, from + 1))
    if word == "immediate" and next == "effect" { return (:start, from) }
    if word == "backdated" {
      role = if asks_to_backdate(text, from) { :start } else { :unrelated }
      from += backdated_object_size(text, from + 1)
    } else if says_start(word) or (word == "as" and next is "of" | "at") {
      is_about_mail = word == "from" and word_at(text, from - 1) is "email" | "letter" | "call"
      role = if is_about_mail { :unrelated } else { :start }
    } else if says_unrelated(word) or (word == "requested" and next == "on") {
      role = :unrelated
    } else if not leads_in(word) or (word == "," and (from == at or leads_in(next))) {
      break
    }

    from += 1
  }

  (role, from)
}

fn says_start(word: Str) -> Bool {
  word is "from" | "effective" | "effect" | "wef" | "start" | "starts" | "starting" | "beginning"
    | "commence" | "commencing"
}

// Whether this word speaks of backdating, and doesn't turn it down as "no need to backdate" does.
pub fn asks_to_backdate(text: [Text], at: Int) -> Bool {
  word_at(text, at) == "backdated"
    and text[..at].last_items(4)
        .last_where(word => word is not ("be" | "to" | "need" | "it" | "for"))
      is not some("not" | "no" | "cannot" | "never" | "without" | "unable")
}

// How many words say what's backdated, as "it" and "the removal" do.
fn backdated_object_size(text: [Text], at: Int) -> Int {
  (word, next) = (word_at(text, at), word_at(text, at + 1))
  if word is "the" | "this" | "that" | "these" | "both" | "our" | "my" | "his" | "her" | "its"
      and next is "change" | "changes" | "removal" | "addition" | "cover" | "endorsement"
        | "amendment" | "cancellation" | "request" | "policy" | "increase" | "reduction" {
    return 2
  }

  if word is "it" | "this" | "that" | "them" | "these" | "both" | "cover" | "removal" {
    1
  } else {
    0
  }
}

fn says_unrelated(word: Str) -> Bool {
  word is "born" | "dob" | "birth" | "until" | "till" | "ending" | "ends" | "expires" | "expiry"
    | "dated" | "sent" | "email" | "letter" | "call" | "discussed" | "since" | "passed" | "bought"
    | "purchased" | "registered" | "issued" | "confirm" | "know" | "reply"
}

// A time of day is passed over, as in "from 9am on 1 March".
fn leads_in(word: Str) -> Bool {
  word is "on" | "of" | "at" | "the" | "to" | "by" | "for" | "with" | "date" | "is" | "be" | ","
    or is_clock_time(word)
}

fn is_clock_time(word: Str) -> Bool {
  word is "midnight" | "noon" | "midday"
    or (words.has_digit(word) and (word.has(':') or word.ends_with("am") or word.ends_with("pm")))
}

const numeric_separators = ascii_set("/-.")

fn calendar_date(text: [Text], at: Int, calendar: Calendar, role: Role) -> Phrase? {
  word = word_at(text, at)
  if word.split_in(numeric_separators) is [first, second, third] {
    (year, month, day) = try joined_date(first, second, third, calendar)
    return Phrase { role, date: Date.of(year, month, day), is_relative: false, end: at + 1 }
  }

  (month, day, after) = try day_and_month(text, at, calendar, role)

  // A Scottish flat is "1/2 High Street".
  is_flat =
    word.has('/') and not vocabulary.is_filler(word_at(text, after)) and is_street(text, after + 1)
  if is_flat or is_street(text, after) { return none }

  nearest = next_near(calendar.today, month, day)
  has_comma = word_at(text, after) == ","
  year_at = if has_comma { after + 1 } else { after }
  year_word = word_at(text, year_at)
  stands_alone = may_follow_year(word_at(text, year_at + 1))
  year = full_year(year_word) else near_short_year(year_word, calendar.today) else {
    // "12 May 90" may be a birth date, if the number is no hour.
    is_no_hour = small(year_word) is some(number) and (number > 24 or year_word.starts_with("0"))
    date = if is_no_hour and stands_alone and not has_comma and role == :plain {
      none
    } else {
      nearest
    }

    return Phrase { role, date, is_relative: false, end: after }
  }

  // The number may count something else, as in "1 February, 2019 model" and "1 February, 26".
  date = Date.of(year, month, day)
  is_year = date == nearest
    or role == :unrelated
    or (stands_alone and (year_word.size == 4 or not has_comma))
  if is_year {
    Phrase { role, date, is_relative: false, end: year_at + 1 }
  } else {
    Phrase { role, date: none, is_relative: false, end: after }
  }
}

fn may_follow_year(word: Str) -> Bool {
  word is "" | "or" | "onwards" | "until" | "till" | "til" | "through" | "inclusive"
    or says_start(word)
    or is_clock_time(word)
    or vocabulary.opens_remark(word)
    or vocabulary.action_of(word) is not none
    or (vocabulary.is_filler(word) and word is not ("reg" | "registration" | "plate"))
}

// Reads the parts of 2027-03-01, 01/03/2027, 1.3.27 or 1-Mar-27 as a year, a month and a day.
fn joined_date(first: Str, second: Str, third: Str, calendar: Calendar) -> (Int, Int, Int)? {
  if full_year(first) is some(year) { return (year, try small(second), try small(third)) }
  year = try (full_year(third) else short_year(third, calendar.today))
  if month_named(second) is some(month) { return (year, month, try small(first)) }
  (month, day) = calendar.month_and_day(try small(first), try small(second))
  (year, month, day)
}

fn Calendar.month_and_day(self, first: Int, second: Int) -> (Int, Int) {
  if @is_month_first { (first, second) } else { (second, first) }
}

// Returns the month, the day and the position after them.
fn day_and_month(text: [Text], at: Int, calendar: Calendar, role: Role) -> (Int, Int, Int)? {
  word = word_at(text, at)
  if month_named(word) is some(month) {
    return (month, try day_number(word_at(text, at + 1)), at + 2)
  }

  if day_number(word) is some(day) {
    month_at = if word_at(text, at + 1) == "of" { at + 2 } else { at + 1 }
    return (try month_named(word_at(text, month_at)), day, month_at + 1)
  }

  // Without "from" or "on", 1/3 is likelier to be a flat or a fraction.
  if role != :start and word_at(text, at - 1) != "on" { return none }
  (first, some(second)) = word.cut('/') else return none
  (month, day) = calendar.month_and_day(try small(first), try small(second))
  (month, day, at + 1)
}

// A date with no year is the next such day, unless there was one in the last 90 days.
fn next_near(today: Date, month: Int, day: Int) -> Date? {
  for year in today.year - 1..=today.year + 1 {
    if Date.of(year, month, day) is some(date) and time.days_between(date, today) <= 90 {
      return date
    }
  }

  none
}

fn relative_date(text: [Text], at: Int, today: Date, role: Role) -> Phrase? {
  (days, size) = match (word_at(text, at), word_at(text, at + 1)) {
    ("today" | "immediately" | "asap", _) => (0, 1)
    ("now", _) if role == :start => (0, 1)
    ("immediate", "effect") => (0, 2)
    ("tomorrow", _) => (1, 1)
    ("yesterday", _) => (-1, 1)
    ("last", name) => (-1 - (today.weekday() - 1 - try weekday(name)).floor_mod(7), 2)
    ("next" | "this", name) => (days_until(try weekday(name), today), 2)
    (_, "street") => return none
    (_, _) if is_street(text, at + 1) and small(word_at(text, at - 1)) is not none => return none
    (name, _) => (days_until(try weekday(name), today), 1)
  }

  Phrase { role, date: today.plus_days(days), is_relative: true, end: at + size }
}

fn days_until(day_of_week: Int, today: Date) -> Int {
  1 + (day_of_week - today.weekday() - 1).floor_mod(7)
}

// "Close of business" and "road risks" are no streets.
fn is_street(text: [Text], at: Int) -> Bool {
  word_at(text, at) is "street" | "st" | "road" | "rd" | "lane" | "avenue" | "close" | "way"
      | "gardens" | "terrace" | "crescent" | "grove"
    and word_at(text, at + 1) is not ("of" | "risk" | "risks" | "use" | "rescue")
}

fn small(word: Str) -> Int? {
  if word.size <= 2 { word.parse_digits(10).map(n => Int(n)) } else { none }
}

fn full_year(word: Str) -> Int? {
  if word.size != 4 or not (word.starts_with("19") or word.starts_with("2")) { return none }
  word.parse_digits(10).map(n => Int(n))
}

// 12/05/90 is a birth date, and no one asks for cover ten years ahead.
fn short_year(word: Str, today: Date) -> Int? {
  if word.size != 2 { return none }
  year = 2000 + try small(word)
  if year > today.year + 10 { year - 100 } else { year }
}

// Two digits after "1 March" could be anything, unless they're close to this year's.
fn near_short_year(word: Str, today: Date) -> Int? {
  year = try short_year(word, today)
  if (year - today.year).abs() <= 2 { year } else { none }
}

pub fn is_day_of_month(word: Str) -> Bool { day_number(word) is some(1..=31) }

fn day_number(word: Str) -> Int? {
  small(
    word.strip_suffix("st")
      else word.strip_suffix("nd")
      else word.strip_suffix("rd")
      else word.trim_suffix("th")
  )
}

pub fn is_weekday(word: Str) -> Bool { weekday(word) is not none }

pub fn names_day_or_month(word: Str) -> Bool {
  is_weekday(word) or month_named(word) is not none or is_season(word)
}

table month_named(word: Str) -> Int? {
  "january" or "jan"             => 1
  "february" or "feb"            => 2
  "march" or "mar"               => 3
  "april" or "apr"               => 4
  "may"                          => 5
  "june" or "jun"                => 6
  "july" or "jul"                => 7
  "august" or "aug"              => 8
  "september" or "sep" or "sept" => 9
  "october" or "oct"             => 10
  "november" or "nov"            => 11
  "december" or "dec"            => 12
  else                           => none
}

table weekday(word: Str) -> Int? {
  "monday" or "mon"              => 1
  "tuesday" or "tue" or "tues"   => 2
  "wednesday" or "wed"           => 3
  "thursday" or "thu" or "thurs" => 4
  "friday" or "fri"              => 5
  "saturday"                     => 6
  "sunday"                       => 7
  else                           => none
}
