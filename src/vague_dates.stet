// Finds timing that isn't just one day, such as "a week on Monday" or "at month end". The client
// asks for a date, but a person has to work out which.
part of dates

// Takes in the rest of the timing, so that no day in it is later read by itself.
fn vague_phrase(text: [Text], opened: Int, calendar: Calendar, role: Role) -> Phrase {
  var end = opened, at = opened
  loop {
    if one_day(text, at, calendar, :plain) is some(day) {
      // "At renewal on 1 March" goes on to say which day it means.
      if at > end and not day.is_relative and leads_to_day(word_at(text, at - 1)) { break }
      end = day.end
    } else if is_timing_word(text, at) {
      end = at + 1
    } else if not is_link(word_at(text, at)) {
      break
    }

    at = max(at + 1, end)
  }

  Phrase { role, date: none, is_relative: true, end }
}

fn is_timing_word(text: [Text], at: Int) -> Bool {
  (word, next) = (word_at(text, at), word_at(text, at + 1))
  is_unit(word)
    or is_season(word)
    or is_event(word)
    or is_misspelled(word)
    or month_named(word) is not none
    or word is "next" | "this" | "last" | "end" | "now" | "time" | "later" | "earlier"
    or (is_count(word) and (is_unit(next) or resembles_month(next)))
    or is_ordinal(word)
}

fn is_link(word: Str) -> Bool {
  leads_to_day(word) or word is "the" | "a" | "of" | "in" | "or" | "plus" | "after" | "before"
}

pub fn leads_to_day(word: Str) -> Bool {
  word is "on" | "from" | "starting" | "commencing" | "beginning"
}

fn leads_to_vague(word: Str) -> Bool {
  word is "or" | "no" | "not" | "earlier" | "later" | "early" | "late" | "in" | "over" | "upon"
    | "the" | "his" | "her" | "half" | "bank"
}

// "not until 1 March"
fn is_postponed(text: [Text], at: Int) -> Bool {
  word_at(text, at) is "until" | "till" and word_at(text, at - 1) is "not" | "wait"
}

// Whether the words after a day make it part of something longer, as in "tomorrow week".
fn goes_on(text: [Text], day: Phrase) -> Bool {
  after = word_at(text, day.end)
  is_set_off = after == "," or vocabulary.is_part_of_day(after)
  at = if is_set_off { day.end + 1 } else { day.end }
  (word, next) = (word_at(text, at), word_at(text, at + 1))
  is_alternative = word == "or" and next != "let" and not vocabulary.is_about_contact(next)
  if is_alternative or (word == "at" and word_at(text, at + 2) is "earliest" | "latest") {
    return true
  }

  if weekday(word_at(text, day.end - 1)) is not none and says_which(text, at) { return true }
  not is_set_off and match word {
    "plus" | "minus" => span_end(text, at + 1) is not none
    "next" | "last" => is_unit(next)
    "week" | "fortnight" => day.is_relative
    "in" => day.is_relative and span_end(text, at + 1) is not none
    else => month_named(word) is not none  // "1/2 March"
  }
}

// Whether the words after a weekday say which one it is, as "after next" and "the 18th" do.
fn says_which(text: [Text], at: Int) -> Bool {
  (word, next) = (word_at(text, at), word_at(text, at + 1))
  match word {
    "after" | "before" | "following" => not is_clock_time(next)
    "of" | "in" => is_timing_word(text, if next == "the" { at + 2 } else { at + 1 })
    "the" => day_number(next) is not none
    "last" => true
    else =>
      is_period(text, at, :plain) or (day_number(word) is not none and next is not ("am" | "pm"))
  }
}

// If vague timing begins at this word, returns the position after the words that show it.
fn vague_opening(text: [Text], at: Int, calendar: Calendar, role: Role, has_lead_in: Bool) -> Int? {
  if offset_end(text, at) is some(end) { return end }
  if opens_days(text, at, has_lead_in) and days_end(text, at, calendar) is some(end) { return end }
  if bound_end(text, at, calendar, has_lead_in) is some(end) { return end }
  if role == :start and opens_condition(text, at) { return at + 1 }
  if word_at(text, at) == "new" and is_occasion(text, at, role) { return at + 2 }
  if names_time(text, at, role, has_lead_in) { at + 1 } else { none }
}

// Whether the word makes something wait, as "when" does in "when it's sold" and not "when you can".
pub fn opens_condition(text: [Text], at: Int) -> Bool {
  (before, next) = (word_at(text, at - 1), word_at(text, at + 1))
  match word_at(text, at) {
    "when" | "whenever" | "upon" | "before" | "within" | "pending" => names_a_wait(text, at + 1)
    "once" => before != "at" and names_a_wait(text, at + 1)
    "as" => next == "soon" and names_a_wait(text, at + 3)
    "after" => before is not ("look" | "looks")
      and not text[at..].first_items(3).any(word => vocabulary.is_about_contact(word))
      and names_a_wait(text, at + 1)
    "later" | "shortly" => next is "" | "," | "and" | "on" | "please" | "date"
    "date" | "moment" => before == "the" and next is "it" | "he" | "she" | "we" | "i" | "that"
    "course" => before == "due"
    "expiry" | "sat" | "sun" => before is "on" | "at" | "from" | "this" | "next"

    // A starting word that no date was read after, as in "effective date: TBC".
    "effective" | "wef" | "starting" | "commencing" => next is not ("straight" | "right" | "as"
        | "at" | "when" | "once")
      and names_a_wait(text, at + 1)
    "backdated" => asks_to_backdate(text, at)
    else => false
  }
}

fn names_a_wait(text: [Text], at: Int) -> Bool {
  word = word_at(text, at)
  is_politeness = word == "you"
    and (word_at(text, at + 1) is "can" | "could" | "are"
      or word_at(text, at + 2) is "time"
      or word_at(text, at + 3) is "chance" | "moment" | "minute")
  not is_politeness
    and not is_clock_time(word)
    and word is not ("" | "," | "and" | "please" | "possible" | "convenient" | "done" | "again"
      | "more")
}

// "in a fortnight", "a week today", "two days after", "the week of"
fn offset_end(text: [Text], at: Int) -> Int? {
  word = word_at(text, at)
  if word == "w/c" { return at + 1 }
  if word is "in" | "next" {
    from = if word_at(text, at + 2) is "or" | "to" { at + 3 } else { at + 1 }
    end = span_end(text, from)
      else if is_unit(word_at(text, at + 2)) { at + 3 } else { return none }
    return if word_at(text, end - 1) == "years" { none } else { end }  // "No claims in 5 years"
  }

  // "Jo Day from 1 March" and "£50 per week from 1 March" have no offset.
  before = word_at(text, at - 1)
  is_bare_unit = is_unit(word) and (before == "the" or (word == "week" and before != "per"))
  end = span_end(text, at) else if is_bare_unit { at + 1 } else { return none }
  next = word_at(text, end)

  // Nor do "for two weeks from 1 March", "passed 2 years ago" or "6 months of driving".
  is_on_weekday = next == "on" and weekday(word_at(text, end + 1)) is not none
  if leads_to_day(next) and not is_on_weekday and is_duration(text, at) { return none }
  if word_at(text, end - 1) == "years" and next == "ago" { return none }
  if next == "of" and not is_bare_unit and not may_begin_day(word_at(text, end + 1)) { return none }
  if next is "later" | "earlier" | "time" { return end }
  is_offset = next is "after" | "before" | "prior" | "following" | "ago" | "of" | "ending"
    or (leads_to_day(next) and may_begin_day(word_at(text, end + 1)))
  if is_offset { end + 1 } else if may_begin_day(next) { end } else { none }
}

fn is_duration(text: [Text], at: Int) -> Bool {
  before =
    text[..at].last_items(5).filter(word => not is_count(word) and word is not ("the" | "next"))
  before is [.., "for" | "period" | "miles" | "aged" | "held"] | [.., "up", "to"]
}

fn may_begin_day(word: Str) -> Bool {
  word is "today" | "tomorrow" | "yesterday" | "now" | "then" | "next" | "this" | "last" | "the"
    or weekday(word) is not none
    or month_named(word) is not none
    or word.get(0) is some('0'..='9')
}

// "a week", "a couple of days"
fn span_end(text: [Text], at: Int) -> Int? {
  for end in at..at + 4 {
    (word, next) = (word_at(text, end), word_at(text, end + 1))
    if not is_count(word) { return none }
    if is_unit(next) { return end + 2 }

    // The 50 in "£50 a week from now" counts something else.
    is_whole = small(next) is none and next is not ("working" | "business" | "further" | "extra")
    if small(word) is not none and is_whole { return none }
  }

  none
}

// If a length of time begins at this word, returns the position after it. It may have two parts, as
// "2 years and 6 months" and "90 days a year" do.
pub fn length_end(text: [Text], at: Int) -> Int? {
  end = try span_end(text, if is_rough(word_at(text, at)) { at + 1 } else { at })
  (unit, next) = (text[end - 1], word_at(text, end))
  second = span_end(text, if next == "and" { end + 1 } else { end }) else return end
  is_joined = match text[second - 1] {
    "year" => next == "a" and unit is "days" | "weeks"
    "month" | "months" => unit is "year" | "years"
    else => false
  }

  if is_joined { second } else { end }
}

fn is_rough(word: Str) -> Bool {
  word is "around" | "about" | "approximately" | "approx" | "than" | "between"
}

// A bare number may be a detail, as in "Unit 4 until 1 March", and then isn't taken for a day.
fn opens_days(text: [Text], at: Int, has_lead_in: Bool) -> Bool {
  is_ordinal(word_at(text, at))
    or at == 0
    or (has_lead_in and text[at - 1] is not ("to" | "by" | "with"))
}

// Days that share the last one's month: "10 through 24 January", "10th, 11th and 12th January".
fn days_end(text: [Text], from: Int, calendar: Calendar) -> Int? {
  var at = from
  for _ in 0..31 {
    if weekday(word_at(text, at)) is not none { at += 1 }
    is_day = is_day_of_month(word_at(text, at)) and month_named(word_at(text, at + 1)) is none
    if not is_day { break }
    links = text[at + 1..].first_items(5)
    at += 1 + (links.find_where(word => not links_days(word)) else links.size)
    if one_day(text, at, calendar, :plain) is some(day) and not day.is_relative { return day.end }
    if text[at - 1] == "to" { break }  // "from 10 to 20, 1 March"
  }

  none
}

fn links_days(word: Str) -> Bool {
  word is "," | "and" | "up" | "to" | "until" | "till" | "til" | "through" | "thru" | "including"
    | "the" | "sat" | "sun"
}

// "after Easter", "around 1 March", "1 or 2 March"
fn bound_end(text: [Text], at: Int, calendar: Calendar, has_lead_in: Bool) -> Int? {
  (word, next) = (word_at(text, at), word_at(text, at + 1))
  is_range = day_number(word) is not none
    and word_at(text, at - 1) is not ("to" | "by" | "with")  // "raise it to 12 until 1 March"
    and (next == "or" or (has_lead_in and next is "and" | "to" | "until" | "till"))
  is_side = word is "after" | "before" | "prior"
  if not (is_range or is_side or is_rough(word)) { return none }

  var from = if is_range or next == "to" { at + 2 } else { at + 1 }
  if word_at(text, from) == "the" { from += 1 }
  if one_day(text, from, calendar, :plain) is some(day) { return day.end }
  is_bound = not is_range
    and (span_end(text, from) is not none
      or names_time(text, from, if is_side { :start } else { :plain }, has_lead_in: true))
  if is_bound { from + 1 } else { none }
}

// Whether the word names a time, or begins to, without naming a day.
fn names_time(text: [Text], at: Int, role: Role, has_lead_in: Bool) -> Bool {
  is_period(text, at, role)
    or is_occasion(text, at, role)
    or is_partial_date(text, at, role, has_lead_in)
    or is_mistyped_date(text, at, role)
    or joins_two_days(word_at(text, at))
    or (day_number(word_at(text, at)) is not none and joins_two_days(word_at(text, at + 1)))
}

// The middle word of "10 January-24 January", or all of "10/01/2027-24/01/2027".
fn joins_two_days(word: Str) -> Bool {
  (first, some(last)) = word.cut('-') else return false
  is_day_of_month(last.cut('/').0)
    and (month_named(first) is not none
      or weekday(first) is not none
      or first is "today" | "tomorrow"
      or first.count("/") == 2)
}

// "next week", "month end", "the first Monday", "from then"
fn is_period(text: [Text], at: Int, role: Role) -> Bool {
  (before, word, next) = (word_at(text, at - 1), word_at(text, at), word_at(text, at + 1))
  match word {
    "next" | "this" | "last" | "coming" => is_unit(next) or is_season(next) or next == "renewal"
    "that" | "same" => next is "day" | "date" | "point"
    "following" | "every" => is_unit(next) or weekday(next) is not none
    "first" | "second" | "third" | "fourth" => next is "day" | "week" | "working"
      or (next is "" | "," and role == :start)
      or weekday(next) is not none
      or month_named(next) is not none
      or (next == "of" and is_unit(word_at(text, at + 3)))
    "end" | "middle" => role == :start
      or before is "at" | "on"
      or (next == "of" and (before is "the" | "by" | "" | "," or is_unit(word_at(text, at + 2))))
    "then" => before is "from" | "by" | "effective" | "of"
    "day" if before == "the" => next is "it" | "he" | "she" | "we" | "i" | "they" | "the" | "that"
    else => (is_unit(word) and (role == :start or next == "end"))
      or (word.cut('-') is (first, some(last))
        and ((is_unit(first) and last == "end")
          or (first == "mid" and (is_unit(last) or month_named(last) is not none))))
  }
}

// "at renewal", "on delivery", "over the weekend", "Easter Monday"
fn is_occasion(text: [Text], at: Int, role: Role) -> Bool {
  (word, next) = (word_at(text, at), word_at(text, at + 1))
  if word is "easter" | "good" | "holiday" | "whit" and weekday(next) is not none { return true }
  is_new_year = word == "new" and next == "year"
  if not (is_event(word) or is_season(word) or is_new_year) { return false }

  lead = text[..at].last_items(4).last_where(
    each => each is not ("the" | "its" | "his" | "her" | "date" | "of" | "bank" | "half")
  ) else ""
  is_led = role == :start
    or lead is "at" | "on" | "upon" | "following"
    or (not is_event(word) and lead is "in" | "over" | "by" | "during")
    or (is_season(word) and lead == "for")
  is_led and (is_new_year or word is "renewal" | "inception" | "completion" or ends_timing(next))
}

// "the 15th", "in March", "1-5 March"
fn is_partial_date(text: [Text], at: Int, role: Role, has_lead_in: Bool) -> Bool {
  (before, word, next) = (word_at(text, at - 1), word_at(text, at), word_at(text, at + 1))
  is_day_alone = has_lead_in
    and is_ordinal(word)
    and (next is "" | "," | "and" | "of" | "please" | "onwards" | "to" | "until" | "or" | "if"
        | "at"
      or weekday(next) is not none)
  is_month_alone = month_named(word) is not none
    and not is_street(text, at + 1)
    and (role == :start or before is "in" | "of" | "early" | "mid" | "late" or is_range(before))
  is_day_alone or is_month_alone
}

fn is_ordinal(word: Str) -> Bool {
  (day_number(word) is not none and small(word) is none)
    or word is "fifth" | "sixth" | "seventh" | "eighth" | "ninth" | "tenth" | "eleventh" | "twelfth"
    or word.ends_with("teenth")
    or word.ends_with("tieth")
}

fn is_range(word: Str) -> Bool {
  word.cut('-') is (first, some(last))
    and day_number(first) is not none
    and day_number(last) is not none
}

const day_chars = ascii_set("0123456789-/")

// "1 Febuary", "1Feb", "1/2/202"
fn is_mistyped_date(text: [Text], at: Int, role: Role) -> Bool {
  (word, next) = (word_at(text, at), word_at(text, at + 1))
  if is_misspelled(word) or (day_number(word) is not none and is_misspelled(next)) { return true }

  // Without "from" or "on", these are likelier to be part of an address.
  if role != :start and word_at(text, at - 1) != "on" { return false }
  if not words.has_digit(word) { return false }
  after = word_at(text, at + 2)
  (is_slashed_date(word) and ends_timing(next))
    or month_named(word.trim_chars(day_chars)) is not none
    or (day_number(word) is not none
      and resembles_month(next)
      and (ends_timing(after) or full_year(after) is not none))
}

// "1/2/202" and "1/Fbe/27", but not a reference such as "FLT/2027/88" or "12/AB/3456".
fn is_slashed_date(word: Str) -> Bool {
  word.split('/').list() is [first, middle, _]
    and words.has_digit(first)
    and (words.has_digit(middle) or middle.size >= 3)
}

// Whether the word before this one stands by itself, as it doesn't in "Spring Cottage".
fn ends_timing(next: Str) -> Bool {
  next is "" | "or" | "but" | "onwards" | "next" | "day" | "eve" | "break"
    or is_season(next)
    or vocabulary.is_filler(next)
    or vocabulary.action_of(next) is not none
}

// Only the long names are far enough from other words to be known by themselves.
fn is_misspelled(word: Str) -> Bool {
  if word.size < 6 or month_named(word) is not none or weekday(word) is not none { return false }
  (word.ends_with("day") and word.first_bytes(2) is "mo" | "tu" | "we" | "th" | "fr" | "sa")
    or (word != "tomorrow"
      and ["tomorrow", "january", "february", "september", "october", "november", "december"].any(
        name => is_near(word, name)
      ))
}

fn resembles_month(word: Str) -> Bool {
  word.size >= 4 and time.month_names.any(name => is_near(word, name.lower_ascii()))
}

// Whether they begin alike, and differ only in a run of two letters at most.
fn is_near(word: Str, name: Str) -> Bool {
  same = word.common_prefix(name).size
  same > 0 and max(word.size, name.size) - same - word[same..].common_suffix(name[same..]).size <= 2
}

fn is_count(word: Str) -> Bool {
  word is "a" | "an" | "one" | "two" | "three" | "four" | "five" | "six" | "seven" | "eight"
      | "nine" | "ten" | "twelve" | "fourteen" | "thirty" | "few" | "couple" | "of" | "several"
      | "another" | "further" | "extra" | "working" | "business"
    or small(word) is not none
}

fn is_unit(word: Str) -> Bool {
  word is "hours" | "day" | "days" | "week" | "weeks" | "fortnight" | "month" | "months" | "quarter"
    | "year" | "years"
}

pub fn is_event(word: Str) -> Bool {
  word is "renewal" | "inception" | "completion" | "delivery" | "collection" | "arrival" | "sale"
    | "purchase" | "handover" | "exchange" | "birthday"
}

pub fn is_season(word: Str) -> Bool {
  word is "weekend" | "easter" | "christmas" | "xmas" | "boxing" | "holiday" | "holidays" | "spring"
    | "summer" | "autumn" | "winter" | "term"
}
