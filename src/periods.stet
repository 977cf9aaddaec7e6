// Finds where a period of cover ends, and keeps its last day from being taken for its first.
import ./dates { Calendar, Phrase }
import ./terms { Source, Term }
import ./vocabulary
import ./words { word_at }

// Whether the sentence says when something ends. A condition, such as "until it's sold", only
// counts in a request's own sentence.
pub fn has_end(sentence: [Term], source: Source, is_request: Bool) -> Bool {
  said = source.said
  for at, word in said {
    next = word_at(said, at + 1)
    is_condition = next is "it" | "i" | "we" | "you" | "he" | "she" | "they"
    if is_until(word) and next != "further" and (is_request or not is_condition) { return true }
  }

  for at, term in sentence {
    :date(phrase) = term else continue
    start = source.starts[at]
    is_end = follows_end_word(said, start)
      or said[start..dates.past_lead_in(said, start)].any(
        word => word is "ends" | "ending" | "expires" | "expiry"
      )
      or (said[start] == "to" and not vocabulary.makes_idiom_of_to(word_at(said, start - 1)))
    if phrase.is_between or (is_end and phrase.role != :start) { return true }

    // "From 10 to 24 January" is read as one phrase.
    for link in start + 1..(source.starts.get(at + 1) else said.size) {
      if said[link] is "to" | "through" | "thru" and dates.is_day_of_month(said[link - 1]) {
        return true
      }
    }
  }

  false
}

fn is_until(word: Str) -> Bool { word is "until" | "till" | "til" | "untill" }

// Takes away each date that is or may be a last day, and returns whether there was one. A request's
// end date is ignored, but in another sentence it's left as timing, so that it's still shown.
pub fn drop_last_days(
  edit sentence: List<Term>,
  source: Source,
  calendar: Calendar,
  is_request: Bool,
) -> Bool {
  if not sentence.any(term => term is :date(_)) { return false }
  dashes = words.positions_after(source.text, [" - ", " – ", "—", " -- "])
  var has_last_day = false
  for at in 0..sentence.size {
    :date(found) = sentence[at] else continue
    if found.date is none { continue }
    phrase = copy found
    (said, start) = (source.said, source.starts[at])
    end = source.starts.get(at + 1) else said.size
    is_end = phrase.role == :plain and follows_end_word(said, start)
    is_doubtful = follows_bare_day(said, start, phrase)
      or spans_two_days(said[..end], start, phrase, dashes, calendar)
      or (phrase.role == :plain and not is_end and may_be_last(sentence[..at], said, start, phrase))
    if is_end and is_request and not is_doubtful {
      sentence[at] = :date(Phrase { ..phrase, role: :unrelated })
    } else if is_end or is_doubtful {
      role = if phrase.role == :start { phrase.role } else { :plain }
      sentence[at] = :date(Phrase { ..phrase, role, date: none })
    }

    if is_end or is_doubtful { has_last_day = true }

    // The words that lead to it go with it, or "add Jo through 24 January" wouldn't be "add Jo".
    if not is_request or is_doubtful or not (is_end or phrase.role == :unrelated) { continue }
    first = start - end_words_size(said, start)
    for before in reverse 0..at {
      if source.starts[before] < first or sentence[before] is not :word(_) { break }
      sentence[before] = :date(Phrase { ..phrase, role: :unrelated })
      has_last_day = true
    }
  }

  has_last_day
}

// How many of the words before an end date's own phrase say that it's one.
fn end_words_size(said: [Text], start: Int) -> Int {
  before = word_at(said, start - 1)
  if follows_end_word(said, start) {
    return if before != "including" { 1 } else if word_at(said, start - 4) == "up" { 4 } else { 3 }
  }

  is_to = said[start] == "to" or is_until(said[start])
  if is_to and before is "up" | "through" | "thru" { 1 } else { 0 }
}

// Whether the words just before a date make it an end, as "through" and "to finish" do.
fn follows_end_word(said: [Text], start: Int) -> Bool {
  match word_at(said, start - 1) {
    "including" => word_at(said, start - 2) == "and"
    "through" | "thru" =>
      said[start] != "on" and not said[..start].last_items(4).any(word => goes_with_through(word))
    else => says_end(said, start - 1)
  }
}

// "put it through today", "the sale goes through tomorrow"
fn goes_with_through(word: Str) -> Bool {
  word is "put" | "push" | "send" | "sent" | "go" | "goes" | "going" | "went" | "comes" | "came"
}

fn says_end(said: [Text], at: Int) -> Bool {
  (before, next) = (word_at(said, at - 1), word_at(said, at + 1))
  match word_at(said, at) {
    "ends" | "ending" | "expire" | "expires" | "expiring" => true
    "finish" | "finishes" | "finishing" | "cease" | "ceases" => true
    "end" => before is "to" | "should" | "will" | "must" or next == "date"
    "last" => next == "day"
    word => is_until(word) and before is not ("not" | "wait")
  }
}

// In "add Jo 10 to 24 January", the 10 was kept as a number, since it may be one of Jo's details.
fn follows_bare_day(said: [Text], start: Int, phrase: Phrase) -> Bool {
  has_no_lead_in = said[start] == "the" or dates.past_lead_in(said, start) == start
  if phrase.is_relative or not (said[start] == "to" or (phrase.role == :plain and has_no_lead_in)) {
    return false
  }

  before =
    said[..start].last_items(4).filter(word => word is not ("," | "and" | "through" | "thru"))
  before.last() is some(day)
    and dates.is_day_of_month(day)
    and word_at(before, before.size - 2) is not ("to" | "by" | "aged" | "age" | "£" | "$" | "€")
}

// A dash isn't among the words, so "Monday - 24 January" was read as one day.
fn spans_two_days(
  said: [Text],
  start: Int,
  phrase: Phrase,
  dashes: Set<Int>,
  calendar: Calendar,
) -> Bool {
  for dash in start + 1..said.size {
    if dashes.has(dash) and dates.read_at(said[..dash], start, calendar) is some(first) {
      return first.date != phrase.date
    }
  }

  false
}

// "tomorrow and 9 January", "between the sale and 9 January", "until Lee leaves on 9 January"
fn may_be_last(earlier: [Term], said: [Text], start: Int, phrase: Phrase) -> Bool {
  (has_and, has_on) = (word_at(said, start - 1) == "and", said[start] == "on")
  if earlier.last_items(3).last_where(term => term is not :word("," | "and"))
      is some(:date(other)) {
    if other.date is not none {
      return other.role == :plain and other.date != phrase.date and not has_on
    }

    if other.role == :plain and has_and { return true }

    // "until the end of the month, 31 January"
    if other.role == :unrelated and not (has_on or phrase.is_relative) { return true }
  }

  if phrase.is_relative and not (has_and or has_on) { return false }
  for at in reverse max(start - 8, 0)..(if has_and { start - 1 } else { start }) {
    if said[at] is "," | "and" | "but" or vocabulary.action_of(said[at]) is not none { break }
    if (if has_and { said[at] == "between" } else { says_end(said, at) }) { return true }
  }

  false
}
