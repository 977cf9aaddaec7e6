// Finds what a request changes something to, where that would otherwise be taken for its timing, as
// in "to 24 months from 1 March" and "change the renewal date to 1 April".
import ./book { Book }
import ./changes
import ./clauses { Clause }
import ./courtesies { Said }
import ./dates { Calendar }
import ./terms { Placed, Term, Value }
import ./vocabulary { Action, is_changing_verb }
import ./words { word_at }

// Reads a sentence's terms, with none of its new values among the dates.
pub fn place(said: Said, book: Book, calendar: Calendar) -> Placed {
  placed = terms.place(said, book, calendar)

  // Most requests have no date but a starting day, which is only a value in "start date to 1 May".
  may_have_value = placed.terms.any(
    term => term is :date(phrase) and (phrase.role != :start or phrase.date is none)
  ) or said.words.has("date")
  if not (may_have_value and said.words.any(word => is_changing_verb(word))) { return placed }
  found = clauses.split(placed.terms, placed.margins).asking
    .flat_map(clause => find(said.words, placed, clause))
  if found.is_empty() { placed } else { terms.place(said, book, calendar, found) }
}

// Whether the clause names a thing to change, and doesn't say what to.
pub fn is_missing(clause: Clause) -> Bool {
  vocabulary.sets_value(clause.action)
    and not clause.after_verb()
      .any(term => is_plain_value(term) or term is :new_date(_) | :word("with" | "for"))
}

// Whether the sentence gives a value, as "It should be 24 months" does.
pub fn is_stated(said: [Text]) -> Bool {
  List.filled_by(said.size, at => at).any(at => states_value(said, at))
}

// What a clause has said so far of the thing that it changes. An "and" may begin another thing.
data Thing {
  action: Action,
  plain_at: Int?,   // Where the clause first gives a value that has nothing to do with time.
  has_topic: Bool,  // Such as an address or a limit, whose value is never a date.
  is_first: Bool = true,
  is_named: Bool = false,  // The words that name it are over.
  is_date: Bool = false,   // As "the renewal date" is.
  has_value: Bool = false,
}

fn find(said: [Text], placed: Placed, clause: Clause) -> List<Value> {
  is_of_vehicle = clause.action == :replace and clause.asked.any(changes.is_plate)
  if is_of_vehicle or not vocabulary.sets_value(clause.action) { return [] }
  text = said[..placed.starts.get(clause.cue_at + clause.asked.size + 1) else said.size]
  (cue, verb) = (placed.starts[clause.cue_at], placed.starts[clause.verb_at])
  plain = clause.after_verb().find_where(is_plain_value)
  var thing = Thing {
    action: clause.action,
    plain_at: plain.map(offset => placed.starts[clause.verb_at + 1 + offset]),
    has_topic: text[cue..].any(word => vocabulary.topic_of(word) is not none),
  }

  // "The renewal date is wrong, please change it."
  is_named_before = word_at(text, verb + 1) is "it" | "this"
  var at = if is_named_before { placed.starts[clause.cue_at - clause.before.size] } else { cue }
  var found = List<Value>()
  while at < text.size {
    if not thing.is_named and names_date(text, at) { thing.is_date = true }
    if at <= verb {
      at += 1
    } else if (length_after(text, at, thing) else date_after(text, at, thing, placed))
        is some(value) {
      found.push(value)
      thing.is_named = true
      thing.has_value = word_at(text, value.end) != "to"
      at = value.end
    } else {
      thing.pass(text, at)
      at += 1
    }
  }

  // A bare "change the start date to 1 March" is about another request.
  is_bare = found.any(value => value.date is not none)
    and changes.read(clause).is_empty()
    and not text[cue..].any(word => is_date_name(word))
  if is_bare { [] } else { found }
}

fn is_plain_value(term: Term) -> Bool { term is :word("to" | "by") | :number(_) | :postcode(_) }

// Takes in a word that leads to no length of time or date.
fn Thing.pass(edit self, text: [Text], at: Int) {
  word = text[at]
  if word is "," | "to" or leads_to_value(text, at) { @is_named = true }

  // A date's value goes on in "to 1 to 5 May".
  if word == "to" {
    @has_value = not (@is_date and word_at(text, at + 2) == "to")
  }

  if word == "and" {
    @is_date = @is_date and not @is_named  // "the renewal date for Jo and Al"
    @is_first = false
    @is_named = false
    @has_value = false
  }
}

// "to 24 months", "by a year". But a date that's changed to "a week on Monday" needs all of that.
fn length_after(text: [Text], at: Int, thing: Thing) -> Value? {
  if text[at] is not ("to" | "by" | "with") and not leads_to_value(text, at) { return none }
  end = try dates.length_end(text, past_qualifiers(text, at + 1))
  is_only = not thing.has_value and (thing.plain_at.map(plain => at <= plain < end) else true)
  is_value = match text[at] {
    "to" => not thing.is_date and text[at - 1] is not ("date" | "backdated")
    "by" => is_only and thing.action is :raise | :lower
    "with" => is_only and thing.action == :replace
    else => is_only and not thing.is_date
  }

  if is_value { Value { start: at + 1, end } } else { none }
}

fn date_after(text: [Text], at: Int, thing: Thing, placed: Placed) -> Value? {
  (before, word) = (text[at - 1], text[at])
  is_lead = word is "to" | "from" | "," | "with" | "birth" | "dob" or leads_to_value(text, at)
  if thing.has_value or not is_lead { return none }
  start = past_qualifiers(text, at + 1)
  index = placed.starts.partition_point(each => each <= start) - 1
  :date(phrase) = placed.terms[index] else return none
  (first, end) = (placed.starts[index], placed.starts.get(index + 1) else text.size)

  // The date has to come straight after, as it doesn't in "to start on 1 March".
  if start >= text.size or not (at < dates.past_lead_in(text, first) <= start) { return none }
  is_timing = phrase.role == :start
    and not (before == "date" and thing.is_first and not thing.is_named)  // "Jo's start date to"
    and text[start - 1] != "of"                                           // "to the start of April"
  ends_period = placed.terms[index - 1] is :date(_)
    and (thing.is_named
      or thing.has_topic
      or thing.plain_at is not none
      or thing.action == :replace)

  // "and set the date to"
  is_about_request = not thing.is_first and before is "date" | "it" | "this"
  is_value = match word {
    "to" => not is_timing
      and not vocabulary.makes_idiom_of_to(before)
      and (thing.is_date or not (ends_period or is_about_request))

    // The old date, in "from 1 March to 1 April".
    "from" => thing.is_date
      and before is not ("effect" | "effective" | "starting")
      and text[start..].first_items(end + 1 - start).has("to")
    else => thing.is_date and thing.is_first and not is_timing and not phrase.is_relative
  }

  if not is_value { return none }
  if phrase.date is some(date) { return Value { start, end, date: "{date}" } }

  // With no one day to go by, it's known by its words, as far as any timing that follows them.
  rest = dates.length_end(text, start).map(after => min(after + 1, end)) else start
  last = rest + (text[rest..end].find_where(each => opens_timing(each)) else end - rest)
  spelling = text[at + 1..last].filter(each => each is not ("the" | "be")).join(" ")
  Value { start: at + 1, end: last, date: spelling }
}

fn leads_to_value(text: [Text], at: Int) -> Bool {
  states_value(text, at) or text[..at + 1] is [.., "it", "is", "now"]
}

// Whether this is the verb of "it should be 2 years", "the new one is 1 May" or "we need 90 days".
fn states_value(text: [Text], at: Int) -> Bool {
  match text[at] {
    "be" => word_at(text, at - 1) is "should" | "must"
    "is" => text[..at].last_items(4).any(word => word is "new" | "correct")
    "need" | "want" | "like" => words.has_digit(word_at(text, at + 1))
    else => false
  }
}

fn opens_timing(word: Str) -> Bool { dates.leads_to_day(word) or word is "until" | "till" }

// Passes over such words as those in "to a maximum of 90 days" and "to the start of April".
fn past_qualifiers(text: [Text], from: Int) -> Int {
  var at = from
  loop {
    match (word_at(text, at), word_at(text, at + 1)) {
      ("start" | "beginning" | "end", "of") | ("end" | "expire" | "renew" | "midnight", "on") =>
        at += 2
      ("a", "maximum" | "minimum" | "total" | "full") | ("at", "least") => at += 2
      ("the" | "be" | "of" | "maximum" | "full" | "early" | "mid" | "late", _) => at += 1
      ("twenty" | "forty" | "fifty" | "sixty" | "seventy" | "eighty" | "ninety", _) => at += 1
      else => return at
    }
  }
}

// "The renewal date" and "the expiry" name a date, but "at renewal" and "the renewal period" don't.
fn names_date(text: [Text], at: Int) -> Bool {
  (before, word, next) = (word_at(text, at - 1), word_at(text, at), word_at(text, at + 1))
  if word is "birth" | "dob" { return true }
  if word is "date" | "dates" {
    return before is not ("the" | "effective" | "to") and vocabulary.topic_of(before) is none
  }

  lead = if before is "the" | "our" | "next" { word_at(text, at - 2) } else { before }
  is_date_name(word)
    and not (vocabulary.is_preposition(lead) or lead is "at" | "before" | "after" | "until")
    and (next == "" or vocabulary.is_filler(next) or is_changing_verb(next))
}

fn is_date_name(word: Str) -> Bool {
  word is "renewal" | "expiry" | "inception" | "anniversary" | "birth" | "dob"
}
