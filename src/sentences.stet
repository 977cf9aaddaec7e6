// Reads one sentence by itself.
import unicode
import ./absences
import ./backdating
import ./book { Book }
import ./changes { has_details, is_identifier }
import ./clauses { Clause, Clauses }
import ./conditions
import ./courtesies { Said }
import ./dates { Calendar }
import ./lists
import ./names
import ./paperwork
import ./paragraphs
import ./periods
import ./remarks { Anchors }
import ./sequels
import ./terms { Term }
import ./times_of_day
import ./values
import ./vehicles
import ./vocabulary

pub data Sentence {
  wording: Text,
  terms: List<Term>,
  clauses: Clauses,
  names: Set<Text>,  // Only a sentence with several vehicles needs them.
  doubtful_names: List<Text>,
  object: vehicles.Object,
  role: sequels.Role,
  may_withdraw: Bool,
  has_end: Bool,         // As "keep it until 1 March" has.
  is_shared_date: Bool,  // As "This should start on 1 March" is.
  is_item: Bool = false,
  is_enquiry: Bool = false,
  is_borrowed: Bool = false,   // It has become part of the request beside it.
  is_completed: Bool = false,  // The sentence after it has become part of it.
}

const max_wording_columns = 400

// Returns none for a disclaimer.
pub fn Sentence.read(text: Str, book: Book, calendar: Calendar, is_near_driver: Bool) -> Sentence? {
  (whole, placed) = place(text, book, calendar, is_near_driver)
  said = whole.words[..]
  var margins = copy placed.margins
  if vocabulary.is_small_print(said) and not is_about_a_policy(margins.inside(placed.terms)) {
    return none
  }

  doubtful_names = names.doubtful_words(whole, placed)

  // The clauses show which timing is the request's, and are then cut again to take that in.
  var found = take placed.terms
  var parts = if paragraphs.is_subject_line(text) {
    Clauses {}
  } else {
    clauses.split(found, margins)
  }

  source = terms.Source { text, said, starts: placed.starts }
  is_request = not parts.asking.is_empty()
  if is_request and lists.mark_owners(edit found, placed.starts, text) {
    parts = clauses.split(found, margins)
  }

  object = vehicles.object_of(found, parts.asking, source)
  if vehicles.mark_detail_plates(edit found, parts.asking, source) {
    parts = clauses.split(found, margins)
  }

  if unstart_absences(edit found, source, parts.asking) and is_request {
    parts = clauses.split(found, margins)
  }

  has_end = periods.has_end(found, source, is_request)
  if periods.drop_last_days(edit found, source, calendar, is_request) and is_request {
    parts = clauses.split(found, margins)
  }

  if found.any(remarks.has_no_starting_word) {
    anchors = anchors_of(found, parts.asking)
    if remarks.set_aside(edit found, source, anchors) and is_request {
      parts = clauses.split(found, margins)
    }
  }

  if margins.take_in_dates(edit found) and is_request { parts = clauses.split(found, margins) }
  if is_request and conditions.dated(found) is some(timed) {
    parts = clauses.split(timed, margins)
    found = timed
  }

  is_about_change = said.any(word => vocabulary.ties_date_to_change(word)) or not has_details(found)
  found = copy margins.inside(found)

  // "Please backdate this" asks for a start, even if it names none.
  if not is_request
      and not found.any(is_start)
      and said.find("backdated") is some(at)
      and dates.asks_to_backdate(said, at) {
    found.push(:date(dates.Phrase { role: :start, date: none, is_relative: true, end: at }))
  }

  has_start = found.any(is_start)
  Sentence {
    wording: unicode.truncate(text, max_wording_columns),
    names: if found.count(changes.is_plate) > 1 { lists.names_in(text) } else { Set() },
    terms: found,
    clauses: parts,
    doubtful_names,
    object,
    role: sequels.role_of(text, whole.inside()),
    may_withdraw: vocabulary.may_withdraw(said),
    has_end,
    is_shared_date: parts.asking.is_empty()
      and ((has_start and is_about_change) or said.any(word => speaks_of_all(word))),
  }
}

// It names policies as any sentence does, but asks for nothing and lends nothing. It's never cut
// short, since each of its items has to be shown.
pub fn Sentence.enquiry(text: Str, book: Book, calendar: Calendar) -> Sentence {
  Sentence {
    wording: text,
    terms: terms.read(text, book, calendar),
    clauses: Clauses { has_others: true },
    names: Set(),
    doubtful_names: [],
    object: :unnamed,
    role: :other,
    may_withdraw: false,
    has_end: false,
    is_shared_date: false,
    is_enquiry: true,
  }
}

pub fn Sentence.asks(self) -> Bool { not @clauses.asking.is_empty() }

// Reads a subject's terms, for what they say of the requests below it.
pub fn subject_terms(text: Str, book: Book, calendar: Calendar) -> List<Term> {
  (said, placed) = place(text, book, calendar, is_near_driver: false)
  var found = take placed.terms, margins = copy placed.margins
  source = terms.Source { text, said: said.words, starts: placed.starts }
  asking = clauses.split(found, margins).asking
  _ = unstart_absences(edit found, source, asking)
  _ = margins.take_in_dates(edit found)
  copy margins.inside(found)
}

// Returns a sentence's words and its terms.
fn place(text: Str, book: Book, calendar: Calendar, is_near_driver: Bool) -> (Said, terms.Placed) {
  var said = names.split(text, book, calendar, is_near_driver)
  var placed = values.place(said, book, calendar)
  backdated = backdating.find(said.words, placed)
  for at in backdated { said.words[at] = "backdated" }
  if not backdated.is_empty() { placed = values.place(said, book, calendar) }
  (said, times_of_day.fold(placed))
}

fn unstart_absences(edit sentence: List<Term>, source: terms.Source, asking: [Clause]) -> Bool {
  if absences.dates_in(sentence, source).is_empty() { return false }
  anchors = if asking.is_empty() { Anchors { others: Set() } } else { anchors_of(sentence, asking) }
  remarks.unstart_absences(edit sentence, source, anchors)
}

// A sentence that doesn't ask may still give a request its details or its date.
fn anchors_of(sentence: [Term], asking: [Clause]) -> Anchors {
  if asking.is_empty() {
    lent = List
      .filled_by(sentence.size, at => at)
      .filter(at => is_identifier(sentence[at]) or speaks_of_all(terms.word_in(sentence, at)))
    return Anchors { others: Set.of(lent) }
  }

  // A lone clause may get its details from the next sentence.
  wanted = asking.filter(clause => asking.size == 1 or not changes.read(clause).is_empty())
  Anchors {
    cues: Set.of(wanted.map(clause => clause.cue_at)),
    others: Set.of(wanted.map(clause => clause.verb_at)),
  }
}

fn is_about_a_policy(sentence: [Term]) -> Bool {
  sentence.any(term => term is :policy(_) | :registration(_))
    or clauses.split(sentence).asking.any(clause => not paperwork.is_about_the_mail(clause))
}

fn speaks_of_all(word: Str) -> Bool { word is "changes" | "action" }

fn is_start(term: Term) -> Bool { term is :date(phrase) and phrase.role == :start }

// Returns the words of one or more sentences, without their courtesies.
pub fn words_of(text: Str) -> List<Text> {
  paragraphs.split_at_stops(text)
    .flat_map(sentence => courtesies.split(sentence).inside().map(word => word.lower_ascii()))
}
