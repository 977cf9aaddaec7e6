// Corrects a sentence's terms, in passes. Its clauses show which terms need correcting, and are
// made of those terms, so they're cut again after each pass that changes one.
import ./absences
import ./backdating
import ./book { Book }
import ./changes { is_identifier }
import ./clauses { Clause, Clauses }
import ./conditions
import ./courtesies { Said }
import ./dates { Calendar }
import ./lists
import ./names
import ./periods
import ./remarks { Anchors }
import ./terms { Placed, Source, Term }
import ./times_of_day
import ./values
import ./vehicles
import ./vocabulary

// A sentence goes through all of these, in this order.
pub type Pass =
  // These two settle which registrations are asked for. The others go by what each clause changes.
  | owners         // "AB12 CDE's tow bar"
  | detail_plates  // "Jo Roe (AB12 CDE)"

  // This takes the starting word from a date, so that the next two treat it as a plain one.
  | absences  // "I'm away from 5 March"

  // An end date has to be out of the way first, or it could be taken for a remark's.
  | last_days  // "until 24 January"
  | remarks    // "and call me tomorrow"

  // These move terms and add some, so that `starts` no longer fits. A pass that looks at the
  // sentence's words has to come before them.
  | closing_dates  // "thanks Sam speak tomorrow"
  | conditions     // "when it is sold"

pub data Draft {
  text: Str,
  calendar: Calendar,
  said: Said,
  placed: Placed,
  clauses: Clauses = Clauses {},
  is_request: Bool = false,  // As the first cut found it. Only a request is cut again.

  // Each of these is noted just before the pass that would hide it.
  object: vehicles.Object = :unnamed,
  has_end: Bool = false,
}

// Finds the names, the new values and the backdating, which decide how words become terms.
pub fn Draft.of(text: Str, book: Book, calendar: Calendar, is_near_driver: Bool) -> Draft {
  var said = names.split(text, book, calendar, is_near_driver)
  var placed = values.place(said, book, calendar)
  backdated = backdating.find(said.words, placed)
  for at in backdated { said.words[at] = "backdated" }
  if not backdated.is_empty() { placed = values.place(said, book, calendar) }
  Draft { text, calendar, said, placed: times_of_day.fold(placed) }
}

// Until this is called, the sentence has no clauses, and is read as one that asks for nothing.
pub fn Draft.find_clauses(edit self) {
  @clauses = clauses.split(@placed.terms, @placed.margins)
  @is_request = not @clauses.asking.is_empty()
}

pub fn Draft.revise(edit self, passes: [Pass]) {
  for pass in passes {
    if @apply(pass) and @is_request { @clauses = clauses.split(@placed.terms, @placed.margins) }
  }
}

// The terms, without the courtesies.
pub fn Draft.inside(self) -> [Term] { @placed.margins.inside(@placed.terms) }

// Reads a subject's terms, for the policy and the starting date of the requests below it.
pub fn subject_terms(text: Str, book: Book, calendar: Calendar) -> List<Term> {
  var draft = Draft.of(text, book, calendar, is_near_driver: false)
  draft.find_clauses()
  draft.revise([:absences, :closing_dates])
  copy draft.inside()
}

// Reads the terms of a text that's taken to ask for nothing, and so has no names or new values.
pub fn plain_terms(text: Str, book: Book, calendar: Calendar) -> List<Term> {
  said = courtesies.split(text)
  placed = terms.place(said, book, calendar)
  var draft = Draft { text, calendar, said, placed }
  draft.revise([:closing_dates])
  copy draft.inside()
}

// Returns whether the pass changed a term.
fn Draft.apply(edit self, pass: Pass) -> Bool {
  source = Source { text: @text, said: @said.words, starts: @placed.starts }
  asking = @clauses.asking[..]
  edit sentence = @placed.terms
  match pass {
    :owners => @is_request and lists.mark_owners(edit sentence, source.starts, source.text)
    :detail_plates => {
      @object = vehicles.object_of(sentence, asking, source)
      vehicles.mark_detail_plates(edit sentence, asking, source)
    }
    :absences => unstart_absences(edit sentence, source, asking)
    :last_days => {
      @has_end = periods.has_end(sentence, source, @is_request)
      periods.drop_last_days(edit sentence, source, @calendar, @is_request)
    }
    :remarks => sentence.any(remarks.has_no_starting_word)
      and remarks.set_aside(edit sentence, source, anchors_of(sentence, asking))
    :closing_dates => @placed.margins.take_in_dates(edit sentence)
    :conditions => @is_request and conditions.add_dates(edit sentence)
  }
}

fn unstart_absences(edit sentence: List<Term>, source: Source, asking: [Clause]) -> Bool {
  if absences.dates_in(sentence, source).is_empty() { return false }
  anchors = if asking.is_empty() { Anchors { others: Set() } } else { anchors_of(sentence, asking) }
  remarks.unstart_absences(edit sentence, source, anchors)
}

// A sentence that doesn't ask may still give a request its details or its date.
fn anchors_of(sentence: [Term], asking: [Clause]) -> Anchors {
  if asking.is_empty() {
    lent = List
      .filled_by(sentence.size, at => at)
      .filter(
        at => is_identifier(sentence[at]) or vocabulary.speaks_of_all(terms.word_in(sentence, at))
      )
    return Anchors { others: Set.of(lent) }
  }

  // A lone clause may get its details from the next sentence.
  wanted = asking.filter(clause => asking.size == 1 or not changes.read(clause).is_empty())
  Anchors {
    cues: Set.of(wanted.map(clause => clause.cue_at)),
    others: Set.of(wanted.map(clause => clause.verb_at)),
  }
}
