// Reads one sentence by itself.
import unicode
import ./book { Book }
import ./changes { has_details }
import ./clauses { Clauses }
import ./courtesies
import ./dates { Calendar }
import ./drafts { Draft, Pass }
import ./lists
import ./names
import ./paperwork
import ./paragraphs
import ./sequels
import ./terms { Term }
import ./vehicles
import ./vocabulary

pub data Sentence {
  wording: Text,
  terms: List<Term>,
  clauses: Clauses,
  names: Set<Text>,  // Only a sentence with several vehicles needs them.
  doubtful_names: List<Text>,
  object: vehicles.Object,
  role: sequels.Role,
  may_withdraw: Bool,
  has_end: Bool,         // As "keep it until 1 March" has.
  is_shared_date: Bool,  // As "This should start on 1 March" is.
  is_item: Bool = false,
  is_enquiry: Bool = false,
  is_borrowed: Bool = false,   // It has become part of the request beside it.
  is_completed: Bool = false,  // The sentence after it has become part of it.
}

const max_wording_columns = 400

// Returns none for a disclaimer.
pub fn Sentence.read(text: Str, book: Book, calendar: Calendar, is_near_driver: Bool) -> Sentence? {
  var draft = Draft.of(text, book, calendar, is_near_driver)
  if vocabulary.is_small_print(draft.said.words) and not is_about_a_policy(draft.inside()) {
    return none
  }

  // This goes by the terms as they were first read.
  doubtful_names = names.doubtful_words(draft.said, draft.placed)

  // A quoted header's subject asks for nothing.
  if not paragraphs.is_subject_line(text) { draft.find_clauses() }
  draft.revise(Pass.all)

  said = draft.said.words[..]
  is_about_change =
    said.any(word => vocabulary.ties_date_to_change(word)) or not has_details(draft.placed.terms)
  var found = copy draft.inside()

  // "Please backdate this" asks for a start, even if it names none.
  if not draft.is_request
      and not found.any(is_start)
      and said.find("backdated") is some(at)
      and dates.asks_to_backdate(said, at) {
    found.push(:date(dates.Phrase { role: :start, date: none, is_relative: true, end: at }))
  }

  is_shared_date = draft.clauses.asking.is_empty()
    and ((found.any(is_start) and is_about_change)
      or said.any(word => vocabulary.speaks_of_all(word)))
  role = sequels.role_of(text, draft.said.inside())
  may_withdraw = vocabulary.may_withdraw(said)
  Sentence {
    wording: unicode.truncate(text, max_wording_columns),
    names: if found.count(changes.is_plate) > 1 { lists.names_in(text) } else { Set() },
    terms: found,
    clauses: take draft.clauses,
    doubtful_names,
    object: draft.object,
    role,
    may_withdraw,
    has_end: draft.has_end,
    is_shared_date,
  }
}

// It names policies as any sentence does, but asks for nothing and lends nothing. It's never cut
// short, since each of its items has to be shown.
pub fn Sentence.enquiry(text: Str, book: Book, calendar: Calendar) -> Sentence {
  Sentence {
    wording: text,
    terms: drafts.plain_terms(text, book, calendar),
    clauses: Clauses { has_others: true },
    names: Set(),
    doubtful_names: [],
    object: :unnamed,
    role: :other,
    may_withdraw: false,
    has_end: false,
    is_shared_date: false,
    is_enquiry: true,
  }
}

pub fn Sentence.asks(self) -> Bool { not @clauses.asking.is_empty() }

fn is_about_a_policy(sentence: [Term]) -> Bool {
  sentence.any(term => term is :policy(_) | :registration(_))
    or clauses.split(sentence).asking.any(clause => not paperwork.is_about_the_mail(clause))
}

fn is_start(term: Term) -> Bool { term is :date(phrase) and phrase.role == :start }

// Returns the words of one or more sentences, without their courtesies.
pub fn words_of(text: Str) -> List<Text> {
  paragraphs.split_at_stops(text)
    .flat_map(sentence => courtesies.split(sentence).inside().map(word => word.lower_ascii()))
}
