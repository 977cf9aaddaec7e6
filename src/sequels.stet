// Reads the sentence after a request that has no name, registration or new value, since that may be
// all that tells it from another: "Please add another driver. He is Tom Roe."
import ./changes
import ./clauses { Clause }
import ./lists
import ./makes
import ./paragraphs
import ./quotes
import ./sentences
import ./terms { Term, word_in }
import ./vocabulary
import ./words

// `words` leave out its courtesies and punctuation.
pub data Sequel { words: List<Text>, wording: Text }

pub fn Sequel.of(wording: Str) -> Sequel {
  Sequel { words: sentences.words_of(wording).filter(word => word != ","), wording }
}

// The words that count in a sentence such as "His name is Tom Roe".
pub fn name_in(wording: Str) -> List<Text> {
  sentences.words_of(wording).filter(word => not vocabulary.is_filler(word))
}

// With no sequel, there are no words.
pub fn words_in(sequel: Sequel?) -> List<Text> {
  if sequel is some(found) { found.words } else { [] }
}

// What a sentence can be to the request before it.
pub type Role =
  | name   // "His name is Tom Roe."
  | value  // "It is now 4 High Street."
  | courtesy
  | sign_off
  | header  // Another message begins.
  | other

const name_phrases: List<Text> = ["his name is", "her name is"]
const name_label = "name:"
const name_openings: List<List<Text>> = (name_phrases + [name_label]).map(each => words.split(each))

// Whether the sentences around this one are worth searching for a driver's name. It's asked before
// they're split into words, so it's looser than `role_of`.
pub fn may_name_driver(text: Str) -> Bool {
  lower = text.lower_ascii()
  lower.contains("driver")
    or name_phrases.any(phrase => lower.contains(phrase))
    or lower.starts_with(name_label)
}

// `said` is the sentence without its courtesies.
pub fn role_of(text: Str, said: [Text]) -> Role {
  match said {
    _ if name_openings.any(opening => said.first_items(opening.size) == opening) => :name
    ["it", "is", "now", ..] => :value
    _ if is_sign_off(text, said) => :sign_off
    [] => :courtesy
    ["from" | "sent" | "subject", ",", ..] => :header
    else => if quotes.names_writer(text) { :header } else { :other }
  }
}

// "Thanks, she is Jo Bolt" only begins like one.
fn is_sign_off(text: Str, said: [Text]) -> Bool {
  opening = said.first_items(3)
  (paragraphs.is_sign_off(text)
      or opening.any(word => word is "regards" | "wishes" | "sincerely")
      or opening is ["all", "the", "best"])
    and not opening.any(word => word is "he" | "she" | "his" | "her" | "it" | "we" | "is")
}

// Whether the clause leaves open who or what it's for. `wording` is its sentence.
pub fn is_open(clause: Clause, wording: Str) -> Bool {
  if vocabulary.sets_value(clause.action) { return not has_value(clause, wording) }
  if changes.is_of_vehicles(clause) { return false }

  // Neither "on AB12 CDE" nor "aged 25" says which driver.
  all = clause.before + clause.asked
  is_of_person = changes.topics_in(all).has(:driver) or all.any(is_person)
  (is_of_person or not all.any(term => changes.is_plate(term) or is_figure(term)))
    and not has_name(clause, lists.names_in(wording))
}

fn is_person(term: Term) -> Bool { term is :word(word) and vocabulary.is_person(word) }

fn is_figure(term: Term) -> Bool { term is :number(_) | :postcode(_) | :new_date(_) }

fn has_value(clause: Clause, wording: Str) -> Bool {
  after = clause.after_verb()
  if after.any(is_figure) or clause.before.any(term => term is :postcode(_) | :word("£")) {
    return true
  }

  lead = after.find_where(
    term => term is :word("to" | "by" | "with")
      or (term is :word("for") and clause.action == :replace)
  )
  if lead is some(at) { return after[at..].any(is_value) }

  // "Change the trading name: Acme"
  after.find(:word(",")) is some(at) and is_name(after, at + 1, lists.names_in(wording))
}

fn is_value(term: Term) -> Bool {
  is_telling(term) or (term is :word(word) and vocabulary.kind_of_vehicle(word) is not none)
}

// "Another" and "my son" are details, but they fit more than one person.
fn is_telling(term: Term) -> Bool {
  changes.detail(term) is not none
    and not is_person(term)
    and not (term is :word(word) and makes.is_description(word))
}

fn is_name(text: [Term], at: Int, capitals: Set<Text>) -> Bool {
  text.get(at) is some(term)
    and (term is :name(_) or (capitals.has(word_in(text, at)) and is_telling(term)))
    and not changes.is_plate(term)
    and word_in(text, at + 1) != "driver"  // "a Learner Driver"
}

fn has_name(clause: Clause, capitals: Set<Text>) -> Bool {
  // With no capital, a name has to stand just where one would.
  is_bare_name = match clause.after_verb() {
    [first, last, :word("as"), ..] | [:word("driver"), first, last, ..] =>
      is_telling(first) and is_telling(last)
    else => false
  }

  is_named_before = vocabulary.action_done(clause.verb) is not none
    or word_in(clause.after_verb(), 0) is "him" | "her" | "them"
  is_bare_name
    or names_someone(clause.wanted(), capitals)
    or (is_named_before and names_someone(clause.before, capitals))
}

// The name in "to Acme's policy" isn't the driver's.
fn names_someone(text: [Term], capitals: Set<Text>) -> Bool {
  var is_elsewhere = false
  for at, term in text {
    word = word_in(text, at)
    if vocabulary.is_preposition(word) or word is "at" | "of" | "with" {
      is_elsewhere = true
    } else if word == "," or term is :policy(_) {
      is_elsewhere = false
    } else if not is_elsewhere and is_name(text, at, capitals) {
      return true
    }
  }

  false
}
