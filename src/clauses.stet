// Finds the parts of a sentence that ask for a change, as "please add" does and "we added" doesn't.
import ./changes
import ./terms { Margins, Term, word_in }
import ./vocabulary { Action }

pub data Clause {
  verb: Text,
  action: Action,
  before: List<Term>,  // What comes ahead of the asking, as in "We have a new van, ...".
  asked: List<Term>,   // The rest, without its verb.
  cue_at: Int,         // Where in the sentence the asking begins.
  verb_at: Int,
}

pub fn Clause.after_verb(self) -> [Term] { @asked[@verb_at - @cue_at..] }

// What's asked for, without the "to" of "we'd like to have Jo added", which leads nowhere else.
pub fn Clause.wanted(self) -> List<Term> {
  @asked[..@verb_at - @cue_at].filter(term => term is not :word("to")) + @after_verb()
}

pub data Clauses {
  asking: List<Clause> = [],
  has_others: Bool = false,  // Another part speaks of a change, and wasn't read as asking for it.
}

// `cue` is where the asking begins, if the verb is asked.
type Verb { at: Int, action: Action?, cue: Int? }

// The courtesies are in no clause, but they count in `cue_at` and `verb_at`.
pub fn split(whole: [Term], margins: Margins = Margins {}) -> Clauses {
  sentence = margins.inside(whole)
  verbs = find_verbs(sentence)
  var clauses = Clauses {}, start = 0, first = 0
  for index, verb in verbs {
    var end = sentence.size
    if verbs.get(index + 1) is some(next) { end = cut_between(sentence, verb, next) else continue }

    if verbs[first..index + 1].first_where(each => each.cue is not none)
        is some(Verb { at, action: some(action), cue: some(cue) }) {
      opening = max(cue, start)
      asked = sentence[opening..at] + sentence[at + 1..end]
      before = sentence[start..opening]
      clauses.asking.push(Clause {
        verb: word_in(sentence, at),
        action,
        before,
        asked,
        cue_at: margins.opening + opening,
        verb_at: margins.opening + at,
      })
    } else {
      clauses.has_others = true
    }

    start = if word_in(sentence, end) == "plus" { end + 1 } else { end }
    first = index + 1
  }

  clauses
}

// Returns where one verb's part ends, or none if the next verb is in it, as in "add it to replace
// the car". A line's end or a dash isn't among the terms, so a request may follow with no boundary.
fn cut_between(sentence: [Term], verb: Verb, next: Verb) -> Int? {
  between = sentence[verb.at..next.at]
  boundary = between.find_last_where(is_boundary).map(at => {
    // The date in "add Jo today and from 1 March, remove Al" is the second request's.
    leads_next = between[..at + 1] is [.., :word("and" | "but" | "then"), :date(_), :word(",")]
    verb.at + if leads_next { at - 2 } else { at }
  })

  cue = next.cue else return boundary

  // The next verb has to ask for a thing of its own, as it doesn't in "add the van we want added".
  is_participle = vocabulary.action_done(word_in(sentence, next.at)) is not none
  stands_alone = if is_participle {
    is_cue(sentence, cue) and sentence[cue..next.at].any(changes.names_a_thing)
  } else {
    has_object(sentence, next.at)
  }

  if not stands_alone { return boundary }

  // In "add Jo and Al remove Di", the "and" is inside the first request.
  if boundary is some(last) {
    is_in_list = last + 1 < cue
      and changes.detail(sentence[last + 1]) is not none
      and has_no_remark(sentence[last + 1..cue])
    if is_participle or not is_in_list { return last }
  }

  lead = sentence[..cue].find_last_where(term => term is not :word("could" | "can" | "you"))
  if lead is some(at) and word_in(sentence, at) == "plus" { at } else { cue }
}

fn is_boundary(term: Term) -> Bool { term is :word("," | "and" | "but" | "then") }

fn has_no_remark(text: [Term]) -> Bool {
  for at in 0..text.size {
    word = word_in(text, at)
    is_remark = (vocabulary.opens_remark(word) and word is not ("," | "and"))
      or word is "i" | "we" | "he" | "she" | "they" | "not" | "never" | "cannot" | "or" | "than"
      or (word == "as" and word_in(text, at + 1) is not ("a" | "an"))
    if is_remark { return false }
  }

  true
}

// Whether the words after a verb name what it changes, as they don't in "a rate increase to 5%".
fn has_object(sentence: [Term], verb_at: Int) -> Bool {
  sentence.get(verb_at + 1) is some(next)
    and (changes.names_a_thing(next) or next is :word("the" | "our" | "my" | "a" | "an"))
}

fn find_verbs(sentence: [Term]) -> List<Verb> {
  var verbs = List<Verb>()
  for at in 0..sentence.size {
    word = word_in(sentence, at)
    if is_noun_or_adjective(sentence, at) { continue }
    if (vocabulary.action_of(word) else phrasal_action(sentence, at)) is some(action) {
      cue = cue_before_verb(sentence, at) else bare_command(sentence, at, verbs.last())
      verbs.push(Verb { at, action, cue })
    } else if vocabulary.action_done(word) is some(action) {
      verbs.push(Verb { at, action, cue: cue_before_participle(sentence, at, verbs.last()) })
    } else if vocabulary.is_other_change(word) {
      verbs.push(Verb { at, action: none, cue: none })
    }
  }

  verbs
}

// "put the van on cover", "take Jo off"
fn phrasal_action(sentence: [Term], at: Int) -> Action? {
  rest = sentence[at + 1..].first_items(12)
  match word_in(sentence, at) {
    "take" if rest.has(:word("off")) and word_in(rest, 0) != "effect" => :remove
    "put" if rest.find(:word("on")) is some(on) and rest[on..].first_items(3).any(is_the_policy) =>
      :add
    else => none
  }
}

fn is_the_policy(term: Term) -> Bool {
  term is :policy(_) | :word("policy" | "cover" | "insurance")
}

// "this change", "an update", "12 Lower Road", "Change: add a van"
fn is_noun_or_adjective(sentence: [Term], at: Int) -> Bool {
  (before, after) = (word_in(sentence, at - 1), word_in(sentence, at + 1))
  match word_in(sentence, at) {
    "lower" | "correct" => before is not ("please" | "you")
      and after is not ("the" | "our" | "my" | "it")
      and vocabulary.topic_of(after) is none
    "change" if after == "," => vocabulary.action_of(word_in(sentence, at + 2)) is not none
    "update" if before is "an" | "any" or after is "me" | "us" => true
    else => before is "the" | "your" | "our" | "my"
      or (before is "this" | "that" and after is "is" | "should" | "will")
  }
}

// Whether the word is one that asks, and isn't taken back by those around it.
fn is_cue(sentence: [Term], at: Int) -> Bool {
  before = word_in(sentence, at - 1)
  match word_in(sentence, at) {
    "please" | "kindly" => before != "not"
    "possible" | "writing" => not is_turned_down(sentence, at)
    "can" | "will" => at == 0 or word_in(sentence, at + 1) is "you" | "we" | "i"
    "could" | "would" =>
      at == 0 or before == "you" or word_in(sentence, at + 1) is "you" | "we" | "i"
    "should" | "must" => word_in(sentence, at + 1) == "be"
    "like" | "need" | "needs" | "want" | "wants" | "wish" | "request" | "ask" => {
      is_hedged = sentence[..at].last_items(2).any(term => term is :word(word) and hedges(word))
      not is_hedged
        and not is_turned_down(sentence, at)
        and before is not ("my" | "our" | "your" | "the" | "earlier" | "previous")
    }
    else => false
  }
}

// Whether a "not" comes before this word in its own part of the sentence. An aside may come
// between, as in "we do not, at this stage, wish to".
fn is_turned_down(sentence: [Term], at: Int) -> Bool {
  var is_in_aside = false
  for before in reverse max(at - max_refusal_words, 0)..at {
    match word_in(sentence, before) {
      "and" | "but" | "so" | "because" | "then" => return false
      "," if is_in_aside => return negates(sentence, before - 1)
      "," => is_in_aside = true
      else => if not is_in_aside and negates(sentence, before) { return true }
    }
  }

  false
}

const max_refusal_words = 12

fn negates(sentence: [Term], at: Int) -> Bool {
  word_in(sentence, at) is "not" | "never" | "cannot"
    or (word_in(sentence, at - 1), word_in(sentence, at)) is ("no", "longer")
}

fn hedges(word: Str) -> Bool {
  word is "not" | "no" | "never" | "you" | "if" | "do" | "may" | "might"
}

// "could you please add", "we would like to add"
fn cue_before_verb(sentence: [Term], verb_at: Int) -> Int? {
  for at in reverse 0..verb_at {
    if is_cue(sentence, at) { return at }
    if not links_cue_to_verb(sentence[at]) { break }
  }

  none
}

fn links_cue_to_verb(term: Term) -> Bool {
  match term {
    :word(word) => word is "you" | "we" | "i" | "to" | "also" | "just" | "now" | "arrange" | "go"
      | "ahead" | "and" | "be" | "able" | "that" | "a" | "an" | "on" | "policy" | "urgently" | ","
    :policy(_) | :unknown_policy | :date(_) => true
    :name(_) | :registration(_) | :detail_plate(_) | :postcode(_) | :number(_) | :new_date(_) =>
      false
  }
}

// "Add the van", or the second verb of "please add the van and remove the car", even with no "and"
fn bare_command(sentence: [Term], verb_at: Int, previous: Verb?) -> Int? {
  if word_in(sentence, verb_at + 1) is "of" | "in" or opens_statement(sentence, verb_at) {
    return none
  }

  was_asking = previous.map(verb => verb.cue is not none)
  is_command = match sentence[..verb_at].last_where(
    term => term is not :word("also" | "then" | "just")
  ) {
    none | some(:policy(_) | :unknown_policy | :date(_) | :word(",")) => was_asking else true
    some(:word("and" | "but")) => was_asking else (verb_at == 1)
    some(term) => previous is some(verb)
      and verb.cue is not none
      and changes.names_a_thing(term)
      and has_no_remark(sentence[verb.at..verb_at])
      and has_object(sentence, verb_at)
  }

  is_refused = word_in(sentence, verb_at - 1) == "," and is_turned_down(sentence, verb_at)
  if is_command and not is_refused { verb_at } else { none }
}

// Whether the word is a noun that something is said of, as in "change to the address looks fine".
fn opens_statement(sentence: [Term], at: Int) -> Bool {
  size = if word_in(sentence, at + 1) is "to" | "on" { max_subject_terms } else { 1 }
  for term in sentence[at + 1..].first_items(size) {
    :word(word) = term else continue
    if word is "looks" | "seems" | "sounds" | "is" | "was" | "has" { return true }
    if vocabulary.opens_remark(word) or word is "as" | "it" | "he" | "she" { break }
  }

  false
}

// This is room for "to the postal address looks".
const max_subject_terms = 5

// "we need the van added", or the second verb of "we need the van added and the car removed"
fn cue_before_participle(sentence: [Term], verb_at: Int, previous: Verb?) -> Int? {
  before = word_in(sentence, verb_at - 1)
  if before is "we" | "i" | "you" | "they" | "have" | "has" | "an" | "a" { return none }
  start = if previous is some(verb) { verb.at + 1 } else { 0 }
  for at in reverse start..verb_at {
    if is_cue(sentence, at) { return at }
    word = word_in(sentence, at)
    if tells_or_inquires(word) or (word == "," and before != "be") { return none }
  }

  verb = try previous
  continues =
    verb.cue is not none and vocabulary.action_done(word_in(sentence, verb.at)) is not none
  if continues { start } else { none }
}

fn tells_or_inquires(word: Str) -> Bool {
  word is "confirm" | "check" | "know" | "note" | "find" | "see" | "send" | "whether" | "if"
    | "when" | "once" | "why" | "been" | "was" | "were" | "will" | "not" | "already"
}
