// Tells the registration of a vehicle that's asked for from one that only says which car someone
// uses, as in "remove Jo Roe (AB12 CDE)", or which is to stay, as in "the van, not AB12 CDE".
import ./changes { is_plate }
import ./clauses { Clause }
import ./makes
import ./terms { Source, Term, word_in }
import ./vocabulary
import ./words

// Makes a detail of each such registration in the clauses, and returns whether there was one.
pub fn mark_detail_plates(edit sentence: List<Term>, asking: [Clause], source: Source) -> Bool {
  of_vehicles = asking.filter(changes.is_of_vehicles)
  if of_vehicles.is_empty() { return false }
  marks = Marks.of(source)
  var has_detail = false
  for clause in of_vehicles {
    text = marks.written(sentence, clause)
    for at in detail_plates_in(text) {
      sentence[at] = as_detail(sentence[at])
      has_detail = true
    }
  }

  has_detail
}

pub fn as_detail(term: Term) -> Term {
  if term is :registration(plate) { :detail_plate(plate) } else { term }
}

// What a sentence is about, for a registration in the one beside it.
pub type Object = unnamed | vehicle | other

pub fn object_of(sentence: [Term], asking: [Clause], source: Source) -> Object {
  has_plate = sentence.any(is_plate)
  match asking {
    [] if has_plate => {
      text = Marks.of(source).added_to(sentence, 0, sentence.size)
      if detail_plates_in(text).is_empty() { :unnamed } else { :other }
    }
    [clause] if not has_plate and not vocabulary.sets_value(clause.action) => {
      text = Marks.of(source).written(sentence, clause).terms
      (start, end) = find_thing(text) else return :unnamed
      if is_vehicle(text[start..end]) { :vehicle } else { :other }
    }
    else => :unnamed
  }
}

// Whether a removal names no vehicle but those that are to stay.
pub fn only_names_kept(clause: Clause) -> Bool {
  if clause.action != :remove { return false }
  text = if clause.before.any(is_plate) { clause.before[..] } else { clause.asked[..] }
  lead = text[..text.find_where(is_plate) else return false]
  for at in reverse 0..lead.size {
    if not says_kept(lead[..at + 1]) { continue }
    between = lead[at + 1..].filter(term => term is not :word("only" | "just"))
    is_about_it = is_determiner_or_owner(word_in(between, 0)) or between.all(only_describes)
    return is_about_it
      and ((clause.before + clause.asked).count(is_plate) == 1 or changes.is_of_vehicles(clause))
  }

  false
}

fn says_kept(text: [Term]) -> Bool {
  match text {
    [.., :word("not" | "leaving")] => true
    [.., :word("new"), :word(noun), :word("is")] => noun == "one" or makes.is_kind(noun)
    else => false
  }
}

fn only_describes(term: Term) -> Bool {
  :word(word) = term else return term is :number(_)
  vocabulary.links_things(word)
    or makes.is_kind(word)
    or makes.is_make(word)
    or makes.is_description(word)
    or word == "us"
}

// The positions of the words after punctuation that isn't among the terms.
data Marks { starts: [Int], after: List<(Text, Set<Int>)> }

fn Marks.of(source: Source) -> Marks {
  Marks {
    starts: source.starts,
    after: [
      (")", words.positions_after(source.text, [")", "]"])),
      ("'s", words.positions_after(source.text, ["'s ", "’s "])),
      (",", words.positions_after(source.text, [" - ", " – ", "—"])),
      ("(", words.positions_after(source.text, ["(", "["])),
    ],
  }
}

// Terms with that punctuation put back as words. `places` has each one's position in the sentence.
data Written { terms: List<Term> = [], places: List<Int> = [] }

fn Marks.added_to(self, sentence: [Term], start: Int, end: Int) -> Written {
  var text = Written {}
  for at in start..end {
    for (mark, positions) in @after {
      if positions.has(@starts[at]) { text.add(:word(mark), at) }
    }

    text.add(sentence[at], at)
  }

  text
}

fn Written.add(edit self, take term: Term, place: Int) {
  @terms.push(term)
  @places.push(place)
}

// Returns the clause from where it may name what it asks for.
fn Marks.written(self, sentence: [Term], clause: Clause) -> Written {
  end = clause.cue_at + clause.asked.size + 1
  if vocabulary.action_done(clause.verb) is none {
    return @added_to(sentence, clause.verb_at + 1, end)
  }

  // "We need Jo removed", or else "Jo needs to be removed".
  if sentence[clause.cue_at..clause.verb_at].find_where(is_named) is some(offset) {
    at = clause.cue_at + offset
    lead = sentence[clause.cue_at..at].find_last_where(term => term is :word("have" | "get"))
    return @added_to(sentence, clause.cue_at + (lead else 0) + 1, end)
  }

  @added_to(sentence, clause.cue_at - clause.before.size + subject_start(clause.before), end)
}

fn subject_start(before: [Term]) -> Int {
  if word_in(before, before.size - 1) is "it" | "they" { return before.size }
  lead = before[..before.find_where(is_plate) else before.size]
  var start = 0, found = 0
  for part in lead.split_where(term => term is :word("," | "and" | "so" | "but")) {
    if find_thing(part) is not none { found = start }
    start += part.size + 1
  }

  found
}

// Returns the positions in the sentence. Only brackets or a policy set a list's later ones apart.
fn detail_plates_in(text: Written) -> List<Int> {
  var found = List<Int>(), start = 0
  for at, term in text.terms {
    if not is_plate(term) { continue }
    is_first = start == 0
    lead = if is_first { text.terms[..at] } else { last_item(text.terms[start..at]) }
    start = at + 1
    (from, to) = find_thing(lead) else continue
    (thing, between) = (lead[from..to], lead[to..])
    if is_vehicle(thing) {
      if thing.any(each => each is :word("vehicles" | "vans" | "cars")) { break }
    } else if is_set_apart(between) or (is_first and may_be_person(thing, between)) {
      found.push(text.places[at])
    }
  }

  found
}

fn last_item(text: [Term]) -> [Term] {
  separator = text.find_last_where(term => term is :word("and" | "plus"))
    else text.find_last_where(term => term is :word(","))
  text[(separator else -1) + 1..]
}

fn is_set_apart(between: [Term]) -> Bool {
  between.last_where(term => term is :word("(" | ")")) is some(:word("("))
    or between.any(term => term is :policy(_) | :unknown_policy | :word("policy"))
}

// "Jo Roe, AB12 CDE", "our son, AB12 CDE", "Jo Roe using AB12 CDE"
fn may_be_person(thing: [Term], between: [Term]) -> Bool {
  thing.any(term => term is :word(word) and vocabulary.is_person(word))
    or between.any(term => term is :word(word) and says_use(word))
    or ((word_in(between, 0) == "," or thing.last() is some(:word("reg" | "registration")))
      and not is_determiner_or_owner(word_in(thing, 0))
      and not thing.any(term => term is :number(_)))
}

fn says_use(word: Str) -> Bool { word is "uses" | "using" | "driving" }

// A vehicle may be anyone's, as in "her van" and "Jo's van".
fn is_determiner_or_owner(word: Str) -> Bool {
  vocabulary.is_determiner(word) or word is "his" | "her" | "'s"
}

// Returns where the words that name what's asked for begin and end. They're the first that name
// anything, apart from those that say where or why.
fn find_thing(text: [Term]) -> (Int, Int)? {
  var start = 0, is_aside = false
  for end in 0..=text.size {
    word = word_in(text, end)
    opens_aside = begins_aside(word) and not (word == "that" and end == start)
    is_break = text.get(end) is none | some(:policy(_) | :unknown_policy | :date(_))
      or is_plate(text[end])
      or word is "," | "(" | ")"
    if not (opens_aside or is_break) { continue }
    if not is_aside and text[start..end].any(is_named) { return (start, end) }
    is_aside = opens_aside
    start = end + 1
  }

  none
}

fn begins_aside(word: Str) -> Bool {
  vocabulary.is_preposition(word)
    or (vocabulary.opens_remark(word) and word is not ("," | "and" | "following" | "sold"))
    or vocabulary.action_done(word) is not none
    or says_use(word)
    or word is "i" | "we" | "with" | "under" | "at" | "is" | "was" | "has" | "have" | "needs"
      | "should"
}

fn is_named(term: Term) -> Bool {
  changes.names_a_thing(term)
    or term is :word("it" | "this" | "that" | "them" | "him" | "her" | "me" | "us")
}

// "Jo and the van" has a vehicle in it, and "Jo and keep the van" hasn't.
fn is_vehicle(thing: [Term]) -> Bool {
  items = thing.split_where(term => term is :word("and" | "plus"))
  is_one_vehicle(items[0])
    or items[1..].any(item => is_determiner_or_owner(word_in(item, 0)) and is_one_vehicle(item))
}

// A make has to come first, since Ford is a surname too.
fn is_one_vehicle(item: [Term]) -> Bool {
  owned = item[item.find_last_where(term => term is :word("'s")) else 0..]
  if owned.last() is some(:word("him" | "her" | "me" | "us")) { return false }
  named = owned.filter(term => changes.names_a_thing(term) and not is_description(term))
  is_described = is_determiner_or_owner(word_in(owned, 0)) or owned.any(is_description)

  // A form's label may follow a name, as in "Jo Roe Vehicle: AB12 CDE".
  is_kind = makes.is_kind(word_in(named, named.size - 1)) and (is_described or named.size < 3)
  if named.is_empty() or is_kind { return true }

  // "the van used by Jo", "the van Ford Transit"
  (first, second) = (word_in(named, 0), word_in(named, 1))
  if makes.is_kind(first) {
    return second.ends_with("ed") or second is "driven" | "belonging" or makes.is_make(second)
  }

  makes.is_make(first) and (is_described or makes.is_make(second) or not makes.is_first_name(first))
}

fn is_description(term: Term) -> Bool {
  :word(word) = term else return term is :number(_)
  word == "'s" or words.has_digit(word) or makes.is_description(word)
}
