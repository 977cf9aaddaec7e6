// Tells a list of vehicles or policies from a sentence that only mentions several, as "remove
// AB12 CDE, XY34 ZZZ stays on" does.
import unicode
import ./changes { is_plate }
import ./clauses { Clause, Clauses }
import ./dates
import ./terms { Term, word_in }
import ./vocabulary
import ./words

// Returns the clause as far as it's surely a list of vehicles, and cut so that each part has its
// own policy. `names` comes from `names_in`.
pub fn split(clause: Clause, names: Set<Text>) -> Clauses {
  if not changes.is_of_vehicles(clause) { return Clauses { asking: [clause] } }
  end = list_end(clause.asked, names)

  // The verb of "we need A and B added" may come after a part, and is then at its end.
  var asking = List<Clause>(), start = clause.cue_at
  for part in by_policy(clause.asked[..end]) {
    verb_at = clause.verb_at.clamp(start, start + part.size)
    asking.push(Clause { ..clause, asked: copy part, cue_at: start, verb_at })
    start += part.size
  }

  Clauses { asking, has_others: end < clause.asked.size or has_other_item(clause.asked) }
}

// Whether a clause's policies are one list, as they are in "to MOT-1001 and HOM-2002".
pub fn names_policies_together(clause: Clause) -> Bool {
  all = clause.before + clause.asked
  places = positions(all, is_policy)
  for index in 1..places.size {
    gap = all[places[index - 1] + 1..places[index]]
    is_link = gap.all(term => term is :word(word) and vocabulary.links_policies(word))
      and (gap.is_empty() or gap.any(is_separator))
    if not is_link or places[index - 1] < clause.before.size <= places[index] { return false }
  }

  // "... to MOT-1001, HOM-2002 is fine"
  rest = clause.asked[(clause.asked.find_last_where(is_policy) else return true) + 1..]
  head(rest).all(term => term is :word(word) and vocabulary.links_policies(word))
}

// The words with a capital, which may be a make or a model. A form's labels are left out.
pub fn names_in(text: Str) -> Set<Text> {
  if text == text.upper_ascii() { return Set() }
  names = unicode.words(text).filter(
    word => word.trim_start_chars("(").get(0) is some('A'..='Z') and not word.ends_with(":")
  )
  Set.of(names.flat_map(name => words.split(name)))
}

// Makes a plain word of the registration in "AB12 CDE's tow bar", and returns whether there was
// one.
pub fn mark_owners(edit sentence: List<Term>, starts: [Int], text: Str) -> Bool {
  owned = words.positions_after(text, ["'s ", "’s "])
  var has_owner = false
  for at in 1..sentence.size {
    :registration(plate) = sentence[at - 1] else continue
    if owned.has(starts[at]) and changes.names_a_thing(sentence[at]) {
      sentence[at - 1] = :word("{plate}'s")
      has_owner = true
    }
  }

  has_owner
}

// Cuts "AB12 CDE to MOT-1001 and XY34 ZZZ to HOM-2002" in two.
fn by_policy(asked: [Term]) -> List<[Term]> {
  if asked.first_where(term => is_policy(term) or is_plate(term)) is not some(:registration(_))
      or Set.of(asked.filter(is_policy)).size < 2 {
    return [asked]
  }

  var parts = List<[Term]>(), start = 0, policy_at: Int? = none
  for at, term in asked {
    if is_policy(term) { policy_at = at }
    if is_plate(term) and policy_at.take() is some(from) {
      end = from + (asked[from..at].find_last_where(is_separator) else at - from)
      parts.push(asked[start..end])
      start = end
    }
  }

  parts.push(asked[start..])
  parts
}

fn is_policy(term: Term) -> Bool { term is :policy(_) | :unknown_policy }

fn is_separator(term: Term) -> Bool { term is :word("," | "and") }

fn positions(text: [Term], is_wanted: fn(Term) -> Bool) -> List<Int> {
  List.filled_by(text.size, at => at).filter(at => is_wanted(text[at]))
}

// The list goes on while there's nothing but description between its registrations.
fn list_end(asked: [Term], names: Set<Text>) -> Int {
  plates = positions(asked, is_plate)
  if plates.size < 2 { return asked.size }
  for index in 1..plates.size {
    if asked[plates[index]] is :detail_plate(_) { return plates[index - 1] + 1 }
    gap = asked[plates[index - 1] + 1..plates[index]]
    if gap.all(term => describes(term, names)) { continue }

    // Words straight after a registration may be about that vehicle.
    return plates[if is_predicate(gap, names) { 0 } else { index - 1 }] + 1
  }

  last = plates[plates.size - 1]
  if is_predicate(asked[last + 1..], names) { plates[0] + 1 } else { asked.size }
}

// Whether these words say something of the vehicles before them, as "stay on" and "to stay" do.
fn is_predicate(after: [Term], names: Set<Text>) -> Bool {
  var size = head(after).size
  if word_in(after, size) == "to" {
    size += if word_in(after, size + 1) == "be" { 3 } else { 2 }
  }

  after.first_items(size).any(term => not describes(term, names) and not ends_head(term))
}

fn describes(term: Term, names: Set<Text>) -> Bool {
  :word(word) = term else return true
  (names.has(word) and not vocabulary.sets_apart(word) and not vocabulary.leaves_out(word))
    or words.has_digit(word)
    or vocabulary.links_things(word)
    or vocabulary.describes_vehicle(word)
    or vocabulary.topic_of(word) is not none
}

// The words before any that say where, when or why.
fn head(text: [Term]) -> [Term] { text[..text.find_where(ends_head) else text.size] }

fn ends_head(term: Term) -> Bool {
  :word(word) = term else return is_policy(term) or term is :date(_)
  vocabulary.is_preposition(word)
    or word is "," | "and" | "plus" | "with" | "too" | "please" | "thanks" | "thank" | "under"
      | "when" | "once" | "if" | "because" | "so"
}

// "Jo Roe and AB12 CDE", "AB12 CDE and a trailer", "AB12 CDE, JON 1"
fn has_other_item(asked: [Term]) -> Bool {
  for at, item in asked.split_where(term => term is :word("and" | "plus")) {
    if not item.any(is_plate) and may_be_item(if at == 0 { item } else { head(item) }) {
      return true
    }
  }

  asked.split_where(term => term is :word(",")).any(part => may_be_plate(head(part)))
}

// "Confirm the premium", "it arrives" and the end of "between Monday and Easter" are no items.
fn may_be_item(text: [Term]) -> Bool {
  for at in 0..text.size {
    word = word_in(text, at)
    is_other_matter = vocabulary.is_about_contact(word)
      or vocabulary.is_paperwork(word, word_in(text, at + 1))
      or vocabulary.opens_remark(word)
      or dates.is_season(word)
      or dates.is_event(word)
      or word is "it" | "me" | "us" | "i" | "we"
    if is_other_matter { return false }
  }

  text.any(
    term => term is :word(word)
      and not vocabulary.links_things(word)
      and not vocabulary.describes_vehicle(word)
      and changes.names_a_thing(term)
  )
}

// A private or an Irish registration, such as "JON 1".
fn may_be_plate(text: [Term]) -> Bool {
  text is [:word(letters), :number(_)] | [:number(_), :word(letters)]
    and letters.size <= 3
    and not vocabulary.is_filler(letters)
}
