// Boils a clause down to the change it asks for, so that equal changes are the same request.
import ./clauses { Clause }
import ./dates { Asked }
import ./paperwork
import ./terms { Term, word_in }
import ./vocabulary { Action, Topic }

// `details` tell it from other changes of its kind. They keep their order, since "from 1m to 2m"
// isn't "from 2m to 1m". The date that it takes effect is no part of a change.
pub data Change {
  action: Action,
  topics: List<Topic>,
  details: List<Text>,
  units: List<Text> = [],  // Words that are no details, but tell one new value from another.
}

// The register knows a change by its label, so different changes need different ones, and rewording
// a label would part it from its row.
pub fn Change.label(self) -> Text {
  var kind = (["{@action.name}"] + @topics.map(topic => "{topic.name}")).join(" ")
  var notes = @units.map(unit => note_on(unit))
  if @details.any(each => reads_as_length(each)) { notes.push("as a date") }
  if not notes.is_empty() { kind.add(" ({notes.join(", ")})") }
  if @details.is_empty() { kind } else { "{kind}: {@details.join(" ")}" }
}

fn note_on(unit: Str) -> Text {
  match unit {
    "$" | "€" => "in {unit}"
    "from" => "old value last"
    else => "to {unit}"
  }
}

// Whether it's a new date whose words could be separate details too, as "2 weeks time" could.
fn reads_as_length(detail: Str) -> Bool {
  if not detail.has(' ') { return false }
  said = detail.words().map(word => "{word}")
  dates.length_end(said, 0) is not none and not said.any(word => vocabulary.is_filler(word))
}

// Returns nothing if the clause doesn't say what to change, or is only about paperwork. Adding or
// removing several vehicles is a change for each.
pub fn read(clause: Clause) -> List<Change> {
  if paperwork.is_all_of(clause) { return [] }
  all = clause.before + clause.asked
  if is_of_vehicles(clause) { return vehicle_changes(clause.action, all) }

  // Beside a registration, "the van" says nothing more.
  topics = topics_in(all)
  change = Change {
    action: clause.action,
    topics: topics.filter(topic => topic is not :vehicle or not all.any(is_plate)),
    details: details_in(all),
    units: if vocabulary.sets_value(clause.action) { units_in(all) } else { [] },
  }

  is_about_policy = not topics.is_empty()
    or all.any(term => term is not (:word(_) | :name(_) | :date(_) | :new_date(_)))
  if change.topics.is_empty() and change.details.is_empty() { return [] }
  if vocabulary.is_everyday_verb(clause.verb) and not is_about_policy { return [] }
  [change]
}

pub fn date_in(text: [Term]) -> Asked {
  phrases = text.filter_map(term => if term is :date(phrase) { phrase } else { none })
  if phrases.size > 1 and text.any(term => term is :word("respectively")) { return :unclear }
  dates.choose(phrases)
}

pub fn has_day(text: [Term]) -> Bool { date_in(text) != :not_given }

// The date that a starting word gives, such as "from" or "effective".
pub fn starting_date(text: [Term]) -> Asked {
  date_in(text.filter(term => term is :date(phrase) and phrase.role == :start))
}

// Any registration, whether it's the vehicle that's asked for or only a detail.
pub fn is_plate(term: Term) -> Bool { term is :registration(_) | :detail_plate(_) }

pub fn detail(term: Term) -> Text? {
  match term {
    :word(word) if vocabulary.is_filler(word) or vocabulary.topic_of(word) is not none => none
    :word(word) => "{vocabulary.in_full(word)}"
    :name(text)
      | :registration(text)
      | :detail_plate(text)
      | :postcode(text)
      | :number(text)
      | :new_date(text) => text
    :policy(_) | :unknown_policy | :date(_) => none
  }
}

pub fn is_detail(term: Term) -> Bool { detail(term) is not none }

pub fn has_details(text: [Term]) -> Bool { text.any(is_detail) }

// A registration, a postcode or the sign of an amount, any of which says just which thing is meant.
pub fn is_identifier(term: Term) -> Bool {
  term is :registration(_) | :postcode(_) | :word("£" | "$" | "€")
}

fn details_in(text: [Term]) -> List<Text> {
  var details = List<Text>()
  for at, term in text {
    if detail(term) is some(found) {
      details.push(found)
    } else if is_part_of_value(text, at) {
      details.push(word_in(text, at))
    }
  }

  details
}

// Whether a word that's a filler or a topic elsewhere tells one value from another here, as it does
// in "Will Jones", "Flat A", "12 New Road", "Park Drive" and "under 25".
fn is_part_of_value(text: [Term], at: Int) -> Bool {
  :word(word) = text[at] else return false
  (before, next) = (word_in(text, at - 1), text.get(at + 1))
  leads_name = next is some(term) and term is :word(_) | :name(_) and detail(term) is not none
  follows_number = text.get(at - 1) is some(:number(_))
  if before is "mr" | "mrs" | "ms" | "miss" and leads_name { return true }
  match word {
    "will" | "reg" => leads_name
      and (at == 0 or before is "please" | "kindly" | "you" | "need" | "to" | "with" | "driver")
    "a" | "i" => vocabulary.takes_letter(before) or (word == "a" and follows_number and leads_name)
    "new" => leads_name and (follows_number or before is "to" | "," | "at")
    "over" | "under" | "above" | "below" => next is some(:number(_) | :word("£" | "$" | "€"))
    "drive" => text.get(at - 1) is some(:word(_) | :name(_))
      and detail(text[at - 1]) is not none
      and (text[..at].last_items(3).any(term => term is :number(_))
        or text[..at].last_items(12).has(:word("address")))
    else => false
  }
}

// "$500" isn't "£500", though "500" is, and "to a van" isn't "to a car". Nor is "to 1 from 2" the
// same as "from 1 to 2".
fn units_in(text: [Term]) -> List<Text> {
  last_plate = text.find_last_where(is_plate) else -1
  var units = Set<Text>()
  for at in 0..text.size {
    word = word_in(text, at)
    is_new_kind = at > last_plate
      and (word_in(text, at - 1) == "to" or word_in(text, at - 2) == "to")
      and vocabulary.topic_of(word) is some(:vehicle)
    if is_new_kind or word is "$" | "€" { units.add(word) }
  }

  if text.find_last_where(term => term is :word("from" | "to")) is some(last)
      and word_in(text, last) == "from"
      and text[last..].any(term => detail(term) is not none) {
    units.add("from")
  }

  units.keys()
}

// "Add Jo Roe" needs no "driver".
pub fn may_be_of_driver(action: Action, topics: [Topic]) -> Bool {
  topics.has(:driver) or (action is :add | :remove | :replace and topics is [] | [:vehicle])
}

pub fn topics_in(text: [Term]) -> List<Topic> {
  var found = Set<Topic>()
  for at in 0..text.size {
    word = word_in(text, at)
    if vocabulary.topic_of(word) is some(topic) and not is_part_of_value(text, at) {
      found.add(topic)
    }

    // "Breakdown cover" is a thing to add, but "our cover" is only the policy.
    if word == "cover"
        and at > 0
        and text[at - 1] is :word(_)
        and detail(text[at - 1]) is not none {
      found.add(:cover)
    }
  }

  Topic.all.filter(topic => found.has(topic))
}

// Whether the registrations are themselves what's added or removed, as they are in "add the Ford
// AB12 CDE" and "we sold AB12 CDE, please remove it". In "add a tow bar to AB12 CDE" they aren't.
pub fn is_of_vehicles(clause: Clause) -> Bool {
  if clause.action is not (:add | :remove) { return false }
  all = clause.before + clause.asked
  lead = all[..all.find_where(is_plate) else return false]
  if all[lead.size] is :detail_plate(_) { return false }
  if lead.any(term => term is :word(word) and vocabulary.leaves_out(word)) { return false }
  if topics_in(all).any(topic => topic is not :vehicle) { return false }

  asked = clause.asked
  (some(first), some(last)) = (asked.find_where(is_plate), asked.find_last_where(is_plate))
    else return clause.before.count(is_plate) == 1 and not asked.any(names_something)

  if clause.before.any(is_plate) { return false }
  if asked[..first].any(term => term is :word("but" | "than")) { return false }
  if word_in(asked, first - 1) == "bar" { return false }
  if asked[first..last].any(term => term is :word(word) and vocabulary.sets_apart(word)) {
    return false
  }

  object = asked[..first].find_where(names_something) else return true
  for at in object..first {
    leads_to_policy =
      asked[at..first].first_items(4).any(term => term is :policy(_) | :word("policy"))
    if vocabulary.is_preposition(word_in(asked, at)) and not leads_to_policy { return false }
  }

  true
}

pub fn names_something(term: Term) -> Bool {
  detail(term) is not none or term is :word("him" | "her")
}

pub fn names_a_thing(term: Term) -> Bool {
  detail(term) is not none or (term is :word(word) and vocabulary.topic_of(word) is not none)
}

// A vehicle's make and color are left out, since a repeat seldom describes it in the same words.
fn vehicle_changes(action: Action, text: [Term]) -> List<Change> {
  text.filter(is_plate)
    .filter_map(detail)
    .map(plate => Change { action, topics: [:vehicle], details: [plate] })
}
