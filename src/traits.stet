// Reads the clues that say which driver or vehicle a request is for.
import ./changes
import ./clauses { Clause }
import ./dates
import ./terms { Term, word_in }
import ./vocabulary
import ./words

pub data Traits {
  births: List<Text> = [],
  kinds: List<Text> = [],  // Of vehicle, if there's no registration.

  // Words of a name that aren't among the details: small ones that may be part of it, and then any
  // that the next sentence gives, as in "Add Mr Roe. His name is Tom Roe."
  names: List<Text> = [],
}

// Whether both give one of these, and don't agree on it.
pub fn Traits.differs(self, other: Traits) -> Bool {
  claim if not @births.is_empty() and not other.births.is_empty() and @births != other.births {
    result
  }

  claim if self == other { not result }

  conflict(@births, other.births) or conflict(@kinds, other.kinds) or conflict(@names, other.names)
}

fn conflict(a: [Text], b: [Text]) -> Bool { not a.is_empty() and not b.is_empty() and a != b }

// The birth dates and names from outside the clause only count if it may be about a driver.
pub fn of(clause: Clause, nearby_births: [Text], names: [Text]) -> Traits {
  all = clause.before + clause.asked
  is_of_driver = not changes.is_of_vehicles(clause)
    and changes.may_be_of_driver(clause.action, changes.topics_in(all))
  births = births_in(all)
  Traits {
    births: if births.is_empty() and is_of_driver { copy nearby_births } else { births },
    kinds: if all.any(changes.is_plate) { [] } else { kinds_in(all) },
    names: if is_of_driver { copy names } else { [] },
  }
}

// One that names no whole day, as in "born in March 1960", is known by its words.
pub fn births_in(text: [Term]) -> List<Text> {
  var found = List<Text>()
  for at, term in text {
    if term is :date(phrase) and phrase.birth is some(birth) { found.push(birth) }
    spelling = match term {
      :number(digits) => digits[..]
      :word(word) if words.has_digit(word) or dates.names_day_or_month(word) => word[..]
      else => continue
    }

    follows_birth = (text.get(at - 1) is some(:date(phrase)) and phrase.birth is not none)
      or text[..at].last_items(4).any(each => each is :word(word) and dates.says_birth(word))
    if follows_birth { found.push(spelling) }
  }

  found
}

fn kinds_in(text: [Term]) -> List<Text> {
  var kinds = List<Text>()
  for at in 0..text.size {
    if vocabulary.kind_of_vehicle(word_in(text, at)) is some(kind) { kinds.push_unique("{kind}") }
  }

  kinds
}
