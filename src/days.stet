// Gives each change of a sentence its own day, as in "add AB12 CDE today, and XY34 ZZZ from
// 1 March". A single day covers them all.
import time { Date }
import ./changes { date_in, has_day, is_plate }
import ./clauses { Clause }
import ./dates { Asked, Phrase }
import ./terms { Term, word_in }
import ./vocabulary

// Returns a date for each change that `changes.read` can find in each clause.
pub fn of(asking: [Clause]) -> List<List<Asked>> {
  items_of = asking.map(items_in)
  items = items_of.flat_map(each => each)
  apart = if items.size > 1 { days_apart(items) } else { none }
  var found = List<List<Asked>>(), done = 0
  for index, clause in asking {
    size = items_of[index].size
    found.push(
      if size == 1 and has_several_days(clause) {
        [:unclear]
      } else if apart is some(each) {
        copy each[done..done + size]
      } else {
        List.filled(size, date_in(clause.before + clause.asked))
      }
    )
    done += size
  }

  found
}

// The words on each side of a change, which are a vehicle's or a whole clause's.
data Item { lead: List<Term>, trail: List<Term>, shares_verb: Bool = false }

fn items_in(clause: Clause) -> List<Item> {
  if not changes.is_of_vehicles(clause) {
    // A clause that goes on from another may begin with its "and".
    size = if word_in(clause.asked, 0) == "and" { 1 } else { 0 }
    return [Item { lead: clause.before + clause.asked[..size], trail: copy clause.asked[size..] }]
  }

  all = clause.before + clause.asked
  gaps = all.split_where(is_plate)
  all_trail = gaps[1..].all(has_day)
  var items = List<Item>(), lead = gaps[0]
  for index in 1..gaps.size {
    gap = gaps[index]
    cut = if all_trail or index == gaps.size - 1 {
      none
    } else {
      gap.find_last_where(is_and) else if has_day(lead) { gap.find(:word(",")) } else { none }
    }

    items.push(Item {
      lead: copy lead,
      trail: copy gap[..cut else gap.size],
      shares_verb: gaps.size > 2,
    })

    lead = gap[cut else gap.size..]
  }

  items
}

fn is_and(term: Term) -> Bool { term is :word("and") }

// Returns none if there's one day at most.
fn days_apart(items: [Item]) -> List<Asked>? {
  all_trail = items.all(item => has_day(item.trail))
  var own = List<Asked>(), named = Set<Asked>(), is_disputed = false
  for index, item in items {
    (lead, trail) = (date_in(item.lead), date_in(item.trail))
    named.extend([lead, trail].filter(day => day != :not_given))
    is_shared = not all_trail and ends_with_other_day(item.trail, items.get(index + 1))
    if is_shared { is_disputed = true }
    own.push(match (lead, trail) {
      _ if is_shared => :unclear
      (_, :not_given) => lead
      (:not_given, _) => trail
      else => if all_trail or lead == trail { trail } else { :unclear }
    })
  }

  if named.size < 2 and not is_disputed { return none }

  // A day before a list's first vehicle may be for all of them, or only say when to see to it.
  has_lead = items.any(item => has_day(item.lead))
  is_heading = has_day(items[0].lead) and not has_day(items[0].trail)
  if is_heading and items.any(item => has_day(item.trail)) and items[0].shares_verb {
    own[0] = :unclear
  }

  // In "A and B today", A shares B's day.
  first_dated = own.find_where(day => day != :not_given) else own.size
  var shared = Asked.unclear
  for index in reverse 0..items.size {
    if own[index] == :not_given {
      own[index] = shared
    } else if index > 0 {
      is_joined = items[index].lead.any(is_and)
        and (index == first_dated or items[index - 1].trail.last() is not some(:word(",")))
      shared = if is_joined and not has_lead { own[index] } else { :unclear }
    }
  }

  own
}

// Whether a second day ends these words, and may be another change's: "today from 1 March please
// remove", "from 1 February and 1 March".
fn ends_with_other_day(trail: [Term], next: read Item?) -> Bool {
  last = trail.find_last_where(term => has_day([term])) else return false
  earlier = trail[..last].find_last_where(term => has_day([term])) else return false
  if date_in([trail[earlier]]) == date_in([trail[last]]) { return false }
  trail[earlier + 1..last].filter(term => term is not :word(",")) is [:word("and")]
    or (next is some(item)
      and trail[last + 1..].all(term => term is :word(","))
      and not (item.lead.any(is_and) or has_day(item.lead) or has_day(item.trail)))
}

// Whether one change has several things with different days, as "add Jo today and Al on Monday"
// has.
fn has_several_days(clause: Clause) -> Bool {
  if clause.before.count(is_date) + clause.asked.count(is_date) < 2 { return false }
  if changes.is_of_vehicles(clause) { return false }
  text = clause.wanted()
  var last = date_in(clause.before), things = 0, things_at_last = 0, differs = false, start = 0
  for end in 0..=text.size {
    if text.get(end) is not (none | some(:date(_) | :word("," | "and" | "but" | "plus"))) {
      continue
    }

    if names_what_changes(text[start..end], clause) { things += 1 }
    start = end + 1
    is_misread =
      text.get(end) is some(:date(phrase)) and phrase.role == :aside and ends_with_name(text[..end])
    day = if is_misread { :unclear } else { date_in(text[end..].first_items(1)) }
    if day == :not_given { continue }
    if last != :not_given and last != day and things > things_at_last { differs = true }
    last = day
    things_at_last = things
  }

  differs and things > 1
}

fn is_date(term: Term) -> Bool { term is :date(_) }

// The days after "but Al Bolt" and "and al bolt" were taken for a remark's, as after "and it
// arrives".
fn ends_with_name(text: [Term]) -> Bool {
  text is [.., :word("and" | "but"), :word(first), :word(last)]
    and text.last_items(2).all(term => changes.detail(term) is not none)
    and not (vocabulary.is_about_contact(first) or last.ends_with("s"))
}

// "Al Bolt" does, and "as a driver" and "who joins" don't.
fn names_what_changes(part: [Term], clause: Clause) -> Bool {
  for at, term in part {
    word = word_in(part, at)
    if vocabulary.is_preposition(word)
        or vocabulary.opens_remark(word)
        or word is "he" | "she" | "they" | "with" {
      break
    }

    is_topic = vocabulary.sets_value(clause.action) and changes.names_a_thing(term)
    if is_topic or changes.detail(term) is not none { return true }
  }

  false
}

// Makes a day of the "now" in "add Jo now". That's only needed beside another day.
pub fn with_now(clause: Clause, today: Date) -> Clause {
  var asked = copy clause.asked
  offset = clause.verb_at - clause.cue_at
  for at in 0..clause.after_verb().size {
    if says_now(clause.after_verb(), at) {
      asked[offset + at] = :date(Phrase { role: :plain, date: today, is_relative: true, end: at })
    }
  }

  Clause { ..clause, asked }
}

// It says no day in "for now", "who is now 25" or ", now sold".
fn says_now(text: [Term], at: Int) -> Bool {
  word_in(text, at) == "now" and match word_in(text, at - 1) {
    "," => text.get(at + 1) is none | some(:word("," | "and" | "please"))
    before => before is not ("for" | "by" | "until" | "is" | "are" | "am" | "has" | "have" | "i"
      | "we" | "he" | "she" | "they" | "who" | "which" | "that" | "as")
  }
}
