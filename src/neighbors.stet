// Gives a request what it leaves to the sentences beside it. There are four ways, in this order.
//
// 1. `join` is for a next sentence that states the new value: "It should be 1 April." The two are
//    read again as one, since a value has to be told from timing. This rules out 3 and 4.
// 2. `find_lender` is for a missing detail on either side, such as a registration. The lender's
//    terms are added to the clause. This is tried even after 1, and rules out 3 and 4 only if the
//    lender comes after the request.
// 3. `find_introduction` is for a next sentence with a known opening, such as "His name is". Its
//    terms are added in the same way. This rules out 4.
// 4. `next_of_each` is for any other next sentence. That's no part of the change, and is only a
//    clue that a resend may be a different one.
//
// The first three stay within a paragraph, and only take a sentence that speaks of no change.
import ./book { Book }
import ./changes { has_details, is_detail, is_identifier }
import ./clauses { Clause, Clauses }
import ./courtesies { Said }
import ./dates { Calendar }
import ./paragraphs { Piece }
import ./remarks { is_aside }
import ./sentences { Sentence }
import ./sequels
import ./terms
import ./traits
import ./values
import ./vehicles
import ./vocabulary
import ./words

// Reads a paragraph's sentences, and completes its requests in the first three ways.
pub fn read(pieces: [Piece], book: Book, calendar: Calendar) -> List<Sentence> {
  var paragraph = read_and_join(pieces, book, calendar)
  for at in 0..paragraph.size {
    if find_lender(paragraph, at) is some(lender) { lend(edit paragraph, lender, at, 0) }
    if find_introduction(paragraph, at) is some((lender, clause)) {
      lend(edit paragraph, lender, at, clause)
    }
  }

  paragraph
}

// What's near a request, and is no part of its change.
pub data Nearby {
  next: Next?,
  births: List<Text>,  // In the other sentences, as far as the next request on either side.
  has_end: Bool,       // Its own sentence or the next has an end date.
}

// Returns one for each sentence that asks, in order.
pub fn nearby(text: [List<Sentence>]) -> List<Nearby> {
  (next, births, ends) = (next_of_each(text), births_between(text), near_ends(text))
  var found = List<Nearby>(), at = 0
  for paragraph in text {
    for sentence in paragraph {
      if sentence.asks() {
        found.push(Nearby {
          next: if sentence.is_completed { none } else { next[at] },
          births: births[found.size].union(births[found.size + 1]).keys(),
          has_end: ends[at],
        })
      }

      at += 1
    }
  }

  found
}

// Reads "Please change the renewal date. It should be 1 April." as one sentence.
fn read_and_join(paragraph: [Piece], book: Book, calendar: Calendar) -> List<Sentence> {
  var done = List<Sentence>(), previous: Str? = none
  has_driver = paragraph.any(piece => sequels.may_name_driver(piece.text))
  for piece in paragraph {
    text = piece.text[..]
    if piece.kind == :enquiry {
      done.push(Sentence.enquiry(text, book, calendar))
      previous = none
      continue
    }

    sentence = Sentence.read(text, book, calendar, has_driver) else continue
    if previous is some(asking)
        and edit done.last() is some(last)
        and gives_value(sentence, text, last)
        and join(asking, text, book, calendar, has_driver) is some(joined)
        and joined.terms.count(is_detail) > last.terms.count(is_detail) {
      last = Sentence { ..joined, is_item: last.is_item, is_completed: true }
      previous = none
    } else {
      done.push(Sentence { ..sentence, is_item: piece.kind == :item })
      previous = text
    }
  }

  done
}

// Whether the sentence, which was read from `text`, has the value that the request ends without.
fn gives_value(sentence: Sentence, text: Str, request: Sentence) -> Bool {
  clause = request.clauses.asking.last() else return false
  if not has_details(clause.before + clause.asked) or sentence.clauses != Clauses {} {
    return false
  }

  (values.is_missing(clause) and values.is_stated(words.split(text)))
    or (sentence.role is :name | :value
      and vocabulary.sets_value(clause.action)
      and sequels.is_open(clause, request.wording))
}

// The courtesies between the two are left out, unless they bear on the timing, as they do in "As
// discussed yesterday, it should be Acme".
fn join(
  first: Str,
  second: Str,
  book: Book,
  calendar: Calendar,
  is_near_driver: Bool,
) -> Sentence? {
  whole = try Sentence.read("{first} {second}", book, calendar, is_near_driver)
  (asking, value) = (courtesies.split(first), courtesies.split(second))
  if asking.end == asking.words.size and value.start == 0 { return whole }
  head = Said { ..asking, start: 0 }.trim(first)
  tail = Said { ..value, end: value.words.size }.trim(second)
  plain = try Sentence.read("{head.trim_end_chars(",")} {tail}", book, calendar, is_near_driver)
  if changes.date_in(plain.terms) != changes.date_in(whole.terms) { return whole }

  // The day in "thanks Sam speak tomorrow" went with the courtesy, but it's still a remark's.
  between = asking.words[asking.end..] + value.words[..value.start]
  has_day = List
    .filled_by(between.size, at => at)
    .any(at => dates.read_at(between, at, calendar) is not none)
  asides = if has_day { whole.terms.filter(is_aside) } else { [] }
  Sentence { ..plain, wording: whole.wording, terms: plain.terms + asides }
}

// Finds the other half of "We've bought a van, AB12 CDE. Please add it."
fn find_lender(paragraph: [Sentence], at: Int) -> Int? {
  [clause] = paragraph[at].clauses.asking else return none
  neighbors =
    [at + 1, at - 1].filter(other => paragraph.get(other) is some(next) and completes(next, clause))
  neighbors.first_where(other => paragraph[other].terms.any(is_identifier)) else neighbors.first()
}

fn completes(neighbor: Sentence, clause: Clause) -> Bool {
  if neighbor.clauses != Clauses {} or neighbor.is_borrowed { return false }

  // "Good to talk."
  if terms.word_in(neighbor.terms, 0) == "good" and neighbor.terms.size <= 4 { return false }

  own = clause.before + clause.asked
  topics =
    own.filter_map(term => if term is :word(word) { vocabulary.topic_of(word) } else { none })
  if not has_details(own) {
    return neighbor.terms.any(is_identifier)
      or (not topics.is_empty() and has_details(neighbor.terms))
  }

  // "We've moved to 1 High St, LS1 4AB. Please change our postal address."
  has_value = neighbor.terms.any(term => is_identifier(term) and not changes.is_plate(term))
  if has_value and values.is_missing(clause) { return true }

  // "Please add the Transit. Its registration is AB12 CDE."
  not own.any(changes.is_plate)
    and neighbor.terms.any(changes.is_plate)
    and (topics == [:vehicle] or neighbor.terms.any(term => term is :word("reg" | "registration")))
}

// Finds the likes of "His name is Tom Roe" after a request, and the one clause that it can be for.
fn find_introduction(paragraph: [Sentence], at: Int) -> (Int, Int)? {
  request = paragraph[at]
  if not request.asks() or request.is_completed { return none }
  lender = at + 1 + try paragraph[at + 1..].find_where(each => not each.terms.is_empty())
  next = paragraph[lender]
  if next.role is not (:name | :value)
      or next.clauses != Clauses {}
      or not has_details(next.terms) {
    return none
  }

  asking = request.clauses.asking
  [clause] = List.filled_by(asking.size, index => index).filter(index => {
    sequels.is_open(asking[index], request.wording)
      and (vocabulary.sets_value(asking[index].action)
        or not asking[index].asked.any(changes.is_plate))
  }) else return none

  (lender, clause)
}

// Gives the lender's terms to this clause of the sentence at `at`.
fn lend(edit paragraph: List<Sentence>, lender: Int, at: Int, clause: Int) {
  is_of_other = (paragraph[at].object, paragraph[lender].object) is (:other, _) | (:unnamed, :other)
  lent =
    paragraph[lender].terms.map(term => if is_of_other { vehicles.as_detail(term) } else { term })
  edit borrower = paragraph[at].clauses.asking[clause]
  if lender < at { borrower.before = lent + borrower.before } else { borrower.asked += lent }
  paragraph[at].wording =
    "{paragraph[min(at, lender)].wording} {paragraph[max(at, lender)].wording}"
  lent_names = paragraph[lender].names.keys()
  paragraph[at].names.extend(lent_names)
  lent_words = copy paragraph[lender].doubtful_names
  paragraph[at].doubtful_names += lent_words
  if lender > at { paragraph[at].is_completed = true }
  paragraph[lender].is_borrowed = true
}

// A sentence that follows another, past any courtesies.
pub data Next { wording: Str, role: sequels.Role, paragraph: Int }

// For each sentence, the next one that's no request, courtesy, sign-off or signature.
fn next_of_each(text: [List<Sentence>]) -> List<Next?> {
  var found = List<Next?>(), next: Next? = none
  for index, paragraph in reverse text {
    for sentence in reverse paragraph {
      found.push(next)
      if sentence.asks() or sentence.role == :header {
        next = none
      } else if sentence.role == :sign_off {
        if next is some(below) and is_signature(below, index) { next = none }
      } else if sentence.role != :courtesy {
        next = Next { wording: sentence.wording, role: sentence.role, paragraph: index }
      }
    }
  }

  found.reversed()
}

// Whether what follows a sign-off goes with it, as it doesn't in "Thanks. He is Tom Roe."
fn is_signature(next: Next, paragraph: Int) -> Bool {
  next.role == :other and not (next.paragraph == paragraph and next.wording.ends_with("."))
}

// The birth dates in other sentences before the first request, between each two, and after the
// last.
fn births_between(text: [List<Sentence>]) -> List<Set<Text>> {
  var gaps = List<Set<Text>>(), births = Set<Text>()
  for paragraph in text {
    for sentence in paragraph {
      if sentence.asks() {
        gaps.push(replace(edit births, Set()))
      } else if not sentence.is_borrowed {
        births.extend(traits.births_in(sentence.terms))
      }
    }
  }

  gaps + [births]
}

// For each sentence, whether it or the next has an end date. One that lends details counts as part
// of the request's own.
fn near_ends(text: [List<Sentence>]) -> List<Bool> {
  all = text.flat_map(paragraph => paragraph.map(each => (each.has_end, each.is_borrowed)))
  List.filled_by(all.size, at => {
    from = if all.get(at - 1) is some((_, true)) { at - 1 } else { at }
    next = if all.get(at + 1) is some((_, true)) { at + 2 } else { at + 1 }
    all[from..].first_items(next + 1 - from).any(((has_end, _)) => has_end)
  })
}
