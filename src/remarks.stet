// Tells a request's own dates from those in a passing remark, such as "call me tomorrow".
import unicode
import ./absences
import ./dates
import ./terms { Source, Term, word_in }
import ./vocabulary
import ./words

// The positions of terms that are surely a request's, and of no remark.
pub data Anchors {
  cues: Set<Int> = Set(),  // Where the asking begins, so whatever comes before is another part.
  others: Set<Int>,
}

// Makes a plain date of each that begins an absence, unless it's in the request itself, and returns
// whether there was one. With no anchors, the sentence has no request.
pub fn unstart_absences(edit sentence: List<Term>, source: Source, anchors: Anchors) -> Bool {
  var found = absences.dates_in(sentence, source)
  if not anchors.others.is_empty() {
    in_remark = find_remarks(sentence, anchors, Layout.of(sentence, source))
    found.retain(at => in_remark.has(at))
  }

  for at in found {
    if sentence[at] is :date(phrase) and phrase.role == :start {
      sentence[at] = :date(dates.Phrase { ..phrase, role: :plain })
    }
  }

  not found.is_empty()
}

// Sets each remark's date aside, and returns whether there was one. There's then no telling which
// date is meant, so the request's own are made unclear too, unless they have a starting word.
pub fn set_aside(edit sentence: List<Term>, source: Source, anchors: Anchors) -> Bool {
  if anchors.others.is_empty() { return false }
  in_remark = find_remarks(sentence, anchors, Layout.of(sentence, source))
  if not in_remark.any(at => has_no_starting_word(sentence[at])) { return false }

  for at in 0..sentence.size {
    :date(phrase) = sentence[at] else continue
    if not (phrase.role == :plain or (phrase.is_between and in_remark.has(at))) { continue }
    role = if in_remark.has(at) { dates.Role.aside } else { :plain }
    sentence[at] = :date(dates.Phrase { ..phrase, role, date: none })
  }

  true
}

pub fn is_aside(term: Term) -> Bool { term is :date(phrase) and phrase.role == :aside }

pub fn has_no_starting_word(term: Term) -> Bool {
  term is :date(phrase) and (phrase.role == :plain or phrase.is_between)
}

// What the terms leave out of a sentence. The positions are those of terms.
data Layout {
  after_lead: Set<Int>,     // After a dash, a colon or an opening bracket.
  after_bracket: Set<Int>,  // After a closing bracket.
  after_stop: Set<Int>,     // A full stop before a number doesn't end a sentence.
  names: Set<Text>,         // The words with a capital, but for the first and a form's labels.
  absences: Set<Int>,       // "I'm on holiday from 5 March" is a remark, though it's all timing.
}

fn Layout.of(sentence: [Term], source: Source) -> Layout {
  (text, starts) = (source.text, source.starts)
  names =
    unicode.words(text)[1..].filter(word => is_written_as_name(word) and not word.ends_with(":"))

  // As in "add Al and Jo Holiday from 5 March".
  has_surname = names.has("Holiday") and not text.lower_ascii().contains("on holiday")
  Layout {
    after_lead: terms_after(text, ["(", "—", " - ", " – ", " -- ", ": "], starts),
    after_bracket: terms_after(text, [")"], starts),
    after_stop: terms_after(text, [". "], starts),
    names: Set.of(names.flat_map(name => words.split(name))),
    absences: if has_surname { Set() } else { Set.of(absences.dates_in(sentence, source)) },
  }
}

// It begins with a capital in any alphabet, and is neither an initial nor all in capitals.
fn is_written_as_name(word: Str) -> Bool {
  word.char_list() is [first, _, ..] and unicode.is_upper(first) and word != word.upper_ascii()
}

fn terms_after(text: Str, marks: [Str], starts: [Int]) -> Set<Int> {
  word_starts = words.positions_after(text, marks)
  Set.of(List.filled_by(starts.size, at => at).filter(at => word_starts.has(starts[at])))
}

// Cuts the sentence into parts, and returns the positions of the terms in those that are remarks.
fn find_remarks(sentence: [Term], anchors: Anchors, layout: Layout) -> Set<Int> {
  var in_remark = Set<Int>(), start = 0, is_anchored = false, was_remark = false
  for at in 0..sentence.size {
    if anchors.cues.has(at) or anchors.others.has(at) { is_anchored = true }
    end = at + 1
    is_cut = end == sentence.size
      or layout.after_lead.has(end)
      or layout.after_bracket.has(end)
      or (layout.after_stop.has(end) and sentence[end] is :date(_))
      or opens_part(sentence, end, is_anchored)
      or anchors.cues.has(end)
    if not is_cut { continue }

    // The date in "MOT due: 3 March" belongs to the words before it.
    part = sentence[start..end]
    is_tail = was_remark
      and (part == [:word(",")] or (layout.after_lead.has(start) and part[0] is :date(_)))
    positions = List.filled_by(part.size, offset => start + offset)
    was_remark = not is_anchored
      and (is_tail
        or positions.any(each => layout.absences.has(each))
        or not (only_names_things(part, layout.names) or ends_list(part)))
    if was_remark { in_remark.extend(positions) }

    start = end
    is_anchored = false
  }

  in_remark
}

fn opens_part(sentence: [Term], at: Int, is_anchored: Bool) -> Bool {
  match word_in(sentence, at) {
    "as" => word_in(sentence, at + 1) is not ("a" | "an")
    "i" | "we" | "he" | "she" | "they" => is_anchored
    "for" | "until" | "till" => sentence[at - 1] is :date(_)
    "the" | "its" | "it" | "our" | "my" => sentence[at - 1] is :policy(_)
    word => vocabulary.opens_remark(word)
      or (vocabulary.is_about_contact(word)
        and sentence[at - 1] is :policy(_) | :registration(_) | :detail_plate(_))
  }
}

// "Jo, Al and the white van" goes on with a request, as words that say something new don't.
fn only_names_things(part: [Term], names: Set<Text>) -> Bool {
  for at, term in part {
    if is_name_like(term, names) or vocabulary.links_things(word_in(part, at)) { continue }
    if word_in(part, at) is "am" | "pm" and part.get(at - 1) is some(:number(_)) { continue }
    is_adjective = word_in(part, at - 1) is "a" | "an" | "the" | "our" | "my" | "as"
      and part.get(at + 1) is some(next)
      and next is not :date(_)
      and is_name_like(next, names)
    if not is_adjective { return false }
  }

  true
}

fn is_name_like(term: Term, names: Set<Text>) -> Bool {
  :word(word) = term else return true
  names.has(word) or words.has_digit(word) or vocabulary.topic_of(word) is not none
}

// "... and roof rack to MOT-1001", "... and products limit to £5m"
fn ends_list(part: [Term]) -> Bool {
  to = part.find_where(term => term is :word("to" | "from" | "off")) else return false
  is_item = word_in(part, 0) == "and"
    or (word_in(part, 0) == "," and part.any(term => term is :registration(_) | :detail_plate(_)))
  has_verb = part.any(
    term => term is :word(word) and (vocabulary.is_about_contact(word) or vocabulary.is_verb(word))
  )
  is_item
    and not has_verb
    and (part[to..].first_items(3).any(term => term is :policy(_) | :word("policy"))
      or word_in(part, to - 1) is "limit" | "excess")
}
