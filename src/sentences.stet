// Splits lines into paragraphs of sentences, so that it doesn't matter where the lines were
// wrapped.
import ./courtesies
import ./enquiries
import ./quotes
import ./vocabulary
import ./words

part enquiry_lists

pub type Paragraph = List<Piece>

// A sentence, or a run of them that's still to be split.
pub data Piece { text: Text, kind: Kind = :plain }

pub type Kind =
  | plain
  | item     // It's in an item of a list that asks for something by itself.
  | enquiry  // It's a whole list that isn't to be acted on, with its heading.

pub fn paragraphs(lines: [Str]) -> List<Paragraph> {
  claim if lines.all(line => line == "") { result.is_empty() }

  var done = List<Paragraph>(), current = Paragraph(), previous = "", was_greeting = false
  kept = without_attributions(lines)
  var list_end = 0
  for at, line in kept {
    invariant if lines.all(each => each == "") { done.is_empty() and current.is_empty() }

    if at < list_end { continue }
    text = line.words().list().join(" ")
    if text == "" {
      // A colon promises more, so what follows the gap still belongs to it.
      if not previous.ends_with(":") { finish(edit done, edit current) }
      continue
    }

    item = strip_bullet(text)
    content = item else text[..]
    is_in_value = (is_sign_off(text) or is_greeting(text))
      and current.last() is some(above)
      and goes_on_with_value(text, above.text)
    is_new_request = opens_request(content, is_item: item is not none)
      or (not (current.is_empty() or is_in_value)
        and opens_politely(content, is_item: item is not none))
    if (is_sign_off(text) and not (is_in_value or is_new_request))
        or is_heading(text, previous)
        or is_next_day(text, current, below: kept.get(at + 1) else "")
        or is_subject_line(text)
        or is_subject_line(previous)
        or quotes.names_writer(text) {
      finish(edit done, edit current)
    } else if (item is not none or is_form_line(text))
        and current.is_empty()
        and done.pop() is some(above) {
      current = above  // A list, or a request's details, may come after a gap.
    }

    below = kept[at + 1..]
    has_list = leads_list(text, below)
    starts_sentence = is_new_request
      or was_greeting
      or (has_list and begins_with_capital(content) and enquiries.is_heading(content))
    was_greeting = is_greeting(text) and not is_in_value
    if not starts_sentence and edit current.last() is some(last) {
      edit run = last.text
      was_greeting = was_greeting and not ends_in_request(run)
      if item is not none and run.ends_with(".") { _ = run.pop() }
      run.add(if item is not none and not run.ends_with(":") { "; " } else { " " })
      run.add(content)
    } else {
      current.push(Piece { text: content, kind: if item is none { :plain } else { :item } })
    }

    previous = text
    if has_list and take_enquiry(edit current, below) is some(size) {
      list_end = at + 1 + size
      previous = ""
      finish(edit done, edit current)
    }
  }

  finish(edit done, edit current)
  done.map(runs => runs.flat_map(sentences_in))
}

fn sentences_in(run: Piece) -> List<Piece> {
  if run.kind == :enquiry { return [run] }
  split_at_stops(run.text).map(text => {
    is_enquiry = text.cut_text(": ") is (heading, some(list))
      and opens_item(list)
      and enquiries.is_heading(heading)
    Piece { text, kind: if is_enquiry { :enquiry } else { run.kind } }
  })
}

// Whether this is the Subject line of a quoted header, which is always a paragraph by itself.
pub fn is_subject_line(text: Str) -> Bool { quotes.field_name(text) == "subject" }

// Returns the words of one or more sentences, without their courtesies.
pub fn words_of(text: Str) -> List<Text> {
  split_at_stops(text)
    .flat_map(sentence => courtesies.split(sentence).inside().map(word => word.lower_ascii()))
}

fn finish(edit done: List<Paragraph>, edit current: Paragraph) {
  if not current.is_empty() { done.push(replace(edit current, [])) }
}

// "On 4 Jan 2027, Ann wrote:" is the mail program's, and its date mustn't be taken for a client's.
fn without_attributions(lines: [Str]) -> List<Str> {
  claim result.size == lines.size
  claim every at, line in lines {
    result[at] == line or (result[at] == "" and is_in_attribution(lines, at))
  }

  // A request is never taken for the mail program's words.
  claim every at, line in lines {
    if quotes.says_please(line) { result[at] == line }
  }

  var kept = List<Str>()
  for line in lines {
    kept.push(line)
    size = quotes.attribution_size(kept)
    for at in kept.size - size..kept.size { kept[at] = "" }
  }

  kept
}

spec fn is_in_attribution(lines: [Str], at: Int) -> Bool {
  require 0 <= at < lines.size

  quotes.ends_attribution(lines[at])
    or (quotes.opens_wrapped_attribution(lines[at])
      and lines.get(at + 1) is some(next)
      and quotes.ends_attribution(next))
}

fn strip_bullet(text: Str) -> Str? {
  (bullet, some(item)) = text.cut(' ') else return none
  number = bullet.strip_suffix(".") else bullet.strip_suffix(")") else ""
  is_numbered = number.size <= 2 and number.parse_digits(10) is not none
  if is_numbered or bullet is "-" | "*" | "•" | "·" { item } else { none }
}

const punctuation = ascii_set(" ,.!:")

fn first_word(text: Str) -> Text { text.cut_in(punctuation).0.lower_ascii() }

fn begins_with_capital(text: Str) -> Bool { text.get(0) is some('A'..='Z') }

// People often leave out the full stop at the end of a line.
fn opens_request(text: Str, is_item: Bool = false) -> Bool {
  (is_item or begins_with_capital(text)) and is_opening_word(first_word(text))
}

// "Sorry to chase, please add Jo"
fn opens_politely(text: Str, is_item: Bool) -> Bool {
  if not (is_item or begins_with_capital(text)) { return false }
  said = courtesies.split(text)
  said.start > 0 and said.inside().first() is some(word) and is_opening_word(word)
}

// Whether a request may begin with this word.
fn is_opening_word(word: Str) -> Bool {
  vocabulary.action_of(word) is not none or word is "please" | "kindly" | "can" | "could" | "also"
}

// With punctuation to end it, "Hey Sam," can stay in the sentence that follows it.
fn is_greeting(text: Str) -> Bool {
  word = first_word(text)
  (vocabulary.is_greeting(word)
      or (word is "hey" | "hiya" | "afternoon" and text[text.size - 1].is_letter()))
    and text.words().count() <= 3
}

// Whether a line that begins like a courtesy is part of a name, an address or a time begun above
// it.
fn goes_on_with_value(text: Str, run: Str) -> Bool {
  said = unfinished_words(run)
  is_name_wanted = said.has("name") and said is [.., "to"] | [.., "to" | "name", ","]
  is_time = not begins_with_capital(text) and first_word(text) is "morning" | "afternoon"
  is_name_wanted or (not said.is_empty() and (is_time or courtesies.opens_place_name(text)))
}

fn ends_in_request(run: Str) -> Bool {
  unfinished_words(run).any(word => vocabulary.action_of(word) is not none)
}

// This is room for a request and a few lines of names or of an address.
const max_request_bytes = 400

// Returns the last words of the run's last sentence, unless a full stop has ended that.
fn unfinished_words(run: Str) -> List<Text> {
  if run.ends_with(".") or run.ends_with("?") or run.ends_with("!") { return [] }
  words.split(split_at_stops(run.last_bytes(max_request_bytes)).last() else "")
}

// Such as the "Policy MOT-1001:" between two lists.
fn is_heading(text: Str, previous: Str) -> Bool {
  text.ends_with(":")
    and strip_bullet(text) is none
    and (text.starts_with("Policy ") or strip_bullet(previous) is not none)
}

// Such as the "From 1 March:" above a request, if another heading has the requests before it.
fn is_next_day(text: Str, above: [Piece], below: Str) -> Bool {
  text.ends_with(":")
    and begins_with_capital(text)
    and first_word(text) is "from" | "on" | "effective" | "now" | "today" | "tomorrow"
    and above.size > 1
    and above.first_items(2).any(run => run.text.ends_with(":"))
    and opens_request(below.trim())
}

fn is_form_line(text: Str) -> Bool {
  quotes.field_name(text) is "new address" | "vehicle" | "make" | "reg" | "registration" | "driver"
}

pub fn is_sign_off(text: Str) -> Bool {
  first_word(text) is "thanks" | "thank" | "many" | "regards" | "kind" | "best" | "cheers" | "yours"
        | "--"
      and (begins_with_capital(text) or text == "--")
    or text.starts_with("Sent from my ")
}

fn split_at_stops(run: Str) -> List<Text> {
  parts = run.words().list()
  var sentences = List<Text>(), start = 0
  for at, part in parts {
    if parts.get(at + 1) is some(next) and not ends_sentence(part, next) { continue }
    sentences.push(parts[start..at + 1].join(" "))
    start = at + 1
  }

  sentences
}

fn ends_sentence(word: Str, next: Str) -> Bool {
  stem = word.strip_suffix(".") else return word.ends_with("?") or word.ends_with("!")
  if opens_request(next) { return true }
  is_initial = stem.size == 1 and begins_with_capital(stem)
  is_before_number = next.get(0) is some('0'..='9')  // As in "Mar. 1" and "1 Mar. 2027".
  not (is_initial or is_before_number or is_abbreviation(stem.lower_ascii()))
}

fn is_abbreviation(stem: Str) -> Bool {
  stem is "mr" | "mrs" | "ms" | "dr" | "no" | "ref" | "reg" | "w.e.f" | "d.o.b" | "e.g" | "i.e"
}
