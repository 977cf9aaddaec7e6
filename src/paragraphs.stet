// Splits lines into paragraphs of sentences, so that it doesn't matter where the lines were
// wrapped.
import ./courtesies
import ./enquiries
import ./quotes
import ./vocabulary
import ./words

part enquiry_lists

pub type Paragraph = List<Piece>

// A sentence, or a run of them that's still to be split.
pub data Piece { text: Text, kind: Kind = :plain }

pub type Kind =
  | plain
  | item     // It's in an item of a list that asks for something by itself.
  | enquiry  // It's a whole list that isn't to be acted on, with its heading.

pub fn split(lines: [Str]) -> List<Paragraph> {
  claim if lines.all(line => line == "") { result.is_empty() }

  kept = without_attributions(lines)
  var page = Page {}, at = 0
  while at < kept.size {
    text = kept[at].words().list().join(" ")
    at += 1
    if text == "" {
      page.add_gap()
    } else {
      below = kept[at..]
      line = Line.of(text, page.open(), below)
      page.add(line, below)
      if line.leads_list { at += page.add_enquiry(below) }
    }
  }

  page.end_paragraph()
  page.done.map(runs => runs.flat_map(sentences_in))
}

// A line that isn't blank, with one space between its words.
data Line {
  text: Text,
  content: Text,  // The text without its bullet.
  is_item: Bool,
  opens_request: Bool,
  is_greeting: Bool,
  is_sign_off: Bool,
  leads_list: Bool,
}

// `above` is the line's paragraph so far. There "Morning Lane" may go on with an address, and is
// then no courtesy.
fn Line.of(text: Str, above: [Piece], below: [Str]) -> Line {
  item = strip_bullet(text)
  (content, is_item) = (item else text, item is not none)
  (greets, signs_off) = (is_greeting(text), is_sign_off(text))
  is_in_value =
    (greets or signs_off) and above.last() is some(run) and goes_on_with_value(text, run.text)
  Line {
    text,
    content,
    is_item,
    opens_request: opens_request(content, is_item)
      or (not (above.is_empty() or is_in_value) and opens_politely(content, is_item)),
    is_greeting: greets and not is_in_value,
    is_sign_off: signs_off and not is_in_value,
    leads_list: leads_list(text, below),
  }
}

// The lines so far, as runs of sentences.
type Page {
  done: List<Paragraph> = [],
  last: Paragraph = [],
  has_gap: Bool = false,  // A blank line or an enquiry's list has come after `last`.
  previous: Text = "",    // The last line that wasn't blank.
  follows_greeting: Bool = false,
}

fn Page.open(self) -> [Piece] {
  if @has_gap { @last[..0] } else { @last[..] }
}

// What a line begins.
type Start = paragraph | sentence | nothing

// Every rule of layout is here, and the first that fits wins.
fn Page.start_of(self, line: Line, below: [Str]) -> Start {
  text = line.text[..]
  if @last.is_empty() { return :paragraph }

  // The mail program's lines
  if is_subject_line(text) or is_subject_line(@previous) { return :paragraph }
  if quotes.names_writer(text) { return :paragraph }

  // "Thanks", but not "Thanks, please add Jo"
  if line.is_sign_off and not line.opens_request { return :paragraph }

  // "Policy MOT-1001:", "From 1 March:"
  if is_heading(text, @previous) { return :paragraph }
  if is_next_day(text, @open(), below: below.first() else "") { return :paragraph }

  // A list, or a request's details, may come after a gap.
  if @has_gap and not (line.is_item or is_form_line(text)) { return :paragraph }

  // These need no full stop before them.
  if line.opens_request or @follows_greeting { return :sentence }
  if line.leads_list and begins_with_capital(line.content) and enquiries.is_heading(line.content) {
    return :sentence
  }

  :nothing
}

fn Page.add(edit self, line: Line, below: [Str]) {
  start = @start_of(line, below)
  if start == :paragraph { @end_paragraph() }
  if start == :nothing and edit @last.last() is some(run) {
    // A greeting in the middle of a request may be a name, as in a list of drivers.
    @follows_greeting = line.is_greeting and not ends_in_request(run.text)
    run.go_on_with(line)
  } else {
    @follows_greeting = line.is_greeting
    @last.push(Piece { text: line.content, kind: if line.is_item { :item } else { :plain } })
  }

  @has_gap = false
  @previous = line.text
}

// Items that ask for nothing by themselves make one sentence: "Add these: AB12 CDE; XY34 ZZZ".
fn Piece.go_on_with(edit self, line: Line) {
  if line.is_item and @text.ends_with(".") { _ = @text.pop() }
  @text.add(if line.is_item and not @text.ends_with(":") { "; " } else { " " })
  @text.add(line.content)
}

// A colon promises more, so what follows the gap still belongs to it.
fn Page.add_gap(edit self) {
  if not @previous.ends_with(":") { @has_gap = true }
}

// If the page ends with an enquiry's heading, takes in the list below it. Returns how many lines
// that took.
fn Page.add_enquiry(edit self, below: [Str]) -> Int {
  size = take_enquiry(edit @last, below) else return 0
  @has_gap = true
  @previous = ""
  size
}

fn Page.end_paragraph(edit self) {
  if not @last.is_empty() { @done.push(replace(edit @last, [])) }
}

fn sentences_in(run: Piece) -> List<Piece> {
  if run.kind == :enquiry { return [run] }
  split_at_stops(run.text).map(text => {
    is_enquiry = text.cut_text(": ") is (heading, some(list))
      and opens_item(list)
      and enquiries.is_heading(heading)
    Piece { text, kind: if is_enquiry { :enquiry } else { run.kind } }
  })
}

// Whether this is the Subject line of a quoted header, which is always a paragraph by itself.
pub fn is_subject_line(text: Str) -> Bool { quotes.field_name(text) == "subject" }

// "On 4 Jan 2027, Ann wrote:" is the mail program's, and its date mustn't be taken for a client's.
fn without_attributions(lines: [Str]) -> List<Str> {
  claim result.size == lines.size
  claim every at, line in lines {
    result[at] == line or (result[at] == "" and is_in_attribution(lines, at))
  }

  // A request is never taken for the mail program's words.
  claim every at, line in lines {
    if quotes.says_please(line) { result[at] == line }
  }

  var kept = List<Str>()
  for line in lines {
    kept.push(line)
    size = quotes.attribution_size(kept)
    for at in kept.size - size..kept.size { kept[at] = "" }
  }

  kept
}

spec fn is_in_attribution(lines: [Str], at: Int) -> Bool {
  require 0 <= at < lines.size

  quotes.ends_attribution(lines[at])
    or (quotes.opens_wrapped_attribution(lines[at])
      and lines.get(at + 1) is some(next)
      and quotes.ends_attribution(next))
}

fn strip_bullet(text: Str) -> Str? {
  (bullet, some(item)) = text.cut(' ') else return none
  number = bullet.strip_suffix(".") else bullet.strip_suffix(")") else ""
  is_numbered = number.size <= 2 and number.parse_digits(10) is not none
  if is_numbered or bullet is "-" | "*" | "•" | "·" { item } else { none }
}

const punctuation = ascii_set(" ,.!:")

fn first_word(text: Str) -> Text { text.cut_in(punctuation).0.lower_ascii() }

fn begins_with_capital(text: Str) -> Bool { text.get(0) is some('A'..='Z') }

// People often leave out the full stop at the end of a line.
fn opens_request(text: Str, is_item: Bool = false) -> Bool {
  (is_item or begins_with_capital(text)) and is_opening_word(first_word(text))
}

// "Sorry to chase, please add Jo"
fn opens_politely(text: Str, is_item: Bool) -> Bool {
  if not (is_item or begins_with_capital(text)) { return false }
  said = courtesies.split(text)
  said.start > 0 and said.inside().first() is some(word) and is_opening_word(word)
}

// Whether a request may begin with this word.
fn is_opening_word(word: Str) -> Bool {
  vocabulary.action_of(word) is not none or word is "please" | "kindly" | "can" | "could" | "also"
}

// With punctuation to end it, "Hey Sam," can stay in the sentence that follows it.
fn is_greeting(text: Str) -> Bool {
  word = first_word(text)
  (vocabulary.is_greeting(word)
      or (word is "hey" | "hiya" | "afternoon" and text[text.size - 1].is_letter()))
    and text.words().count() <= 3
}

// Whether a line that begins like a courtesy is part of a name, an address or a time begun above
// it.
fn goes_on_with_value(text: Str, run: Str) -> Bool {
  said = unfinished_words(run)
  is_name_wanted = said.has("name") and said is [.., "to"] | [.., "to" | "name", ","]
  is_time = not begins_with_capital(text) and first_word(text) is "morning" | "afternoon"
  is_name_wanted or (not said.is_empty() and (is_time or courtesies.opens_place_name(text)))
}

fn ends_in_request(run: Str) -> Bool {
  unfinished_words(run).any(word => vocabulary.action_of(word) is not none)
}

// This is room for a request and a few lines of names or of an address.
const max_request_bytes = 400

// Returns the last words of the run's last sentence, unless a full stop has ended that.
fn unfinished_words(run: Str) -> List<Text> {
  if run.ends_with(".") or run.ends_with("?") or run.ends_with("!") { return [] }
  words.split(split_at_stops(run.last_bytes(max_request_bytes)).last() else "")
}

// Such as the "Policy MOT-1001:" between two lists.
fn is_heading(text: Str, previous: Str) -> Bool {
  text.ends_with(":")
    and strip_bullet(text) is none
    and (text.starts_with("Policy ") or strip_bullet(previous) is not none)
}

// Such as the "From 1 March:" above a request, if another heading has the requests before it.
fn is_next_day(text: Str, above: [Piece], below: Str) -> Bool {
  text.ends_with(":")
    and begins_with_capital(text)
    and first_word(text) is "from" | "on" | "effective" | "now" | "today" | "tomorrow"
    and above.size > 1
    and above.first_items(2).any(run => run.text.ends_with(":"))
    and opens_request(below.trim())
}

fn is_form_line(text: Str) -> Bool {
  quotes.field_name(text) is "new address" | "vehicle" | "make" | "reg" | "registration" | "driver"
}

pub fn is_sign_off(text: Str) -> Bool {
  first_word(text) is "thanks" | "thank" | "many" | "regards" | "kind" | "best" | "cheers" | "yours"
        | "--"
      and (begins_with_capital(text) or text == "--")
    or text.starts_with("Sent from my ")
}

pub fn split_at_stops(run: Str) -> List<Text> {
  parts = run.words().list()
  var sentences = List<Text>(), start = 0
  for at, part in parts {
    if parts.get(at + 1) is some(next) and not ends_sentence(part, next) { continue }
    sentences.push(parts[start..at + 1].join(" "))
    start = at + 1
  }

  sentences
}

fn ends_sentence(word: Str, next: Str) -> Bool {
  stem = word.strip_suffix(".") else return word.ends_with("?") or word.ends_with("!")
  if opens_request(next) { return true }
  is_initial = stem.size == 1 and begins_with_capital(stem)
  is_before_number = next.get(0) is some('0'..='9')  // As in "Mar. 1" and "1 Mar. 2027".
  not (is_initial or is_before_number or is_abbreviation(stem.lower_ascii()))
}

fn is_abbreviation(stem: Str) -> Bool {
  stem is "mr" | "mrs" | "ms" | "dr" | "no" | "ref" | "reg" | "w.e.f" | "d.o.b" | "e.g" | "i.e"
}
