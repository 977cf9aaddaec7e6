// Separates what a message's sender wrote from what they quoted or forwarded.
import unicode
import ./vocabulary

const rule_chars = ascii_set("-_ \t")

// A body's lines, sorted by who wrote them. Both lists have a place for every line, and it's empty
// in the list that the line doesn't belong to, so text on either side of a quote never runs
// together.
pub type Body {
  pub readonly own: List<Str>,
  pub readonly quoted: List<Str>,
  marker: Int?,  // The first forward marker. It isn't below one, so it stays in `own`.
}
  claim if @marker is some(marker) { 0 <= marker < @own.size }

// Returns a body's lines, with each marker on a line of its own, so that what follows a marker is
// below it. A quoted line stays whole, since its mark covers all of it.
pub fn lines_of(body: Str) -> List<Str> {
  // Nothing is lost, added or moved.
  claim result.join("") == body.lines().join("")

  // No quoted text gets away from its mark.
  claim every part in result {
    any line in body.lines() {
      part == line or (not is_quoted(line) and line.contains(part))
    }
  }

  // A line that can have no marker in it stays as it is.
  claim every line in body.lines() {
    if is_quoted(line) or not (line.has(':') or line.has('-')) { result.has(line) }
  }

  source = body.lines()
  var lines = List<Str>()
  for at, line in source {
    lines += if is_quoted(line) {
      [line]
    } else {
      break_at_markers(line, lines.last() else "", next: source.get(at + 1) else "")
    }
  }

  lines
}

// The lines come from `lines_of`.
pub fn split(lines: [Str]) -> Body {
  claim result.own.size == lines.size and result.quoted.size == lines.size

  // A line is removed only if it's marked as quoted or sits below a forward marker.
  claim every at, line in lines {
    result.own[at] == line
      or is_quoted(line)
      or any above in 0..at { is_forward_marker(lines, above) }
  }

  // Nothing that's quoted or forwarded is left among the sender's own lines.
  claim every at, line in lines {
    if is_quoted(line) { result.own[at] == "" }
  }

  claim every at in 0..lines.size {
    every above in 0..at {
      if is_forward_marker(lines, above) { result.own[at] == "" }
    }
  }

  // No line is lost, and none is in both lists.
  claim every at, line in lines {
    (result.own[at], result.quoted[at]) == (line, "")
      or (result.own[at], result.quoted[at]) == ("", line)
  }

  claim if result.marker is some(at) { at < lines.size and is_forward_marker(lines, at) }
  claim every above in 0..(result.marker else lines.size) { not is_forward_marker(lines, above) }

  marker = first_marker(lines)
  is_own = List.filled_by(lines.size, at => at <= (marker else at) and not is_quoted(lines[at]))
  Body {
    own: List.filled_by(lines.size, at => if is_own[at] { lines[at] } else { "" }),
    quoted: List.filled_by(lines.size, at => if is_own[at] { "" } else { lines[at] }),
    marker,
  }
}

// Returns the own lines without the forward marker, which the mail program wrote. It may be
// wrapped.
pub fn Body.above_marker(self) -> [Str] {
  claim result.is_prefix_of(@own)
  claim if @marker is some(marker) {
    result.size == marker
      or (result.size == marker - 1
        and opens_wrapped_attribution(@own[marker - 1])
        and ends_attribution(@own[marker]))
  } else {
    result.size == @own.size
  }

  marker = @marker else return @own
  @own[..marker + 1 - max(attribution_size(@own[..marker + 1]), 1)]
}

pub fn Body.has_quote_or_marker(self) -> Bool {
  @marker is not none or @quoted.any(line => line != "")
}

// The lines that are read for the sender's requests are the sender's, and are all of them.
pub proof fn reads_just_the_senders_lines(lines: [Str]) {
  spec read = split(lines).above_marker()
  claim read.size <= lines.size
  claim every at, line in read {
    not is_forwarded(lines, at) and line == if is_quoted(lines[at]) { "" } else { lines[at] }
  }

  claim every at in read.size..lines.size {
    is_quoted(lines[at])
      or is_forwarded(lines, at)
      or (is_forwarded(lines, at + 1) and opens_wrapped_attribution(lines[at]))
  }
}

pub proof fn reads_nothing_of_a_bare_quote(lines: [Str]) {
  require is_all_quoted(lines)
  claim split(lines).above_marker().all(line => line == "")

  // Only the sender's lines are read, and here there are none.
  reads_just_the_senders_lines(lines)
}

pub spec fn is_all_quoted(lines: [Str]) -> Bool {
  every at, line in lines { is_quoted(line) or is_forwarded(lines, at) }
}

// Whether this line is a forward marker, or is below one.
spec fn is_forwarded(lines: [Str], at: Int) -> Bool {
  any marker in 0..lines.size { marker <= at and is_forward_marker(lines, marker) }
}

// Removes the quote marks from each line, with an empty line wherever the depth of quoting changes
// or another forward begins.
pub fn unquote(lines: [Str]) -> List<Str> {
  // It makes up no text.
  claim every part in result {
    part == "" or any line in lines { line.contains(part) }
  }

  var plain = List<Str>(), depth = 0
  for line in lines {
    text = unicode.split_prefix_where(line, char => char == '>' or is_indent(char)).1
    line_depth = line.count(">") - text.count(">")
    if line_depth != depth { plain.push("") }
    depth = line_depth
    for part in break_at_markers(text, plain.last() else "") {
      plain.push(if is_banner(part) { "" } else { part })
    }
  }

  plain
}

fn is_quoted(line: Str) -> Bool {
  // Just the lines whose mark comes after nothing but blanks.
  spec chars = line.char_list()
  claim result == any at in 0..chars.size {
    chars[at] == '>' and every before in 0..at {
      chars[before] is ' ' | '\t' | '\u{a0}' | '\u{200b}'..='\u{200d}' | '\u{2060}' | '\u{feff}'
    }
  }

  line.chars.first_where(char => not is_indent(char)) is some('>')
}

fn is_indent(char: Char) -> Bool {
  char is ' ' | '\t' | '\u{a0}' | '\u{200b}'..='\u{200d}' | '\u{2060}' | '\u{feff}'
}

// Mail programs run a marker together with the text on either side of it.
fn break_at_markers(line: Str, previous: Str, next: Str = "") -> List<Str> {
  claim result.join("") == line
  claim every part in result { line.contains(part) } by { join_has_each(result) }
  claim if not (line.has(':') or line.has('-')) { result == [line] }

  if not line.has(':') and not line.has('-') { return [line] }
  var parts = List<Str>(), rest = line, found = leading_marker(line, previous) else marker_in(line)
  while found is some(marker) {
    invariant parts.join("") + rest == line

    // Blanks stay with the marker, since an empty line would end a paragraph.
    start = if is_blank(rest[..marker.start]) { 0 } else { marker.start }
    end = if is_blank(rest[marker.end..]) { rest.size } else { marker.end }
    if start > 0 { parts.push(rest[..start]) }
    parts.push(rest[start..end])
    rest = rest[end..]
    found = if is_quoted(rest) { none } else { marker_in(rest) }
  }

  if wrapped_marker_start(rest, next) is some(start) {
    parts.push(rest[..start])
    rest = rest[start..]
  }

  if rest != "" { parts.push(rest) }
  parts
}

// Returns where a marker begins that follows the sender's text, and ends on the next line.
fn wrapped_marker_start(line: Str, next: Str) -> Int? {
  if is_quoted(line) or is_quoted(next) or line.bytes.find_in(first_letters) is none { return none }
  start = (try marker_in("{line} {next}")).start
  if start < line.size and not is_blank(line[..start].trim_suffix("*")) { start } else { none }
}

proof fn join_has_each(parts: [[u8]]) {
  claim every part in parts { parts.join("").contains(part) }

  if parts.last() is some(last) {
    earlier = parts[..parts.size - 1]
    join_has_each(earlier)
    prove parts.join("") == earlier.join("") + last
  }
}

// Where a marker is in a line. Of a header, that's the From field.
data Span { start: Int, end: Int }

// At the start of a line, a marker may be in any case, or be wrapped from the line before.
fn leading_marker(line: Str, previous: Str) -> Span? {
  end = try (banner_size(line)
    else if field_name(line) == "from" { from_size(line) } else { attribution_end(line, previous) })
  Span { start: 0, end }
}

const first_letters = ascii_set("-BFO")

// No try reads past the next of its kind, so a long line takes no more than its share of time.
fn marker_in(line: Str) -> Span? {
  var at = 0
  while line.bytes[at..].find_in(first_letters) is some(offset) {
    start = at + offset
    text = line[start..]
    size = match line[start] {
      '-' if text.starts_with("---") => banner_size(text)
      'B' if text.starts_with("Begin") => banner_size(text.first_bytes(longest_begin.size))
      'F' if text.starts_with("From:") => from_size(text)
      'O' if opens_with_date(text) => attribution_end(text, "")
      else => none
    }

    if size is some(end) and not is_in_senders_sentence(line[..start], text[..end], text[end..]) {
      return Span { start, end: start + end }
    }

    at = max(line.bytes.skip(start, rule_chars), start + 1)
  }

  none
}

const longest_begin = "Begin\u{a0}forwarded\u{a0}message\u{a0}:"

// Returns the size of the From field that the text begins with, if another field follows it.
fn from_size(text: Str) -> Int? {
  value = try text.cut(':').1
  fields = value.cut_text("From:").0.bytes
  text.size - value.size + (try (fields.find_bytes("Sent:") else fields.find_bytes("Date:")))
}

// Returns where the "wrote:" ends, if the text begins with an attribution or the end of one.
fn attribution_end(text: Str, previous: Str) -> Int? {
  size = (try until_next_date(text).bytes.find_bytes("wrote:")) + "wrote:".size
  candidate = [previous, text[..size]]
  attribution = candidate.last_items(attribution_size(candidate))
  if attribution.is_empty() or is_prose(attribution.join(" ")) { none } else { size }
}

// Of two such openings as "On 4 Jan" before a "wrote:", the first is the sender's.
fn until_next_date(text: Str) -> Str {
  for at in 1..text.size {
    if text[at] == 'O' and opens_with_date(text[at..]) { return text[..at] }
  }

  text
}

// In the middle of a line, a marker's words may be the sender's, whose sentence then goes on.
fn is_in_senders_sentence(before: Str, marker: Str, after: Str) -> Bool {
  if unicode.split_suffix_where(before, is_blank_char).0 == "" { return false }
  if marker.starts_with("On") {
    return not (marker.has('@') or (ends_sentence(before) and has_stamp(marker)))
  }

  not ends_sentence(before)
    and past_blanks(after).get(0) is some('a'..='z' | '"' | '\'' | '.' | ',' | ')' | '?')
}

// Tells "On 3 January our landlord wrote" from a mail program's date and name.
fn is_prose(text: Str) -> Bool {
  not has_stamp(text)
    and text.words().any(
      word => word is "I" | "we" | "you" | "he" | "she" | "they" | "my" | "our" | "your" | "the"
        | "as" | "please"
    )
}

// Whether the text has an address, a time or a year, as a mail program writes them.
fn has_stamp(text: Str) -> Bool {
  text.has('@')
    or text.trim_suffix(":").has(':')
    or text.words().any(
      word => word.strip_suffix(",") is some(year) and year.size == 4 and year.to_u64() is not none
    )
}

fn ends_sentence(text: Str) -> Bool {
  unicode.split_suffix_where(text, is_blank_char).0.bytes.last() is some('.' | '?' | '!')
}

// Non-breaking spaces are blanks too, and so are characters of no width.
fn is_blank_char(char: Char) -> Bool { char.is_space() or unicode.is_default_ignorable(char) }

fn trimmed(text: Str) -> Str { unicode.trim_where(text, is_blank_char) }

fn past_blanks(text: Str) -> Str { unicode.split_prefix_where(text, is_blank_char).1 }

fn is_blank(text: Str) -> Bool { past_blanks(text) == "" }

fn first_marker(lines: [Str]) -> Int? {
  claim if result is some(at) { 0 <= at < lines.size and is_forward_marker(lines, at) }
  claim every above in 0..(result else lines.size) { not is_forward_marker(lines, above) }

  for at in 0..lines.size {
    if is_forward_marker(lines, at) { return at }
  }

  none
}

// Whether all that follows this line is another message. A marker inside a quote doesn't count,
// because the sender may go on writing below that quote.
fn is_forward_marker(lines: [Str], at: Int) -> Bool {
  require 0 <= at < lines.size

  starts_banner(lines[at..]) or starts_header(lines[at..]) or starts_unmarked_quote(lines, at)
}

// A long banner is wrapped.
fn starts_banner(lines: [Str]) -> Bool {
  first = trimmed(lines.first() else "")
  second = lines.get(1) else ""
  is_wrapped = first.starts_with("--")
    and (first.trim_chars(rule_chars) != "" or (second.contains("--") and not is_banner(second)))
  is_banner(first) or (is_wrapped and is_banner(lines.first_items(2).join(" ")))
}

fn is_banner(line: Str) -> Bool { banner_size(line) is not none }

// If the line begins with the likes of "--- Original Message ---", returns where that ends.
fn banner_size(line: Str) -> Int? {
  text = past_blanks(line)
  if text.bytes.first_items(5).equals_no_case_ascii("begin") {
    (title, some(rest)) = line.cut(':') else return none
    return if plain_title(title) == "begin forwarded message" {
      line.size - rest.size
    } else {
      none
    }
  }

  if not text.starts_with("--") { return none }
  (title, rest) = (try line.cut_text("--").1).trim_start_chars(rule_chars).cut_text("--")
  name = plain_title(title.trim_end_chars(rule_chars))
  is_known = name is "original message" | "forwarded message"
    or name.starts_with("forwarded by ")
    or name.starts_with("forwarded message from ")
    or (name.trim_suffix(":").ends_with(" wrote") and rest is not none and not is_prose(title))
  if is_known { line.size - (rest else "").trim_start_chars(rule_chars).size } else { none }
}

fn plain_title(text: Str) -> Text { unicode.words(trimmed(text)).join(" ").lower_ascii() }

// Outlook has no banner, and begins the old message with a copy of its header. It takes three
// fields to tell that from a client's own "From: 1 March" and "To: 5 March".
fn starts_header(lines: [Str]) -> Bool {
  first = field_name(lines.first() else "")
  if first == "from" { return is_whole_header([], lines) }
  if first is not ("sent" | "date" | "to" | "subject") { return false }

  // In another order, only fields and recipients come above the From.
  var above = header_fields(lines[0])
  for at in 1..lines.size {
    fields = header_fields(lines[at])
    if fields.has(first) or (fields.is_empty() and not lists_recipients(lines[at - 1])) { break }
    if fields.has("from") {
      // If the rest is a header by itself, this line is the sender's own.
      rest = lines[at..]
      is_own = is_whole_header([], rest) and (first != "subject" or fields_from(rest).has(first))
      return not is_own and is_whole_header(above, rest)
    }

    above += fields
  }

  false
}

// The lines begin with the From field. With no Subject, no other text may come between the fields.
fn is_whole_header(above: [Text], lines: [Str]) -> Bool {
  (fields, unbroken) = (above + fields_from(lines), above + fields_from(lines, is_unbroken: true))
  (fields.has("subject") and (fields.has("sent") or fields.has("date")))
    or (unbroken.has("sent") and unbroken.has("to"))
}

// Returns the fields on the From line that these begin with, and on the twelve below it. A long
// list of recipients doesn't count towards those.
fn fields_from(lines: [Str], is_unbroken: Bool = false) -> List<Text> {
  var fields = List<Text>(), lines_left = 13
  for at, line in lines {
    if lines_left == 0 or (at > 0 and field_name(line) == "from") { break }
    found = header_fields(line)
    if not lists_recipients(line) {
      if is_unbroken and found.is_empty() and not is_blank(line) { break }
      lines_left -= 1
    }

    fields += found
  }

  fields
}

fn lists_recipients(line: Str) -> Bool { line.has('@') or line.has(';') }

// A header's fields may be run together on one line.
fn header_fields(line: Str) -> List<Text> {
  name = field_name(line)
  if name is not ("from" | "sent" | "date" | "to" | "cc" | "subject") { return [] }
  [name] + ["Sent", "Date", "To", "Subject"]
    .filter(other => line.contains("{other}:"))
    .map(other => other.lower_ascii())
}

// Returns "subject" for "Subject: Van", and for "*Subject:* Van", which is Gmail's bold.
pub fn field_name(line: Str) -> Text {
  (name, some(_)) = line.cut(':') else return ""
  trimmed(name).trim_prefix("*").lower_ascii()
}

// Some phones follow "Ann wrote:" with the old message, and don't mark its lines.
fn starts_unmarked_quote(lines: [Str], at: Int) -> Bool {
  require 0 <= at < lines.size

  (attribution_size(lines[..at + 1]) > 0 or (names_writer(lines[at]) and not asks(lines[at])))
    and lines[at + 1..].first_where(line => trimmed(line) != "") is some(next)
    and not is_quoted(next)
}

// Some mail programs put just "Ann Lee wrote:" above the old message.
pub fn names_writer(line: Str) -> Bool {
  trimmed(line).strip_suffix(" wrote:") is some(name)
    and name.words().all(word => word.get(0) is some('A'..='Z') or word.has('@'))
}

// If the lines end with the likes of "On 4 Jan 2027, Ann wrote:", returns how many of them that
// takes up, since a long one is wrapped. Otherwise returns 0.
pub fn attribution_size(lines: [Str]) -> Size {
  claim result <= min(lines.size, 2)
  claim if result > 0 { ends_attribution(lines[lines.size - 1]) }
  claim if result == 1 { opens_attribution(lines[lines.size - 1]) }
  claim if result == 2 { opens_wrapped_attribution(lines[lines.size - 2]) }

  last = lines.last() else return 0
  if not ends_attribution(last) { return 0 }
  if opens_attribution(last) { return 1 }
  if lines.size >= 2 and opens_wrapped_attribution(lines[lines.size - 2]) { 2 } else { 0 }
}

pub fn ends_attribution(line: Str) -> Bool {
  claim if says_please(line) { not result }

  not is_quoted(line) and trimmed(line).ends_with("wrote:") and not asks(line)
}

pub spec fn says_please(line: Str) -> Bool {
  any word in line.word_list() { word == "please" or word == "Please" }
}

fn opens_attribution(line: Str) -> Bool {
  unicode.words(trimmed(line)) is ["On", ..] and line.bytes.any(byte => byte.is_digit())
}

// The line above a bare "Ann wrote:" is usually the sender's, even if it begins with "On".
pub fn opens_wrapped_attribution(line: Str) -> Bool {
  claim if says_please(line) { not result }

  opens_with_date(trimmed(line))
    and not asks(line)
    and not is_prose(line)
    and (has_stamp(line) or not ends_sentence(line))
}

const longest_date_opening = "On\u{a0}Wednesday,\u{a0}September\u{a0}30"

fn opens_with_date(text: Str) -> Bool {
  if not text.starts_with("On") { return false }
  said = unicode.words(text.first_bytes(longest_date_opening.size))
  said is ["On", ..] and said.first_items(4).any(word => word[0].is_digit())
}

const punctuation = ascii_set(",.?!:")

// Whether the line has a word that no mail program writes. A verb with a capital may be a name,
// unless it follows a colon.
fn asks(line: Str) -> Bool {
  claim if says_please(line) { result }

  var follows_colon = false
  for each in line.words() {
    word = each.trim_end_chars(punctuation)
    if word is "Please" | "Kindly" or is_sign_of_asking(word) { return true }
    if follows_colon and is_sign_of_asking(word.lower_ascii()) { return true }
    follows_colon = each.ends_with(":")
  }

  false
}

// Unlike a word that opens a request, this may be anywhere in one, as "added" is.
fn is_sign_of_asking(word: Str) -> Bool { word is "please" | "kindly" or vocabulary.is_verb(word) }
