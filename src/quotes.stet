// Separates what a message's sender wrote from what they quoted or forwarded.

const rule_chars = ascii_set("-_ \t")
const quote_chars = ascii_set("> \t")

// A body's lines, sorted by who wrote them. Both lists have a place for every line, and it's empty
// in the list that the line doesn't belong to, so text on either side of a quote never runs
// together.
pub data Body {
  own: List<Str>,
  quoted: List<Str>,
  marker: Int?,  // The first forward marker. It isn't below one, so it stays in `own`.
}

pub fn split(lines: [Str]) -> Body {
  claim result.own.size == lines.size and result.quoted.size == lines.size

  // A line is removed only if it's marked as quoted or sits below a forward marker.
  claim every at, line in lines {
    result.own[at] == line
      or is_quoted(line)
      or any above in 0..at { is_forward_marker(lines, above) }
  }

  // Nothing that's quoted or forwarded is left among the sender's own lines.
  claim every at, line in lines {
    if is_quoted(line) { result.own[at] == "" }
  }

  claim every at in 0..lines.size {
    every above in 0..at {
      if is_forward_marker(lines, above) { result.own[at] == "" }
    }
  }

  // No line is lost.
  claim every at, line in lines { result.own[at] == line or result.quoted[at] == line }

  marker = first_marker(lines)
  is_own = List.filled_by(lines.size, at => at <= (marker else at) and not is_quoted(lines[at]))
  Body {
    own: List.filled_by(lines.size, at => if is_own[at] { lines[at] } else { "" }),
    quoted: List.filled_by(lines.size, at => if is_own[at] { "" } else { lines[at] }),
    marker,
  }
}

// Returns the own lines without the forward marker, which the mail program wrote. It may be
// wrapped.
pub fn Body.above_marker(self) -> [Str] {
  marker = @marker else return @own
  @own[..marker + 1 - max(attribution_size(@own[..marker + 1]), 1)]
}

// Removes the quote marks from each line, with an empty line wherever the depth of quoting changes
// or another forward begins.
pub fn unquote(lines: [Str]) -> List<Str> {
  var plain = List<Str>(), depth = 0
  for line in lines {
    text = line.trim_start_chars(quote_chars)
    line_depth = line.count(">") - text.count(">")
    if line_depth != depth { plain.push("") }
    depth = line_depth
    plain.push(if is_banner(text) { "" } else { text })
  }

  plain
}

fn is_quoted(line: Str) -> Bool {
  // Only blanks come before the mark.
  claim if result {
    any at in 0..line.size {
      line[at] == '>' and every before in 0..at { line[before] <= ' ' }
    }
  }

  claim if line.size > 0 and line[0] == '>' { result }

  line.bytes.find_where(byte => byte != ' ' and byte != '\t') is some(at) and line[at] == '>'
}

fn first_marker(lines: [Str]) -> Int? {
  for at in 0..lines.size {
    if is_forward_marker(lines, at) { return at }
  }

  none
}

// Whether all that follows this line is another message. A marker inside a quote doesn't count,
// because the sender may go on writing below that quote.
fn is_forward_marker(lines: [Str], at: Int) -> Bool {
  require 0 <= at < lines.size

  is_banner(lines[at]) or starts_header(lines[at..]) or starts_unmarked_quote(lines, at)
}

fn is_banner(line: Str) -> Bool {
  text = line.trim().lower_ascii()
  if text == "begin forwarded message:" { return true }
  title = text.trim_chars(rule_chars)
  text.starts_with("--")
    and (title is "original message" | "forwarded message"
      or title.starts_with("forwarded by ")
      or title.starts_with("forwarded message from "))
}

// Outlook has no banner, and begins the old message with a copy of its header. It takes three
// fields to tell that from a client's own "From: 1 March" and "To: 5 March".
fn starts_header(lines: [Str]) -> Bool {
  if not (lines.first() is some(first) and field_name(first) == "from") { return false }
  var names = lines[1..].first_items(12).map(line => field_name(line))
  if names.find("from") is some(next_header) { names.truncate(next_header) }
  names.has("subject") and (names.has("sent") or names.has("date"))
}

// Returns "subject" for "Subject: Van", and for "*Subject:* Van", which is Gmail's bold.
pub fn field_name(line: Str) -> Text {
  (name, some(_)) = line.cut(':') else return ""
  name.trim().trim_prefix("*").lower_ascii()
}

// Some phones follow "On 4 Jan 2027, Ann wrote:" with the old message, and don't mark its lines.
fn starts_unmarked_quote(lines: [Str], at: Int) -> Bool {
  require 0 <= at < lines.size

  attribution_size(lines[..at + 1]) > 0
    and lines[at + 1..].first_where(line => not line.is_blank()) is some(next)
    and not is_quoted(next)
}

// If the lines end with the likes of "On 4 Jan 2027, Ann wrote:", returns how many of them that
// takes up, since a long one is wrapped. Otherwise returns 0.
pub fn attribution_size(lines: [Str]) -> Size {
  claim result <= lines.size

  last = lines.last() else return 0
  if is_quoted(last) or not last.trim_end().ends_with("wrote:") { return 0 }
  if opens_attribution(last) { return 1 }
  if lines.size >= 2 and opens_attribution(lines[lines.size - 2]) { 2 } else { 0 }
}

fn opens_attribution(line: Str) -> Bool {
  line.trim_start().starts_with("On ") and line.bytes.any(byte => byte.is_digit())
}
