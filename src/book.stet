// The policies on the broker's book, and the search for their numbers.
import extra/multi_search
import ./words

// A policy's number, as the book spells it.
pub type Policy = Text

pub type Book {
  searcher: multi_search.Searcher,
  policies: List<Policy>,  // One for each of the searcher's needles.
  shapes: Set<Text>,
}

// The words at `start..end` name `policy`.
pub data Found { start: Int, end: Int, policy: Policy }

pub type Problem = empty | too_large | not_a_policy(line_number: Int)

Problem is Shown {
  fn text(self) -> LogLine {
    match self {
      :empty => "the book lists no policies"
      :too_large => "the book is too large to search"
      :not_a_policy(line_number) => "line {line_number} of the book has no policy number"
    }
  }
}

const column_separators = ascii_set(",;\t")
const padding = ascii_set(" \t\"")
const joiners = ascii_set(" -/")

// Reads a policy number from the start of each line, so a spreadsheet's export will do.
pub fn Book.parse(text: Str) -> Book {
  var listed = List<Policy>(), may_be_heading = true
  for index, line in text.lines() {
    if line.bytes.all(byte => padding.has(byte) or column_separators.has(byte)) { continue }
    if line.starts_with("#") { continue }
    number = line.cut_in(column_separators).0.trim_chars(padding)

    // A number without a digit would match ordinary words in every message.
    if words.has_digit(number) {
      listed.push(number)
    } else if not may_be_heading {
      fail Problem.not_a_policy(index + 1)
    }

    may_be_heading = false
  }

  if listed.is_empty() { fail Problem.empty }
  by_spelling = spellings(listed)

  // The spaces keep a number from matching inside a longer one.
  needles = by_spelling.map((spelling, _) => " {spelling} ")
  searcher = multi_search.compile(needles.map(needle => needle.bytes), :longest, ignore_case: false)
    else fail Problem.too_large
  shapes = Set.of(by_spelling.map((spelling, _) => shape(spelling)))
  Book { searcher, policies: by_spelling.values(), shapes }
}

// Returns the policies that these words name, in order. The words come from `words.split`.
pub fn Book.find(self, text: [Text]) -> List<Found> {
  line = " " + text.join(" ") + " "
  var found = List<Found>(), offset = 0, word_index = 0
  while @searcher.find(line.bytes, offset) is some(hit) {
    start = word_index + line.bytes[offset..hit.start].count(byte => byte == ' ')
    offset = hit.end - 1  // The last space may begin the next match.
    word_index = start + line.bytes[hit.start..offset].count(byte => byte == ' ')
    found.push(Found { start, end: word_index, policy: @policies[hit.index] })
  }

  found
}

// Returns each policy that the text names, once.
pub fn Book.named_in(self, text: Str) -> List<Policy> {
  Set.of(@find(words.split(text)).map(found => found.policy)).keys()
}

// Whether the word is one of the book's numbers but for its digits, as a mistyped one would be.
// A word of digits alone could be anything, so it never is.
pub fn Book.resembles(self, word: Str) -> Bool {
  word.bytes.any(byte => byte.is_letter()) and @shapes.has(shape(word))
}

fn shape(spelling: Str) -> Text {
  var masked = ""
  for char in spelling.chars {
    masked.push_char(if char.is_digit() { '9' } else { char })
  }

  masked
}

// Clients write MOT-1001 as MOT 1001, MOT/1001 and MOT1001 too. Such a spelling is left out if it
// could mean two policies, and the book's own always wins.
fn spellings(policies: [Policy]) -> Map<Text, Policy> {
  var exact = Map<Text, Policy>(), loose = Map<Text, List<Policy>>()
  for policy in policies {
    spelling = words.split(policy).join(" ")
    if exact.has(spelling) { continue }
    exact[spelling] = policy
    for joiner in [" ", "-", "/", ""] {
      loose.get_or_insert(spelling.split_in(joiners).join(joiner), []).push_unique(policy)
    }
  }

  for spelling, meanings in loose {
    if meanings is [policy] and not exact.has(spelling) { exact[spelling] = policy }
  }

  exact
}
