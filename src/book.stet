// The policies on the broker's book, and the search for their numbers.
import extra/multi_search
import ./rows { Row }
import ./words

// A policy's number, as the book spells it.
pub type Policy = Text

pub type Book {
  searcher: multi_search.Searcher,
  policies: List<Policy>,  // One for each of the searcher's needles.
  shapes: Set<Text>,
  needles: ProofOnly<List<Text>>,  // Each spelling of a number, between spaces.
}
  claim searcher_for(@needles) is some(searcher) and identical(searcher, @searcher)
  claim @needles.size == @policies.size
  claim every at, needle in @needles { is_needle_for(needle, @policies[at]) }

pub spec fn Book.has_number_in(self, text: [Text]) -> Bool {
  opaque
  any policy in @policies { @is_named(policy, text) }
}

// Whether the text has the number of a policy on the book, in whole words.
spec fn Book.is_named(self, policy: Policy, text: [Text]) -> Bool {
  @policies.has(policy) and any needle in @needles {
    is_needle_for(needle, policy) and (" " + text.join(" ") + " ").contains(needle)
  }
}

spec fn is_needle_for(needle: Text, policy: Policy) -> Bool {
  any spelling: Text {
    needle == " " + spelling + " " and is_spelling(spelling, policy)
  }
}

spec fn is_spelling(spelling: Text, policy: Policy) -> Bool {
  spelling == in_words(policy)
    or any joiner in [" ", "-", "/", ""] { spelling == rejoined(in_words(policy), joiner) }
}

fn searcher_for(needles: [Text]) -> multi_search.Searcher? {
  multi_search.compile(needles.map(needle => needle.bytes), :longest, ignore_case: false)
}

// The words at `start..end` name `policy`.
pub data Found { start: Int, end: Int, policy: Policy }

pub type Problem = empty | too_large | not_a_policy(line_number: Int)

Problem is Shown {
  fn text(self) -> LogLine {
    match self {
      :empty => "the book lists no policies"
      :too_large => "the book is too large to search"
      :not_a_policy(line_number) => "line {line_number} of the book has no policy number"
    }
  }
}

const joiners = ascii_set(" -/")

// Reads a policy number from the start of each row, so a spreadsheet's export will do.
pub fn Book.parse(text: Str) -> Book { Book.of(rows.split(text)) }

fn Book.of(entries: [Row]) -> Book {
  // Only the first cell of a row is ever a policy.
  claim if succeeds {
    every policy in result.policies {
      any row in entries { has_number(row) and policy == row.first_cell }
    }
  }

  // Each number on the book is searched for.
  claim if succeeds {
    every row in entries {
      if has_number(row) { result.needles.has(" " + in_words(row.first_cell) + " ") }
    }
  }

  var listed = List<Policy>()
  for index, row in entries {
    invariant every each in entries[..index] {
      if has_number(each) { listed.has(each.first_cell) }
    }

    // A number without a digit would match ordinary words in every message. The first row may be a
    // heading.
    if words.has_digit(row.first_cell) {
      listed.push(row.first_cell)
    } else if index > 0 {
      fail Problem.not_a_policy(row.line_number)
    }
  }

  if listed.is_empty() { fail Problem.empty }
  by_spelling = spellings(listed)

  // The spaces keep a number from matching inside a longer one.
  needles = by_spelling.map((spelling, _) => " {spelling} ")
  searcher = searcher_for(needles) else fail Problem.too_large
  shapes = Set.of(by_spelling.map((spelling, _) => shape(spelling)))
  Book { searcher, policies: by_spelling.values(), shapes, needles: proof_only(needles) }
}

spec fn has_number(row: Row) -> Bool {
  any byte in row.first_cell.bytes { byte is '0'..='9' }
}

// Returns the policies that these words name, in order. The words come from `words.split`.
pub fn Book.find(self, text: [Text]) -> List<Found> {
  claim every found in result { @is_named(found.policy, text) }
  claim if not result.is_empty() { @has_number_in(text) } by {
    unfold @has_number_in(text)
    prove @is_named(result[0].policy, text)
  }

  // None is missed.
  claim if result.is_empty() {
    every needle in @needles { not (" " + text.join(" ") + " ").contains(needle) }
  }

  line = " " + text.join(" ") + " "
  var found = List<Found>(), offset = 0, word_index = 0
  while @searcher.find(line.bytes, offset) is some(hit) {
    invariant every each in found { @is_named(each.policy, text) }
    invariant if found.is_empty() { offset == 0 }

    prove 0 <= hit.index < @needles.size
    prove appears_at(line, @needles[hit.index], hit.start)
    start = word_index + line.bytes[offset..hit.start].count(byte => byte == ' ')
    offset = hit.end - 1  // The last space may begin the next match.
    word_index = start + line.bytes[hit.start..offset].count(byte => byte == ' ')
    found.push(Found { start, end: word_index, policy: @policies[hit.index] })
  }

  found
}

// Returns each policy that the text names, once.
pub fn Book.named_in(self, text: Str) -> List<Policy> {
  claim every policy in result { @is_named(policy, words.split(text)) }
  claim if not result.is_empty() { @has_number_in(words.split(text)) }
  claim result.is_empty() == @find(words.split(text)).is_empty()

  Set.of(@find(words.split(text)).map(found => found.policy)).keys()
}

// Whether the word is one of the book's numbers but for its digits, as a mistyped one would be.
// A word of digits alone could be anything, so it never is.
pub fn Book.resembles(self, word: Str) -> Bool {
  word.bytes.any(byte => byte.is_letter()) and @shapes.has(shape(word))
}

fn shape(spelling: Str) -> Text {
  var masked = ""
  for char in spelling.chars {
    masked.push_char(if char.is_digit() { '9' } else { char })
  }

  masked
}

// Clients write MOT-1001 as MOT 1001, MOT/1001 and MOT1001 too. Such a spelling is left out if it
// could mean two policies, and the book's own always wins.
fn spellings(policies: [Policy]) -> Map<Text, Policy> {
  claim every spelling, policy in result { policies.has(policy) and is_spelling(spelling, policy) }
  claim every policy in policies { result.has(in_words(policy)) }

  var exact = Map<Text, Policy>(), loose = Map<Text, List<Policy>>()
  for at, policy in policies {
    invariant every key, each in exact { policies.has(each) and is_spelling(key, each) }
    invariant every key, meanings in loose {
      every each in meanings { policies.has(each) and is_spelling(key, each) }
    }

    invariant every each in policies[..at] { exact.has(in_words(each)) }

    spelling = in_words(policy)
    if exact.has(spelling) { continue }
    exact[spelling] = policy
    for joiner in [" ", "-", "/", ""] {
      invariant every key, meanings in loose {
        every each in meanings { policies.has(each) and is_spelling(key, each) }
      }

      loose.get_or_insert(rejoined(spelling, joiner), []).push_unique(policy)
    }
  }

  for spelling, meanings in loose {
    invariant every key, each in exact { policies.has(each) and is_spelling(key, each) }
    invariant every each in policies { exact.has(in_words(each)) }

    if meanings is [policy] and not exact.has(spelling) { exact[spelling] = policy }
  }

  exact
}

fn in_words(policy: Policy) -> Text { words.split(policy).join(" ") }

fn rejoined(spelling: Str, joiner: Str) -> Text { spelling.split_in(joiners).join(joiner) }
