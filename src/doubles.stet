// Guesses which entries are another one in other words.
import ./endorsements { Title }
import ./words

// Returns, for each entry, the first change that it's like among `others` and the entries before
// it.
pub fn find(entries: [Title], others: [Title]) -> List<Text?> {
  var seen = Seen {}
  for title in others { seen.add(Wording.of(title)) }

  var found = List<Text?>()
  for title in entries {
    wording = Wording.of(title)
    found.push(seen.first_like(wording).map(at => "{seen.all[at].label}"))
    seen.add(wording)
  }

  found
}

// `said` has the words after the colon, and `numbers` those of them with a digit.
data Wording { policy: Str, label: Str, verb: Str, said: Set<Text>, numbers: Set<Text> }

fn Wording.of(title: Title) -> Wording {
  (kind, details) = title.change.cut(':')
  verb = kind.cut(' ').0
  said = (details else "").words().map(word => "{word}")
  Wording {
    policy: title.policy,
    label: title.change,
    verb: if verb is "raise" | "lower" { "change" } else { verb },
    said: Set.of(said),
    numbers: Set.of(said.filter(word => words.has_digit(word))),
  }
}

fn Wording.is_like(self, other: Wording) -> Bool {
  if @policy != other.policy or @verb != other.verb { return false }
  if not @numbers.has_all(other.numbers) and not other.numbers.has_all(@numbers) { return false }
  shared = @said.count(word => other.said.has(word))
  @numbers.has_any(other.numbers)
    or shared >= 2
    or (shared == 1 and min(@said.size, other.said.size) == 1)
}

// The word that makes any change that has it alike, if there is one.
fn Wording.telling_word(self) -> Text? {
  [word] = (if @numbers.is_empty() { @said } else { @numbers }).keys() else return none
  word
}

// A word, among the changes with one policy and verb that have numbers, or those that have none.
data Filing { policy: Text, verb: Text, has_numbers: Bool, word: Text }

fn Wording.filing(self, word: Str, has_numbers: Bool) -> Filing {
  Filing { policy: @policy, verb: @verb, has_numbers, word }
}

// A fleet's policy may have thousands of entries, so each isn't compared with all before it. The
// Ints are positions in `all`.
data Seen {
  all: List<Wording> = [],
  having: Map<Filing, List<Int>> = Map(),
  first_told_by: Map<Filing, Int> = Map(),
}

fn Seen.add(edit self, take wording: Wording) {
  has_numbers = not wording.numbers.is_empty()
  for word in wording.said {
    @having.get_or_insert(wording.filing(word, has_numbers), []).push(@all.size)
  }

  if wording.telling_word() is some(word) {
    _ = @first_told_by.get_or_insert(wording.filing(word, has_numbers), @all.size)
  }

  @all.push(wording)
}

fn Seen.first_like(self, wording: Wording) -> Int? {
  var found = List<Int>()
  for has_numbers in [false, true] {
    is_by_numbers = has_numbers and not wording.numbers.is_empty()
    filings = (if is_by_numbers { wording.numbers } else { wording.said }).map(
      word => wording.filing(word, has_numbers)
    )
    found += filings.filter_map(filing => @first_told_by.get(filing).map(at => at))

    // Any other match has two of these words, if there are two, so the commonest needn't be tried.
    lists = filings.map(filing => @positions(filing)).sorted_by(list => list.size)
    for list in lists.first_items(max(lists.size - 1, 1)) {
      if list.first_where(at => wording.is_like(@all[at])) is some(at) { found.push(at) }
    }
  }

  found.min()
}

fn Seen.positions(self, filing: Filing) -> [Int] { @having.get(filing) else [] }
