fn title(change: Str, policy: Str = "MOT-1001") -> Title { Title { policy, change } }

fn are_alike(first: Str, second: Str) -> Bool {
  find([title(first), title(second)], []) == [none, "{first}"]
}

test "changes are alike if they share a number, two words or all of one's words" {
  (first, second) = each(
    ("add vehicle: AB12CDE", "add: tow bar AB12CDE"),
    ("raise limit: 2000000 5000000", "change limit: 5000000"),
    ("lower excess: 250", "raise limit: 250"),
    ("add driver: john smith jr", "add: mr john smith"),
    ("add driver: john", "add driver: john smith"),
    ("change address: high street leeds", "change address: 12 high street"),
    ("change excess (in $): 500", "change excess: 500"),
    ("change: start 9:30", "change: opening 9:30"),
  )
  expect are_alike(first, second) and are_alike(second, first)
}

test "changes aren't alike with another verb, no words, or a number each that the other lacks" {
  (first, second) = each(
    ("add vehicle: AB12CDE", "remove vehicle: AB12CDE"),
    ("replace: AB12CDE", "change: AB12CDE"),
    ("add driver: john smith", "add driver: jane smith"),
    ("add driver: lee lee wu", "add driver: lee lee roe"),
    ("add vehicle", "add vehicle: AB12CDE"),
    ("add vehicle", "add driver"),
    ("change address: 1 high street", "change address: 3 high street"),
    ("raise limit: 2000000 5000000", "raise limit: 5000000 10000000"),
  )
  expect not are_alike(first, second) and not are_alike(second, first)
}

test "another policy's change is never alike" {
  expect find([title("add: jo"), title("add driver: jo", "MOT-1002")], []) == [none, none]
}

test "the first of the others is named, or else the earliest entry" {
  entries = [title("add: jo roe"), title("add driver: jo roe"), title("add: mr jo roe")]
  expect find(entries, []) == [none, "add: jo roe", "add: jo roe"]
  expect find(entries, [title("add: al"), title("add: mr"), title("add: mr jo")])
    == [none, "add: jo roe", "add: mr"]
}

// There are few of each, so that changes often overlap.
type Verb = add | change | raise | lower
type Word = jo | al | roe | n1 | n2 | n3
type Said = List<Word> where it.size <= 4

data Sample { is_other_policy: Bool = false, verb: Verb = :add, said: Said }

fn Sample.title(self) -> Title {
  details = if @said.is_empty() { "" } else { ": " + @said.map(word => "{word.name}").join(" ") }
  title("{@verb.name} limit{details}", if @is_other_policy { "MOT-1002" } else { "MOT-1001" })
}

fn is_number(word: Word) -> Bool { word is :n1 | :n2 | :n3 }

// The rule, as README.md gives it under Doubles.
fn Sample.is_like(self, other: Sample) -> Bool {
  shared = Word.all.filter(word => @said.has(word) and other.said.has(word))
  only_mine = @said.filter(word => not shared.has(word))
  only_theirs = other.said.filter(word => not shared.has(word))
  @is_other_policy == other.is_other_policy
    and (@verb == :add) == (other.verb == :add)
    and (shared.any(is_number) or shared.size >= 2 or only_mine == [] or only_theirs == [])
    and not (@said == [] or other.said == [])
    and not (only_mine.any(is_number) and only_theirs.any(is_number))
}

fn expect_model(entries: [Sample], others: [Sample]) {
  expected = List.filled_by(entries.size, at => {
    (others + entries[..at])
      .first_where(each => each.is_like(entries[at]))
      .map(each => each.title().change)
  })

  expect find(entries.map(each => each.title()), others.map(each => each.title())) == expected
}

test "the search finds what comparing every pair does" (
  entries: List<Sample>,
  others: List<Sample>,
) {
  expect_model(entries, others)
}

test "the search agrees with comparing pairs for every two sets of up to four words" {
  samples = List
    .filled_by(64, bits => Word.all.filter(word => ((bits >> Int(word)) & 1) == 1))
    .filter_map(said => Said.of(said).map(few => Sample { said: few }))
  common = Sample { said: [each(Word.all), each(Word.jo, :n1)] }
  for first in samples {
    for second in samples { expect_model([first, common, second], []) }
  }
}
