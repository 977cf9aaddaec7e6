// Finds the courtesies that begin or end a sentence, which are no part of what it asks for, and
// tells them from the names that look like them, as "Hello Bar" does.
import ./dates
import ./vocabulary { is_verb }
import ./words { word_at }

part courteous_names, lone_words

// A sentence's words. Without its courtesies, it runs from `start` to `end`.
pub data Said { words: List<Text>, start: Int = 0, end: Int }

pub fn Said.inside(self) -> [Text] { @words[@start..@end] }

// The words are those of `words.split`, except that a filler in such a name keeps its capital, so
// no word list has it.
pub fn split(text: Str) -> Said {
  var said = words.split(text)
  var phrases = List<Phrase>()
  for at in 0..said.size {
    if phrase_at(said, at) is some(phrase) { phrases.push(phrase) }
  }

  if phrases.is_empty() and not has_lone_word(said) { return Said { end: said.size, words: said } }
  sentence = Punctuated.of(text, said)
  end = sentence.closing_start(phrases)
  var start = min(sentence.opening_end(), end)
  if has_lone_word(said[start..end]) and sentence.is_addressee(start, end) { start += 2 }
  names = phrases.filter(phrase => start <= phrase.start < end and sentence.is_in_name(phrase))
  for name in names {
    for edit word in said[name.start..name.end] {
      if vocabulary.is_filler(word) or vocabulary.is_paperwork(word, "") {
        word = words.with_capital(word)
      }
    }
  }

  Said { words: said, start, end }
}

// Returns the text without its courtesies, apart from one that runs on with no space.
pub fn Said.trim(self, text: Str) -> Text {
  var kept = List<Str>(), count = 0
  for piece in text.words() {
    first = count
    count += words.split(piece).size
    if count > @start and first < @end { kept.push(piece) }
  }

  kept.join(" ")
}

// Whether the text begins as "Morning Lane" and "Cheers Bar" do.
pub fn opens_place_name(text: Str) -> Bool {
  said = words.split(text)
  phrase_at(said, 0) is some(phrase) and vocabulary.ends_place_name(word_at(said, phrase.end))
}

// A name may follow a greeting or thanks.
type Kind = greeting | thanks | as_discussed | other

data Phrase { kind: Kind, start: Int, end: Int }

// README.md lists these. In `words.split`, "you're" is "you" and "that's" is "that".
fn phrase_at(said: [Text], at: Int) -> Phrase? {
  (kind, size) = match said[at..] {
    ["hi" | "hello" | "hey" | "hiya" | "dear" | "morning" | "afternoon", ..] => (Kind.greeting, 1)
    ["good", "morning" | "afternoon" | "evening" | "day" | "news", ..] => (Kind.greeting, 2)
    ["thank", "you", "very", "much", ..] => (Kind.thanks, 4)
    ["thank", "you", ..] | ["many", "thanks", ..] | ["kind", "regards", ..] => (Kind.thanks, 2)
    ["thanks" | "cheers", ..] => (Kind.thanks, 1)
    ["as", "discussed" | "mentioned", ..] => (Kind.as_discussed, 2)
    rest => (Kind.other, try (pleasantry_size(rest) else reference_size(rest)))
  }

  Phrase { kind, start: at, end: at + size }
}

fn pleasantry_size(said: [Text]) -> Int? {
  match said {
    ["much", "appreciated", ..] => 2
    ["sorry", "to", "chase", ..] | ["happy", "new", "year", ..] => 3
    ["hope", "you", "well", ..] | ["if", "that", "ok" | "okay", ..] => 3
    ["send", "the", "certificate", ..] => 3
    ["hope", "you", "are", "well", ..] | ["i", "hope", "you", "well", ..] => 4
    ["just", "a", "quick", "one", ..] | ["i", "was", "wondering", "if", ..] => 4
    ["send", "me" | "us", "the", "certificate", ..] => 4
    ["i", "hope", "you", "are", "well", ..] => 5
    ["sorry" | "apologies", "for", "the", "short", "notice", ..] => 5
    ["when", "you", "get", "a", "chance", ..] | ["when", "you", "have", "a", "moment", ..] => 5
    ["let", "me" | "us", "know", "the", "cost", ..] => 5
    else => none
  }
}

// "further to my earlier email"
fn reference_size(said: [Text]) -> Int? {
  owner = match said {
    ["following", ..] => 1
    ["further", "to", ..] | ["as", "per", ..] => 2
    else => return none
  }

  noun = if word_at(said, owner + 1) is "earlier" | "previous" { owner + 2 } else { owner + 1 }
  is_reference = word_at(said, owner) is "my" | "our" | "your"
    and word_at(said, noun) is "email" | "e-mail" | "call" | "conversation"
  if is_reference { noun + 1 } else { none }
}

// A sentence's words, with what its capitals and punctuation show of them.
data Punctuated {
  said: [Text],
  capitals: Set<Int>,

  // The words after punctuation that `words.split` drops, or returns as a comma.
  after_mark: Set<Int>,
  after_stop: Set<Int>,
  after_quote: Set<Int>,
  after_colon: Set<Int>,

  // Where each of these first comes, or the sentence's size if it doesn't.
  verb_at: Int,
  detail_at: Int,   // A name or a number after the verb.
  several_at: Int,  // The word "drivers".
  name_at: Int,     // The word "name".
  address_at: Int,  // The word "address".
}

fn Punctuated.of(text: Str, said: [Text]) -> Punctuated {
  marks = ["- ", " -", "– ", " –", "—", "(", ")", "!", "?", "..", "…", "\" ", "” "]
  verb_at = said.find_where(word => is_verb(word)) else said.size
  detail = said[verb_at..].find_where(word => is_plain(word) or word[0].is_digit())
  Punctuated {
    said,
    capitals: words.capitals(text),
    after_mark: words.positions_after(text, marks),
    after_stop: words.positions_after(text, [". "]),
    after_quote: words.positions_after(text, ["\"", "”"]),
    after_colon: words.positions_after(text, [": "]),
    verb_at,
    detail_at: detail.map(offset => verb_at + offset) else said.size,
    several_at: said.find("drivers") else said.size,
    name_at: said.find("name") else said.size,
    address_at: said.find("address") else said.size,
  }
}

fn Punctuated.word(self, at: Int) -> Str { word_at(@said, at) }

// Whether there's punctuation or an end of the sentence between this word and the one before it.
fn Punctuated.is_break(self, at: Int) -> Bool {
  before = @word(at - 1)
  is_initial =
    before.size == 1 and before[0].is_letter() and not vocabulary.takes_letter(@word(at - 2))
  before is "" | ","
    or @word(at) is "" | ","
    or @after_mark.has(at)
    or (@after_stop.has(at) and not (is_honorific(before) or is_initial))  // "Mr. J. Roe"
}

fn is_honorific(word: Str) -> Bool { word is "mr" | "mrs" | "ms" | "miss" | "dr" }

fn is_joint(word: Str) -> Bool { word is "," | "and" | "but" }

// Whether the word could only be a name or a value.
fn is_plain(word: Str) -> Bool {
  not (word is "" | "but"
    or words.has_digit(word)
    or vocabulary.is_filler(word)
    or vocabulary.topic_of(word) is not none
    or is_verb(word)
    or vocabulary.is_other_change(word)
    or vocabulary.hints_at_change(word)
    or dates.is_weekday(word))
}

fn Punctuated.may_be_name(self, at: Int) -> Bool {
  word = @word(at)
  is_small_name = vocabulary.is_also_a_name(word) or word is "a" | "reg" | "van"
  (is_plain(word) or (is_small_name and @capitals.has(at))) and phrase_at(@said, at) is none
}

// This is room for "Mr John A Smith".
const max_name_words = 4

// Returns where the words that may be a name end, which is `from` if there are none. It may be two
// names, as "Sam and Pat" and "Sir or Madam" are.
fn Punctuated.name_end(self, from: Int) -> Int {
  var end = from
  while end < from + max_name_words and (end == from or not @is_break(end)) {
    is_link =
      end > from and @word(end) == "and" and @capitals.has(end + 1) and @may_be_name(end + 1)
    if @asks_at(end) or not (is_link or @may_be_name(end)) { break }
    end += if is_link { 2 } else { 1 }
  }

  end
}

// Whether the first verb is one such as "change", whose value follows a "to".
fn Punctuated.sets_value(self) -> Bool { vocabulary.is_changing_verb(@word(@verb_at)) }

fn Punctuated.asks_at(self, at: Int) -> Bool {
  @word(at) == "please" or (@word(at) is "can" | "could" and @word(at + 1) == "you")
}

// Returns where the sentence begins, after its courtesies and the words that join them on.
fn Punctuated.opening_end(self) -> Int {
  var at = 0
  while phrase_at(@said, at) is some(phrase) {
    addressee = @addressee_end(phrase)
    is_name = @is_before_place(phrase)
      or (addressee is none and (@opens_name(phrase) or @is_time_of_day(phrase)))
    if is_name { break }
    at = addressee else phrase.end
    while is_joint(@word(at)) { at += 1 }
  }

  at
}

// Returns where the name that goes with a courtesy ends, if there is one.
fn Punctuated.addressee_end(self, phrase: Phrase) -> Int? {
  if phrase.kind == :other or @is_break(phrase.end) { return none }
  if phrase.kind == :as_discussed { return @discussed_with_end(phrase) }

  // "Hi there Sam"
  from = if @word(phrase.end) is "there" | "again" { phrase.end + 1 } else { phrase.end }
  end = if @is_break(from) { from } else { @name_end(from) }
  next = if is_joint(@word(end)) { end + 1 } else { end }
  if @is_break(end) or @asks_at(next) or phrase_at(@said, next) is not none { end } else { none }
}

// With nothing to show where it ends, as in "with Pat Lee Wu needs adding", the name is one word.
fn Punctuated.discussed_with_end(self, phrase: Phrase) -> Int? {
  if @word(phrase.end) != "with" { return none }
  from = phrase.end + 1
  end = @name_end(from)
  if end == from { return none }
  is_whole = @is_break(end) or (vocabulary.is_filler(@word(end)) and not is_said_of(@word(end)))
  if is_whole or @word(end) == "but" { end } else { from + 1 }
}

// Whether the word says something of the name before it.
fn is_said_of(word: Str) -> Bool { word is "needs" | "should" | "must" | "is" | "has" | "wants" }

// Returns where the courtesies at the end begin, with the words that join them on.
fn Punctuated.closing_start(self, phrases: [Phrase]) -> Int {
  var start = @said.size, end = @before_joints(@said.size), rest = phrases
  loop {
    // One phrase may end with another, as "many thanks" does.
    found = rest.last_items(2).find_where(phrase => @reaches(phrase, end)) else return start
    index = max(rest.size - 2, 0) + found
    phrase = rest[index]
    if @is_in_name(phrase) or @is_time_of_day(phrase) or @gives_replacement(phrase) { return start }
    start = @before_joints(phrase.start)
    end = start
    rest = rest[..index]
  }
}

// Goes back over such words as those in "and could you please".
fn Punctuated.before_joints(self, from: Int) -> Int {
  var at = from
  loop {
    if is_joint(@word(at - 1)) or @word(at - 1) == "please" {
      at -= 1
    } else if @asks_at(at - 2) and @word(at - 1) == "you" {
      at -= 2
    } else {
      return at
    }
  }
}

// Whether the phrase and any name that goes with it end here. A comma may come between, as in "Kind
// regards, Ann".
fn Punctuated.reaches(self, phrase: Phrase, end: Int) -> Bool {
  if phrase.end >= end { return phrase.end == end }
  from = match phrase.kind {
    :greeting | :thanks if @is_break(phrase.end) => {
      // "Rose Cottage, Morning, York"
      if phrase.kind == :greeting and phrase.start > 0 and @is_titled(phrase) { return false }
      name_at = if @word(phrase.end) == "," { phrase.end + 1 } else { phrase.end }
      if @capitals.has(name_at) or not @capitals.has(0) { name_at } else { return false }
    }
    :greeting | :thanks => phrase.end
    :as_discussed if @word(phrase.end) == "with" and not @is_break(phrase.end) => phrase.end + 1
    else => return false
  }

  from < end and @name_end(from) == end
}
