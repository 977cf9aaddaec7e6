// Finds the words of a driver's name that would otherwise be read as small words or as timing, as
// in "An Nguyen" and "Sunday Okafor".
import unicode
import ./book { Book }
import ./changes
import ./clauses
import ./courtesies { Said }
import ./dates { Calendar }
import ./terms { Placed }
import ./vocabulary
import ./words { word_at }

// Returns what `courtesies.split` does, except that each such word keeps its capital, so no word
// list has it. A sentence that asks for nothing is only searched if it's near a driver.
pub fn split(text: Str, book: Book, calendar: Calendar, is_near_driver: Bool) -> Said {
  var said = courtesies.split(text)
  if not may_have_one(text) or is_title_case(said.trim(text), said.inside()) { return said }
  placed = terms.place(said, book, calendar)
  search = Search {
    said: said.words[..said.end],
    start: said.start,
    placed,
    capitals: words.capitals(text),
  }

  found = parts_of(search, is_near_driver).flat_map(part => search.names_in(part))
  for at in found { said.words[at] = words.with_capital(said.words[at]) }
  said
}

const word_breaks = ascii_set_where(c => not (c.is_letter() or c.is_digit()))

// Most sentences have no such word with a capital, and needn't be read twice.
fn may_have_one(text: Str) -> Bool {
  spaced = text.replace("—", " ")
  pieces = spaced.split_in(word_breaks)
  for at, piece in pieces {
    if piece.get(0) is not some('A'..='Z') { continue }
    word = piece.lower_ascii()
    if at == 0 and is_small(word) {
      if vocabulary.opens_as_a_name(word) and pieces.size > 1 { return true }
    } else if is_small(word) or dates.is_weekday(word) {
      return true
    } else if dates.names_day_or_month(word) {
      // Not the "March" of "1 March".
      if at == 0 or not words.has_digit(pieces[at - 1]) { return true }
    }
  }

  false
}

fn is_small(word: Str) -> Bool {
  (vocabulary.is_filler(word) or word == "van") and not vocabulary.is_never_a_name(word)
}

// The capitals say nothing in "Please Add Jo As A Driver".
fn is_title_case(text: Str, said: [Text]) -> Bool {
  not unicode.words(text).any(word => word.get(0) is some('a'..='z'))
    and said.last_items(max(said.size - 1, 0))
      .any(word => word is "as" | "driver" or vocabulary.action_of(word) is not none)
}

// A sentence that's searched for names. The words before `start` are courtesies, and those that end
// it aren't in `said`.
data Search { said: [Text], start: Int, placed: read Placed, capitals: Set<Int> }

// Words that may name a driver.
data Part {
  start: Int,
  end: Int,
  cue: Int? = none,    // The word that asks, as "Need" does in "Need Jo added".
  object_at: Int = 0,  // What's asked for is named here or later.
  has_driver: Bool = true,
  is_list: Bool = false,
  sets_value: Bool = false,
}

fn parts_of(search: Search, is_near_driver: Bool) -> List<Part> {
  (starts, size) = (search.placed.starts[..], search.said.size)
  asking = clauses.split(search.placed.terms, search.placed.margins).asking
  if asking.is_empty() and is_near_driver { return [Part { start: search.start, end: size }] }

  var parts = List<Part>()
  for clause in asking {
    topics = changes.topics_in(clause.before + clause.asked)
    if not changes.may_be_of_driver(clause.action, topics) { continue }
    start = starts[clause.cue_at - clause.before.size]
    is_participle = vocabulary.action_done(clause.verb) is not none
    parts.push(Part {
      start,
      end: starts.get(clause.cue_at + clause.asked.size + 1) else size,
      cue: starts[clause.cue_at],
      object_at: if is_participle { start } else { starts[clause.verb_at] },
      has_driver: topics.has(:driver),
      is_list: clause.asked.has(:word("drivers")),
      sets_value: vocabulary.sets_value(clause.action),
    })
  }

  parts
}

// This goes backward, since a first name is known by the name that follows it.
fn Search.names_in(self, part: Part) -> List<Int> {
  positions = List.filled_by(part.end - part.start, offset => part.start + offset)
  first_named_at = positions.first_where(
    at => at >= part.object_at
      and (@is_plain_name(at) or changes.is_plate(@placed.terms[@term_at(at)]))
  ) else part.end

  var found = List<Int>(), following = 0
  for at in reverse positions {
    is_found = @capitals.has(at)
      and at != part.cue
      and (@is_small_name(at, part, following) or @is_day_name(at, part, following, first_named_at))
    if is_found { found.push(at) }
    is_particle = following > 0 and @said[at] is "de" | "da" | "di" | "van" | "von" | "bin"
    following = if is_found or is_particle or @is_plain_name(at) { following + 1 } else { 0 }
  }

  found
}

// The position among the terms of the one that has this word.
fn Search.term_at(self, at: Int) -> Int { @placed.starts.partition_point(each => each <= at) - 1 }

fn Search.is_plain_name(self, at: Int) -> Bool {
  term = @placed.terms[@term_at(at)]
  if term is :name(_) { return true }
  @capitals.has(at)
    and term is :word(word)
    and changes.detail(term) is not none
    and not vocabulary.links_things(word)
    and vocabulary.action_of(word) is none
}

// `following` counts the words of a name that come straight after this one.
fn Search.is_small_name(self, at: Int, part: Part, following: Int) -> Bool {
  word = @said[at]
  if not is_small(word) { return false }

  // Any word has a capital here, and "Can Jo be added" is a question.
  if at == 0 {
    return following > 0 and part.has_driver and vocabulary.opens_as_a_name(word)
  }

  // After a courtesy, "Per Olsen" needs its capital, but "Also Jo" may have one by habit.
  if at == @start and not (vocabulary.is_also_a_name(word) or word is "a" | "the" | "reg" | "van") {
    return false
  }

  if following > 0 { return part.has_driver or vocabulary.is_also_a_name(word) }

  // "Minh Do as a driver", but not "Jo Roe On MOT-1001".
  vocabulary.is_also_a_name(word) and may_follow_name(word_at(@said, at + 1))
}

fn may_follow_name(word: Str) -> Bool {
  word is "" | "," | "and" | "with" | "needs" | "should" | "is" | "has"
    or vocabulary.is_preposition(word)
    or vocabulary.action_done(word) is not none
}

fn Search.is_day_name(self, at: Int, part: Part, following: Int, first_named_at: Int) -> Bool {
  index = @term_at(at)
  is_last_of_date =
    @placed.terms[index] is :date(_) and (@placed.starts.get(index + 1) else @said.size) == at + 1
  if not (dates.names_day_or_month(@said[at]) and is_last_of_date) { return false }

  lead_in = @said[max(@placed.starts[index], min(@start, at))..at]
  if lead_in is ["to"] { return part.sets_value and following > 0 }
  if lead_in is ["from"] {
    return part.sets_value and following > 0 and word_at(@said, at + following + 1) == "to"
  }

  if not lead_in.all(word => word is "with" | "for" | "is" | "be" | ",") { return false }
  (before, end) = (word_at(@said, at - 1), at + following + 1)
  next = word_at(@said, end)
  is_first = (at < first_named_at and not ends_request(@said[..at]))
    or before is "and" | "with" | "is" | "mr" | "mrs" | "ms" | "miss" | "dr"
  if following == 0 { return is_first and part.has_driver and next == "as" }

  // It's timing in "Monday Jo Roe starts", and in "add Jo Roe Monday" above a signature.
  if at == @start { return following == 1 or not @capitals.has(at + 1) }  // "Sunday de Vries"
  is_first
    or (part.is_list and (before == "," or @is_plain_name(at - 1)))
    or next == "as"
    or end == part.cue
    or vocabulary.action_done(next) is not none
}

// Whether these words have already said what's asked for: "add the van", "add my son as a driver".
fn ends_request(said: [Text]) -> Bool {
  match said {
    [.., verb, "as", _, "driver"] | [.., verb, "as", _, _, "driver"] =>
      vocabulary.action_of(verb) is none
    [.., last] => vocabulary.topic_of(last) is some(:vehicle)
    [] => false
  }
}

// Returns the small words and weekdays that stand where a name's would, and weren't taken for one,
// as in "add an nguyen" and "ADD MINH DO AS A DRIVER". The words come from `split`.
pub fn doubtful_words(whole: Said, placed: Placed) -> List<Text> {
  said = whole.words[..whole.end]
  search = Search { said, start: whole.start, placed, capitals: Set() }

  // With no other date, another weekday is pointed out as another date.
  has_other_date = placed.terms.count(term => term is :date(_)) > 1
  var found = List<Text>()
  for at in whole.start..said.size {
    word = said[at]
    is_doubtful = if vocabulary.is_also_a_name(word) or word is "a" | "i" {
      search.may_be_small_name(at)
    } else if word_at(said, at + 1) == "as" and word != "," and vocabulary.is_filler(word) {
      search.is_detail(at - 1)  // "add Jo New as a driver"
    } else {
      has_other_date and dates.is_weekday(word) and search.may_be_day_name(at)
    }

    if is_doubtful { found.push_unique(word) }
  }

  found
}

fn Search.is_detail(self, at: Int) -> Bool {
  @start <= at < @said.size
    and @placed.terms[@term_at(at)] is :word(_) | :name(_)
    and changes.detail(@placed.terms[@term_at(at)]) is not none
}

fn Search.may_be_small_name(self, at: Int) -> Bool {
  word = @said[at]
  if @is_detail(at - 1) and may_follow_name(word_at(@said, at + 1)) { return true }
  if not @is_detail(at + 1) or (at == @start and word is "can" | "will") { return false }

  // These have a job of their own in "as a main driver" and "add Jo to Acme's policy".
  not (vocabulary.is_preposition(word) or word is "a" | "i")
    or vocabulary.action_of(word_at(@said, at - 1)) is not none
    or (@is_detail(at - 1) and word_at(@said, at + 2) == "as")
}

fn Search.may_be_day_name(self, at: Int) -> Bool {
  @is_detail(at - 1)
    or (@is_detail(at + 1) and word_at(@said, at - 1) is not ("on" | "from" | "next" | "this"))
}
