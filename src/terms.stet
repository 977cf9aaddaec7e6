// Picks out the policies, dates, registrations, postcodes and amounts among a sentence's words.
import ./book { Book, Policy }
import ./courtesies { Said }
import ./dates { Calendar }
import ./vocabulary
import ./words { word_at }

// Each has one spelling, so "AB12 CDE" is equal to "ab12cde", and "£2m" to "2,000,000".
pub type Term =
  | word(Text)
  | name(Text)  // Part of a name, though it's spelled as a small word or a weekday is.
  | policy(Policy)
  | unknown_policy  // It looks like a policy's number, but isn't on the book.
  | date(dates.Phrase)
  | new_date(Text)  // A date that something is changed to or from, which isn't timing.
  | registration(Text)
  | detail_plate(Text)  // A registration that only says which vehicle something else is for.
  | postcode(Text)
  | number(Text)

// `starts` has the position of each term's first word.
pub data Placed { terms: List<Term> = [], starts: List<Int> = [], margins: Margins = Margins {} }

// A sentence as it was written and as words, with the position of each term's first word.
pub data Source { text: Str, said: [Text], starts: [Int] }

// How many terms at each end of a sentence are courtesies. They're only kept for reading its
// timing, since "following our conversation on Monday" doesn't ask for Monday.
pub data Margins { opening: Int = 0, closing: Int = 0 }

pub fn Margins.inside(self, sentence: [Term]) -> [Term] {
  sentence[@opening..sentence.size - @closing]
}

// Moves the dates among the closing courtesies to just inside them, and returns whether there was
// one. They're the sentence's timing, though only the words before them show what they mean.
pub fn Margins.take_in_dates(edit self, edit sentence: List<Term>) -> Bool {
  if not sentence.last_items(@closing).any(term => term is :date(_)) { return false }
  closing = sentence.split_off(sentence.size - @closing)
  others = closing.filter(term => term is not :date(_))
  sentence += closing.filter(term => term is :date(_)) + others
  @closing = others.size
  true
}

// Words that say what something is changed to. `date` is their one spelling, if they're a date.
pub data Value { start: Int, end: Int, date: Text? = none }

// The words come from `courtesies.split` or `names.split`. No timing is read in the values, which
// have to be in order.
pub fn place(said: Said, book: Book, calendar: Calendar, values: [Value] = []) -> Placed {
  text = said.words[..]
  var placed = Placed {}, start = 0
  for value in values {
    placed.add_text(text[start..value.start], start, book, calendar)
    if value.date is some(date) {
      placed.add(:new_date(date), value.start)
    } else {
      placed.add_text(text[value.start..value.end], value.start, book, calendar: none)
    }

    start = value.end
  }

  placed.add_text(text[start..said.end], start, book, calendar)
  if said.end < text.size {
    placed.add_closing(text[start..], start, said.end, book, calendar)
  }

  // A date may begin inside a courtesy, as in "further to my email of 4 January".
  opening = placed.terms[..placed.starts.partition_point(each => each < said.start)]
  placed.margins.opening = opening.find_where(term => term is :date(_)) else opening.size
  placed
}

// Returns the plain word at this position, or "" if there's another kind of term or none.
pub fn word_in(terms: [Term], at: Int) -> Str {
  if terms.get(at) is some(:word(word)) { word } else { "" }
}

// Whether the terms begin with the likes of "FLT-77" or "MOT 10011", which could be any insurer's
// number. A year, an ordinal and a house number such as "12b" aren't.
pub fn is_reference(text: [Term]) -> Bool {
  word = word_in(text, 0)
  if words.has_digit(word) {
    fewest_digits = if word.has('-') or word.has('/') { 2 } else { 4 }  // Not "Covid19"
    return word.bytes.count(byte => byte.is_digit()) >= fewest_digits
      and word.bytes.any(byte => byte.is_letter())
      and (word[0].is_letter() or word[word.size - 1].is_digit())
  }

  2 <= word.size <= 3
    and word is not ("gbp" | "eur" | "usd")
    and not vocabulary.links_things(word)
    and text.get(1) is some(:number(digits))
    and digits.size >= 5
}

fn Placed.add(edit self, take term: Term, start: Int) {
  @terms.push(term)
  @starts.push(start)
}

// The text's last words, from `closing_at` on, are courtesies. They can't alter the terms before
// them, but they may add timing, as in "the Monday following our call".
fn Placed.add_closing(
  edit self,
  text: [Text],
  offset: Int,
  closing_at: Int,
  book: Book,
  calendar: Calendar,
) {
  var whole = Placed {}
  whole.add_text(text, offset, book, calendar)
  known = Set.of(@terms.filter(term => term is :date(_)))
  for at, term in whole.terms {
    is_added = term is :date(_) and whole.starts[at] < closing_at and not known.has(term)
    if is_added { @add(term, closing_at) }
  }

  // The day in "as discussed with Sam yesterday" keeps its place, which shows that it's a remark's.
  inside_end = @terms.size
  @add_words(text[closing_at - offset..], closing_at, book, calendar)
  @margins.closing = @terms.size - inside_end
}

// With no calendar, no dates are read.
fn Placed.add_text(edit self, text: [Text], offset: Int, book: Book, calendar: Calendar?) {
  var start = 0
  for found in book.find(text) {
    @add_words(text[start..found.start], offset + start, book, calendar)
    @add(:policy(found.policy), offset + found.start)
    start = found.end
  }

  @add_words(text[start..], offset + start, book, calendar)
}

fn Placed.add_words(edit self, text: [Text], offset: Int, book: Book, calendar: Calendar?) {
  var at = 0
  while at < text.size {
    (term, size) = term_at(text, at, book, calendar)
    @add(term, offset + at)
    at += size
  }
}

// Returns the term that begins at this word, and how many words it takes up.
fn term_at(text: [Text], at: Int, book: Book, calendar: Calendar?) -> (Term, Int) {
  if calendar is some(known) and dates.read_at(text, at, known) is some(phrase) {
    return (:date(phrase), phrase.end - at)
  }

  (word, next) = (word_at(text, at), word_at(text, at + 1))
  if word[0] is 'A'..='Z' { return (:name(word.lower_ascii()), 1) }
  if book.resembles(word) { return (:unknown_policy, 1) }
  if words.has_digit(next) and book.resembles("{word} {next}") { return (:unknown_policy, 2) }
  if not words.has_digit(word) { return (:word(word), 1) }
  if code(word) is some(term) { return (term, 1) }
  if code("{word} {next}") is some(term) { return (term, 2) }
  if word.size >= 4 and follows_policy_label(text, at) { return (:unknown_policy, 1) }
  if scale_of(next) is not none and amount(word + next) is some(value) {
    return (:number(value), 2)
  }

  (if amount(word) is some(value) { :number(value) } else { :word(word) }, 1)
}

fn follows_policy_label(text: [Text], at: Int) -> Bool {
  text[..at].last_items(4).last_where(word => word is not ("no" | "number" | "ref" | "is" | ","))
    is some("policy")
}

// British registrations and postcodes are known by where their letters and digits fall.
fn code(text: Str) -> Term? {
  var pattern = ""
  for byte in text.bytes {
    pattern.push(
      if byte.is_letter() {
        'A'
      } else if byte.is_digit() {
        '9'
      } else if byte == ' ' {
        ' '
      } else {
        '?'
      }
    )
  }

  spelling = text.replace(" ", "").upper_ascii()
  if pattern is "AA99 AAA" | "AA99AAA" | "A999 AAA" | "A999AAA" { return :registration(spelling) }
  district = (try pattern.strip_suffix("9AA")).trim_end()
  if district is "A9" | "A99" | "AA9" | "AA99" | "A9A" | "AA9A" {
    :postcode(spelling)
  } else {
    none
  }
}

// How many zeros the word stands for.
table scale_of(word: Str) -> Int? {
  "k" or "thousand" => 3
  "m" or "million"  => 6
  else              => none
}

const number_chars = ascii_set("0123456789,.")

// This works on the digits as text, so no amount is too large or loses a digit.
fn amount(word: Str) -> Text? {
  suffix = word.trim_start_chars(number_chars)
  zeros = if suffix == "" { 0 } else { try scale_of(suffix) }
  digits = word.trim_suffix(suffix).replace(",", "")
  (whole, fraction) = digits.cut('.')
  padded = (fraction else "").pad_end(zeros, '0')
  if whole == "" or padded.has('.') { return none }
  units = (whole + padded[..zeros]).trim_start_chars("0").pad_start(1, '0')
  rest = padded[zeros..].trim_end_chars("0")
  if rest == "" { units } else { "{units}.{rest}" }
}
