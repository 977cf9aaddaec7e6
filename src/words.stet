// Splits text into words, in a form that doesn't depend on case, spacing or typography.
import unicode

// Returns the words in lower case. A code, a date or a number stays whole, as in "mot-1001",
// "1/3/27" and "2,500.50". A comma, a colon or a semicolon between words is returned as ",".
// Every form of "backdate" is returned as "backdated".
pub fn split(text: Str) -> List<Text> {
  chars = plain_chars(text)
  var words = List<Text>(), word = ""
  for at, char in chars {
    if is_word_char(char) or joins(chars, at) {
      word.push_char(char)
      continue
    }

    add_word(edit words, word)
    word.clear()
    if char is ',' | ':' | ';' { words.push(",") }
    if char is '£' | '$' | '€' | '%' { words.push("{char}") }
    if char == '&' { words.push("and") }
  }

  add_word(edit words, word)
  if words.any(each => each.starts_with("back")) { with_one_backdated(words) } else { words }
}

pub fn has_digit(word: Str) -> Bool { word.bytes.any(byte => byte.is_digit()) }

// A word that's marked like this is part of a name. It has to begin with an ASCII letter.
pub fn with_capital(word: Str) -> Text { word[..1].upper_ascii() + word[1..] }

// Returns the word at this position, or "" if that's before the first or after the last.
pub fn word_at(words: [Text], at: Int) -> Str { words.get(at) else "" }

// Returns the position of each word that comes just after one of the marks, which `split` may drop.
pub fn positions_after(text: Str, marks: [Str]) -> Set<Int> {
  if not marks.any(mark => text.contains(mark)) { return Set() }
  var broken = "{text}", positions = Set<Int>(), count = 0
  for mark in marks { broken = broken.replace(mark, "{mark}\n") }
  for piece in broken.lines() {
    count += split(piece).size
    positions.add(count)
  }

  positions
}

// Returns the position of each word that's written as a name is, with a capital and then small
// letters, or as an initial. A form's labels are left out.
pub fn capitals(text: Str) -> Set<Int> {
  var positions = Set<Int>(), count = 0
  for piece in cut_before_capitals(text) {
    (letters, rest) = unicode.split_prefix_where(piece, unicode.is_letter)
    is_name = letters.char_list() is [first, ..]
      and unicode.is_upper(first)
      and (letters.char_count() == 1 or letters != unicode.upper(letters))
    if is_name and not rest.starts_with(":") { positions.add(count) }
    count += split(piece).size
  }

  positions
}

// "Back Dated" stays whole, since it's one word.
fn cut_before_capitals(text: Str) -> List<Str> {
  var pieces = List<Str>(), start = 0, is_after_gap = false
  for (at, char) in unicode.char_indices(text) {
    if is_after_gap and unicode.is_upper(char) and not text[at..].starts_with("Dat") {
      pieces.push(text[start..at])
      start = at
    }

    is_after_gap = char.is_space() or char is '(' | ',' | ':' | '"' | '“' | '—'
  }

  pieces + [text[start..]]
}

// Mail programs swap hyphens and apostrophes for finer ones, and slip in characters of no width.
fn plain_chars(text: Str) -> List<Char> {
  unicode.name_key(text)
    .replace("w.e.f", "wef")
    .replace("d.o.b", "dob")
    .char_list()
    .filter(char => not unicode.is_default_ignorable(char))
    .map(char => match char {
      '\u{2010}'..='\u{2013}' | '\u{2212}' => '-'
      '’' => '\''
      else => char
    })
}

fn is_word_char(char: Char) -> Bool { unicode.is_letter(char) or char.is_digit() }

// Whether this is punctuation inside a word.
fn joins(chars: [Char], at: Int) -> Bool {
  (some(before), some(after)) = (chars.get(at - 1), chars.get(at + 1)) else return false
  match chars[at] {
    '-' | '/' | '\'' => is_word_char(before) and is_word_char(after)
    '.' | ',' | ':' => before.is_digit() and after.is_digit()
    else => false
  }
}

fn with_one_backdated(words: [Text]) -> List<Text> {
  var done = List<Text>()
  for at, word in words {
    // Neither "send it back dated 1 May" nor "hand back date: 1 May" is backdating.
    next = word_at(words, at + 1)
    is_second_half = word_at(words, at - 1) == "back"
      and word is "date" | "dated" | "dating"
      and not has_digit(next)
      and not (word == "date" and next is "," | "is" | "of")
    if is_second_half { _ = done.pop() }
    is_whole = word.replace("-", "") is "backdate" | "backdated" | "backdating"
    done.push(if is_second_half or is_whole { "backdated" } else { word })
  }

  done
}

// Of a contraction, only a "not" matters to a request.
fn add_word(edit words: List<Text>, word: Str) {
  match word.cut_last('\'') {
    (_, some("t")) => words.push("not")
    (stem, some("s" | "d" | "m" | "ll" | "re" | "ve")) => words.push(stem.replace("'", ""))
    else => if word != "" { words.push(word.replace("'", "")) }
  }
}
