// Finds where a request waits on something, as in "when it is sold". That's timing with no date.
import ./dates { Phrase }
import ./terms { Term }
import ./vocabulary

// Puts an unclear date before each condition, and returns whether there was one. The words stay,
// since they may ask for something.
pub fn add_dates(edit sentence: List<Term>) -> Bool {
  text: List<Text> = sentence.map(term => if term is :word(word) { word } else { "*" })
  var found = Set<Int>(), is_other_matter = false
  for at, word in text {
    // "Let me know when it's done" and "it was written off after a crash" don't time the change.
    if vocabulary.is_about_contact(word) or word is "was" | "were" { is_other_matter = true }
    if word is "," | "and" | "but" or vocabulary.action_of(word) is not none {
      is_other_matter = false
    }

    if not is_other_matter and dates.opens_condition(text, at) { found.add(at) }
  }

  if found.is_empty() { return false }
  var marked = List<Term>()
  for at, term in sentence {
    if found.has(at) {
      marked.push(:date(Phrase { role: :plain, date: none, is_relative: true, end: at }))
    }

    marked.push(term)
  }

  sentence = marked
  true
}
