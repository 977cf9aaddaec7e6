// Finds where a request waits on something, as in "when it is sold". That's timing with no date.
import ./dates { Phrase }
import ./terms { Term }
import ./vocabulary

// Puts an unclear date before each condition. Its words stay, since they may ask for something.
pub fn dated(sentence: [Term]) -> List<Term> {
  text: List<Text> = sentence.map(term => if term is :word(word) { word } else { "*" })
  var marked = List<Term>(), is_about_contact = false
  for at, word in text {
    // "Let me know when it's done" doesn't time the change.
    if vocabulary.is_about_contact(word) { is_about_contact = true }
    if word is "," | "and" | "but" or vocabulary.action_of(word) is not none {
      is_about_contact = false
    }

    if not is_about_contact and dates.opens_condition(text, at) {
      marked.push(:date(Phrase { role: :plain, date: none, is_relative: true, end: at }))
    }

    marked.push(sentence[at])
  }

  marked
}
