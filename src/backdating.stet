// Finds the "back to 1 January" that asks for backdating without that word.
import ./terms { Placed }
import ./vocabulary
import ./words { word_at }

// Returns the positions of the words that stand for "backdated". A new value, as in "change the
// renewal date back to 1 April", isn't among the dates.
pub fn find(said: [Text], placed: Placed) -> List<Int> {
  if not said.has("back") { return [] }
  verb_at = said.find_where(word => vocabulary.is_verb(word) or vocabulary.opens_phrasal_verb(word))
    else said.size
  var found = List<Int>()
  for at, term in placed.terms {
    back = placed.starts[at] - 1
    if term is not :date(_) or word_at(said, back) != "back" or said[back + 1] != "to" { continue }
    start = if word_at(said, back - 1) is "going" | "dating" { back - 1 } else { back }
    if is_of_change(said[..start], verb_at) { found.extend([start, back]) }
  }

  found
}

// "The lease goes back to 1 January" is about something else, and "this should go back" isn't.
fn is_of_change(before: [Text], verb_at: Int) -> Bool {
  before.last_items(4).any(word => word is "this" | "cover" | "it")
    or (verb_at < before.size
      and before.last() is not some("go" | "goes" | "went" | "dates" | "get" | "come" | "refer"))
}
