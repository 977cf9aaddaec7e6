// Finds the dates that say when someone is away, as in "I'm on holiday from 5 March".
import ./terms { Source, Term }
import ./vocabulary
import ./words { word_at }

// Returns the positions of those dates among the terms.
pub fn dates_in(sentence: [Term], source: Source) -> List<Int> {
  var found = List<Int>()
  for at, term in sentence {
    if term is not :date(_) { continue }
    (start, end) = (source.starts[at], source.starts.get(at + 1) else source.said.size)
    for lead in start..end {
      if source.said[lead] is "from" | "on" and follows_absence(source.said[..lead]) {
        found.push(at)
        break
      }
    }
  }

  found
}

// This is room for "for a couple of weeks".
const max_words_between = 5

// A few words may come between that say where or why, as in "away on business from 5 March".
fn follows_absence(said: [Text]) -> Bool {
  for end in reverse max(said.size - max_words_between, 1)..said.size + 1 {
    if ends_absence(said[..end])
        and word_at(said, end) is "" | "on" | "in" | "at" | "for" | "from" {
      return true
    }

    word = said[end - 1]
    if vocabulary.opens_remark(word) or vocabulary.ties_date_to_change(word) { break }
  }

  false
}

fn ends_absence(said: [Text]) -> Bool {
  said is [.., "away" | "holiday" | "holidays" | "closed"]
    | [.., "on", "leave"]
    | [.., "on", _, "leave"]
    | [.., "out", "of", "office"]
    | [.., "out", "of", "the", "office"]
}
