// Keeps the likes of "tomorrow morning" and "this afternoon" out of a change's details.
import ./terms { Placed, Term, word_in }
import ./vocabulary { is_part_of_day }

// A time of day becomes part of the date before it, and "this afternoon" is read as "now" is.
pub fn fold(take placed: Placed) -> Placed {
  if not placed.terms.any(
    term => term is :word(word) and (is_part_of_day(word) or word == "tonight")
  ) {
    return placed
  }

  text = placed.terms[..placed.terms.size - placed.margins.closing]
  var folded = Placed { margins: placed.margins }, skip_to = 0
  for at, term in placed.terms {
    if at < skip_to { continue }
    is_inside = placed.margins.opening <= at < text.size
    size = if is_inside { size_at(text, at) } else { 0 }
    skip_to = at + size
    folded.terms.push(if size == 0 or term is :date(_) { term } else { :word("now") })
    folded.starts.push(placed.starts[at])
  }

  folded
}

// How many terms make up a day and its time. It's 0 in "to this afternoon", which is a value, and
// in "Saturday night cover" and "1 March Morning Lane".
fn size_at(text: [Term], at: Int) -> Int {
  size = match text[at..] {
    [:date(_), :word("in"), :word("the"), :word(time), ..] if is_part_of_day(time) => 4
    [:date(_), :word(time), ..] if is_part_of_day(time) => 2
    _ if word_in(text, at - 1) == "to" => return 0
    [:word("this"), :word(time), ..] if is_part_of_day(time) => 2
    [:word("tonight"), ..] => 1
    else => return 0
  }

  next = word_in(text, at + size)
  if next is "cover" | "only" or vocabulary.ends_place_name(next) { 0 } else { size }
}
