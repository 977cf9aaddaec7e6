// Knows the heading of a list that isn't to be acted on, since it asks the price or says not to.
import ./vocabulary
import ./words { word_at }

pub fn is_heading(text: Str) -> Bool {
  said = words.split(text)
  positions = List.filled_by(said.size, at => at)
  opening = positions.first_where(at => asks_cost(said, at) or refuses(said, at)) else return false

  // "Please do the following and let me know the cost"
  is_asked_first =
    positions[..opening].any(at => goes_ahead(said, at)) and points_to_list(said[..opening])
  not (is_asked_first
    or positions[opening..].any(at => goes_ahead(said, at))
    or ends_by_asking(said))
}

pub fn points_to_list(said: [Text]) -> Bool {
  said.any(word => word is "following" | "these" | "below")
}

// "Thanks for the quote" and "we accept the price of" don't.
fn asks_cost(said: [Text], at: Int) -> Bool {
  (before, word, next) = (word_at(said, at - 1), said[at], word_at(said, at + 1))
  is_price = match word {
    "much" => return before == "how"
    "quote" | "quotation" | "estimate" => before is not ("the" | "your")
    "cost" | "costs" | "price" | "premium" | "charge" => before != "your"
    else => false
  }

  is_price
    and (next is "" | "," | "to" | "for" | "of" | "if" | "be" | "on" | "me" | "us" | "please"
      or before is "please" | "you")
    and not said[..at].last_items(6).any(each => each is "accept" | "happy" | "ahead" | "whatever")
}

// "Don't forget to" and "these have not been done" don't.
fn refuses(said: [Text], at: Int) -> Bool {
  next = word_at(said, at + 1)
  match said[at] {
    "not" | "dont" | "never" => word_at(said, at - 1) is not ("if" | "why" | "or")
      and (next is "" | "," | "want" | "need" | "wish" | "like" | "to" or is_acting_verb(next))
    "no" => next is "need" | "longer"
    else => false
  }
}

fn is_acting_verb(word: Str) -> Bool {
  word is "do" | "make" | "action" | "process" | "apply" | "go" | "proceed"
    or vocabulary.action_of(word) is not none
}

// "please make", "but do", and not "please do not"
fn goes_ahead(said: [Text], at: Int) -> Bool {
  is_acting_verb(said[at])
    and word_at(said, at + 1) != "not"
    and (word_at(said, at - 1) is "" | "please" | "kindly" | "but"
      or said[..at] is [.., "can" | "could", "you"])
}

// "We don't need a quote, so please:", "If the cost is low, please:"
fn ends_by_asking(said: [Text]) -> Bool {
  match said {
    [.., "so" | "but" | "just", "please", ","] | [.., "can" | "could", "you", ","] => true
    [first, .., ",", "please", ","] => first == "if"
    else => false
  }
}
