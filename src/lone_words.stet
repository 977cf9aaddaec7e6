// Tells whether the word before ", please" is who the request is addressed to.
part of courtesies

// "Sam, please" may have a name in it, and "Stock, please" a heading.
fn has_lone_word(said: [Text]) -> Bool {
  said is [_, ",", "please", ..] and said.any(word => word is "driver" | "drivers")
}

// Whether the lone word is surely no part of the request, since that names a driver of its own.
fn Punctuated.is_addressee(self, lone_at: Int, end: Int) -> Bool {
  if not @may_be_name(lone_at) or @after_colon.has(lone_at + 2) { return false }
  var has_driver = false, has_name = false, is_elsewhere = false
  for at in lone_at + 3..end {
    (before, word) = (@word(at - 1), @word(at))
    if is_verb(word) and at > @verb_at { break }

    // "Lee, please add him and Jo as drivers"
    is_pronoun = if has_name {
      word is "him" | "her" | "them" | "me" and before is "and" | "with"
    } else {
      word is "him" | "her" | "them" | "me" | "he" | "she" and not @capitals.has(at)
    }

    if is_pronoun { return false }
    if word is "driver" | "drivers" { has_driver = true }
    if is_verb(word) or word is "driver" | "drivers" | "," | "and" {
      is_elsewhere = false
    } else if not is_elsewhere and (@opens_person(at) or @is_bare_person(at, lone_at)) {
      has_name = true
    } else if vocabulary.is_preposition(word) or word is "with" | "at" | "of" | "under" {
      // A name in "on Acme's policy" isn't the driver's, but one in "change the driver to Jo" is.
      is_elsewhere = not (@sets_value() and has_driver and word is "to" | "from" | "with")
    }
  }

  has_driver and has_name
}

// Whether a name with a capital begins here, as it doesn't in "the Ford Transit".
fn Punctuated.opens_person(self, at: Int) -> Bool {
  (before, word) = (@word(at - 1), @word(at))
  is_timing = word is "today" | "tomorrow" or dates.names_day_or_month(word)
  goes_on = @capitals.has(at - 1) and is_plain(before) and not dates.names_day_or_month(before)
  @capitals.has(at)
    and @may_be_name(at)
    and (not is_timing or @word(at + 1) == "as")
    and not goes_on
    and not (before is "the" | "a" | "an" | "our" | "my" and not @capitals.has(at - 1))
}

// With no capital, a name has to stand just where one would: "add lee wu to", "add lee as".
fn Punctuated.is_bare_person(self, at: Int, lone_at: Int) -> Bool {
  (before, next, after) = (@word(at - 1), @word(at + 1), @word(at + 2))
  is_ended = after is "" | "," | "and"
    or vocabulary.is_preposition(after)
    or phrase_at(@said, at + 2) is not none
  (is_verb(before) or before == "driver" or (@word(at - 2), before) == ("driver", "to"))
    and is_plain(@word(at))
    and ((is_plain(next) and is_ended) or (next == "as" and not @capitals.has(lone_at)))
}
