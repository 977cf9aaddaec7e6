// Tells the words of a name, an address or a value from the courtesy that they look like.
part of courtesies

// "Monday morning", "in the afternoon", "morning deliveries"
fn Punctuated.is_time_of_day(self, phrase: Phrase) -> Bool {
  (before, next) = (@word(phrase.start - 1), @word(phrase.end))
  is_led = dates.names_day_or_month(before)
    or before is "today" | "tomorrow" | "yesterday" | "this" | "that" | "the" | "every" | "each"
      | "early" | "late" | "weekday"
  is_adjective = (is_plain(next) or next == "cover") and not @capitals.has(phrase.end)
  @word(phrase.start) is "morning" | "afternoon"
    and ((is_led and not @is_break(phrase.start)) or (is_adjective and not @is_break(phrase.end)))
}

// "replace Jo Roe as discussed with Lee Wu"
fn Punctuated.gives_replacement(self, phrase: Phrase) -> Bool {
  phrase.kind == :as_discussed
    and @word(phrase.end) == "with"
    and not @is_break(phrase.start)
    and @verb_at < phrase.start
    and vocabulary.action_of(@word(@verb_at)) == :replace
    and not @said[@verb_at..phrase.start].any(word => word is "with" | "for" | "by")
}

// Whether these words are part of a name, an address or a value. In doubt they are, since a handler
// can see a word too many, but not one that's missing.
fn Punctuated.is_in_name(self, phrase: Phrase) -> Bool {
  @is_before_place(phrase)
    or @opens_name(phrase)
    or @follows_lead(phrase)
    or @follows_name(phrase)
    or @leads_name(phrase)
    or (@name_at < phrase.start and @after_quote.has(phrase.end) and @is_titled(phrase))
}

// "Many Thanks" and "Just a Quick One" are, and "Many thanks" isn't.
fn Punctuated.is_titled(self, phrase: Phrase) -> Bool {
  @capitals.has(phrase.start) and @capitals.has(phrase.end - 1)
}

// Whether the next word follows with no punctuation, and has a capital just if the phrase has.
fn Punctuated.runs_on(self, phrase: Phrase) -> Bool {
  not @is_break(phrase.end) and @capitals.has(phrase.end) == @is_titled(phrase)
}

// "Morning Lane", "hello bar"
fn Punctuated.is_before_place(self, phrase: Phrase) -> Bool {
  @runs_on(phrase) and vocabulary.ends_place_name(@word(phrase.end))
}

// These need nothing before them: "Hi Tech Ltd", "Hiya Patel needs adding". But "Hi Jo needs
// adding" is likelier to be about Jo.
fn Punctuated.opens_name(self, phrase: Phrase) -> Bool {
  if not (@runs_on(phrase) and @is_titled(phrase)) { return false }
  end = @name_end(phrase.end)
  is_first_name = phrase.end == phrase.start + 1 and @word(phrase.start) is not ("hi" | "thanks")
  end > phrase.end
    and (vocabulary.ends_place_name(@word(end - 1))
      or (is_first_name and end == phrase.end + 1 and is_said_of(@word(end))))
}

// Whether the words before the phrase call for a value, as "change the name to" and "add" do.
fn Punctuated.follows_lead(self, phrase: Phrase) -> Bool {
  at = phrase.start
  lead_at = if @word(at - 1) == "," { at - 2 } else { at - 1 }
  lead = @word(lead_at)
  is_label = lead is "name" | "address" | "driver" | "drivers"
    and not @said[..at].last_items(5).has("as")  // "add Jo as a driver"
  (is_titled, is_of_name) = (@is_titled(phrase), @name_at < at)
  if lead is "to" | "the" and (lead_at == at - 1 or @after_colon.has(at)) {
    is_common_word = phrase.kind == :greeting or @word(at) == "cheers"
    return is_titled or is_of_name or (is_common_word and @sets_value())
  }

  if @after_colon.has(at) {
    return if is_titled { is_label or is_of_name or @verb_at < at } else { lead == "name" }
  }

  if @is_break(at) { return false }
  if lead is "from" | "is" | "be" | "called" | "named" { return is_titled or is_of_name }

  // "Please add Thanks" has no name in it.
  is_weak_lead = is_honorific(lead)
    or vocabulary.action_of(lead) is not none
    or (is_titled and (is_label or lead is "as" | "with" | "for" | "at" | "of" | "about"))
  is_weak_lead and (phrase.kind == :greeting or (is_titled and not @is_break(phrase.end)))
}

// Whether the phrase goes on with the name before it: "Jo Dear", "Three Cheers", "Smith and Dear".
fn Punctuated.follows_name(self, phrase: Phrase) -> Bool {
  has_and = @word(phrase.start - 1) == "and"
  at = if has_and { phrase.start - 1 } else { phrase.start }
  (before, is_of_name, is_cheers) = (@word(at - 1), @name_at < at, @word(phrase.start) == "cheers")
  is_timing = dates.is_weekday(before)
    or (dates.names_day_or_month(before) and words.has_digit(@word(at - 2)))
  if @is_break(at) or is_timing or before is "ltd" | "limited" { return false }
  if not @is_titled(phrase) {
    // "add jo dear", "mary ann dear as a driver"
    (lead, next) = (@word(at - 2), @word(phrase.end))
    is_surname = @word(phrase.start) is "dear" | "hey"
      and (is_verb(lead) or lead is "driver" | "to" | "and" | "is" or next is "as" | "to" | "needs")
    return (is_surname or (is_of_name and (phrase.kind == :greeting or is_cheers)))
      and is_plain(before)
      and not (has_and or @capitals.has(at - 1) or @capitals.has(phrase.end))
  }

  // A firm may be called anything, but "add Lee Wu Thanks" is about Lee Wu.
  if is_of_name and not (has_and and phrase.kind == :other) {
    return @capitals.has(at - 1) or is_house_number(before)
  }

  @capitals.has(at - 1)
    and @may_be_name(at - 1)
    and (phrase.kind == :greeting or (is_cheers and not vocabulary.ends_place_name(before)))
}

// "4" and "12b", but not the end of a postcode.
fn is_house_number(word: Str) -> Bool {
  word.get(0) is some('0'..='9') and word.bytes.count(byte => not byte.is_digit()) <= 1
}

// Whether a name goes on after the phrase: "Al and Hi Tran", "to Acme Thank You Cards".
fn Punctuated.leads_name(self, phrase: Phrase) -> Bool {
  (at, end) = (phrase.start, @name_end(phrase.end))
  if not @runs_on(phrase) or end == phrase.end { return false }
  is_address = @address_at < at and is_house_number(@word(at - 1)) and not @is_break(at)
  if phrase.kind != :greeting {
    is_inside = is_address or (@name_at < at and not @is_break(at) and is_plain(@word(at - 1)))
    return is_inside and @is_titled(phrase)
  }

  // "MOT-1001: Hi Sam, please add it"
  is_addressed = at < @verb_at and @asks_at(if @word(end) == "," { end + 1 } else { end })
  not is_addressed and not (@is_break(end) and @is_complete_before(at))
}

// Whether no name can follow what's been said, as none can "add Jo as a driver" or "Re MOT-1001".
fn Punctuated.is_complete_before(self, at: Int) -> Bool {
  last = @word(if @word(at - 1) == "," { at - 2 } else { at - 1 })
  (last == "driver" or (words.has_digit(last) and not last.has('/')))
    and (@detail_at < at or (at < @verb_at and last != "driver"))
    and not @after_colon.has(at)
    and at < min(@several_at, min(@name_at, @address_at))
}
