// Finds the policy and the date of a request that leaves them to the text around it. The nearest
// that gives one wins: its sentence, its paragraph, the whole text, and then the rest of the
// message.
import ./book { Policy }
import ./changes
import ./clauses { Clause }
import ./dates { Asked, Calendar }
import ./days
import ./lists
import ./remarks { is_aside }
import ./requests { Surroundings }
import ./sentences { Sentence }
import ./terms { Term }
import ./vocabulary { Action }

// What the nearest text that says anything says. A policy is none if it isn't on the book.
pub type Context { policies: List<Policy?>, asked: Asked, starting: Asked }

// A date is for the whole text only if it's in a paragraph with no request.
pub fn Context.of(text: [List<Sentence>], around: Surroundings) -> Context {
  all_terms = text.flat_map(paragraph => paragraph.flat_map(sentence => sentence.terms))
  loose_dates =
    text.filter(paragraph => not paragraph.any(each => each.asks())).flat_map(shared_dates)
  outside = Context {
    policies: policies_in(around.last_resort),
    asked: around.asked,
    starting: around.asked,
  }

  outside.within(around.subject + all_terms, loose_dates)
}

pub fn Context.in_paragraph(self, paragraph: [Sentence]) -> Context {
  @within(paragraph.flat_map(sentence => sentence.terms), shared_dates(paragraph))
}

// The date in the next sentence wins over the rest of the paragraph's.
pub fn Context.in_sentence(self, paragraph: [Sentence], at: Int) -> Context {
  own = paragraph[at].terms[..]
  @within([], shared_dates(paragraph[at + 1..].first_items(1))).within(own, own)
}

fn Context.within(self, naming: [Term], dating: [Term]) -> Context {
  (policies, asked) = (policies_in(naming), changes.date_in(dating))
  starting = changes.starting_date(dating)

  // Two policies are enough to show that there's no single one.
  Context {
    policies: copy (if policies.is_empty() { @policies } else { policies }).first_items(2),
    asked: if asked == :not_given { @asked } else { asked },
    starting: if starting == :not_given { @starting } else { starting },
  }
}

fn shared_dates(paragraph: [Sentence]) -> List<Term> {
  paragraph.filter(sentence => sentence.is_shared_date).flat_map(sentence => sentence.terms)
}

fn policies_in(text: [Term]) -> List<Policy?> {
  var named = Set<Policy?>()
  for term in text {
    if term is :policy(policy) { named.add(policy) }
    if term is :unknown_policy { named.add(none) }
  }

  named.keys()
}

// The date of a clause that gives none itself. `has_aside` is whether its sentence has a remark's
// date, and `is_near_end` whether that or the next has an end date.
pub fn Context.date_of(self, clause: Clause, has_aside: Bool, is_near_end: Bool) -> Asked {
  // Only a starting word wins over a remark's date, which may be among the terms that were
  // borrowed.
  if has_aside or clause.before.any(is_aside) or clause.asked.any(is_aside) {
    return if @starting == :not_given { :unclear } else { @starting }
  }

  // The end date may be the day that it's to come off cover.
  if @asked == :not_given and clause.action == :remove and is_near_end { :unclear } else { @asked }
}

// A clause is for every policy that it lists itself. Otherwise there has to be just one near it.
pub fn Context.policies_of(self, clause: Clause) -> List<Policy?> {
  all = clause.before + clause.asked
  named = policies_in(all)
  if named.is_empty() {
    is_clear = @policies.size == 1 and not points_at_reference(all, clause.action)
    return if is_clear { @policies } else { [none] }
  }

  is_doubtful = named.size > 1
    and (all.any(term => term is :word("not" | "instead" | "or" | "respectively"))
      or not lists.names_policies_together(clause))
  if is_doubtful { [none] } else { named }
}

// Whether a code stands where a policy's number would, as in "add the van to FLT-7788".
fn points_at_reference(text: [Term], action: Action) -> Bool {
  for at in 0..text.size {
    lead = text[..at].last_items(2).last_where(term => term is not :word("the" | "our"))
    is_placed = match lead {
      none => text[at..].first_items(3).has(:word(","))
      some(:word("on" | "under" | "for")) => true
      some(:word("to" | "onto")) => action == :add
      some(:word("from" | "off")) => action == :remove
      some(_) => false
    }

    if is_placed and terms.is_reference(text[at..]) { return true }
  }

  false
}

// "Now" is only a day where its sentence or its list has another.
pub fn with_now_as_today(take paragraph: List<Sentence>, calendar: Calendar) -> List<Sentence> {
  if not paragraph.any(sentence => sentence.terms.has(:word("now"))) { return paragraph }
  list_has_day = paragraph.any(
    sentence => (sentence.is_item or sentence.is_shared_date) and changes.has_day(sentence.terms)
  )
  for edit sentence in paragraph {
    if changes.has_day(sentence.terms) or (sentence.is_item and list_has_day) {
      sentence.clauses.asking =
        sentence.clauses.asking.map(clause => days.with_now(clause, calendar.today))
    }
  }

  paragraph
}
