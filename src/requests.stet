// Reads a text's requests. A sentence that leaves out its policy, its date or its details gets them
// from the sentences around it.
import ./book { Book, Policy }
import ./changes { Change, has_details, is_detail, is_identifier }
import ./clauses { Clause, Clauses }
import ./dates { Asked, Calendar }
import ./days
import ./lists
import ./neighbors { Nearby }
import ./paperwork
import ./paragraphs
import ./remarks { is_aside }
import ./sentences { Sentence }
import ./sequels { Sequel }
import ./terms { Term }
import ./traits { Traits }
import ./vehicles
import ./vocabulary { Action }

// `wording` is the sentence that asks.
pub data Request {
  policy: Policy,
  change: Change,
  asked: Asked,
  wording: Text,
  traits: Traits = Traits {},
  sequel: Sequel? = none,  // The next sentence, if the request leaves open who or what it's for.
}

// A sentence that a person has to read.
pub data Doubt { reason: Reason, wording: Text }

pub type Reason =
  | unread
  | speaks_of_cover  // It has nothing but a word such as "driving" to show that it may ask.
  | no_single_policy

pub data Findings {
  requests: List<Request> = [],
  doubts: List<Doubt> = [],
  kept_off: List<Doubt> = [],  // Those of the doubts that are requests that a rule keeps unlisted.
}

// What the rest of a message says, for a text that doesn't.
pub data Surroundings {
  subject: List<Term> = [],      // The subject's policies count as if the text named them.
  last_resort: List<Term> = [],  // These policies count if neither names any.
  asked: Asked = :not_given,
  quotes_request: Bool = false,  // The text may withdraw it.
}

pub fn read(lines: [Str], book: Book, calendar: Calendar, around: Surroundings) -> Findings {
  // The surroundings ask for nothing by themselves.
  claim if lines.all(line => line == "") { result.requests.is_empty() }

  text = paragraphs.split(lines).map(paragraph => {
    with_now_as_today(neighbors.read(paragraph, book, calendar), calendar)
  })

  all_terms = text.flat_map(paragraph => paragraph.flat_map(sentence => sentence.terms))
  loose_dates =
    text.filter(paragraph => not paragraph.any(each => each.asks())).flat_map(shared_dates)
  outside = Context {
    policies: policies_in(around.last_resort),
    asked: around.asked,
    starting: around.asked,
  }

  whole = outside.within(around.subject + all_terms, loose_dates)

  var findings = Findings {}, asking = 0, dates_lent = Set<Asked>()
  nearby = neighbors.nearby(text)
  for paragraph in text {
    context = whole.within(paragraph.flat_map(sentence => sentence.terms), shared_dates(paragraph))
    for at, sentence in paragraph {
      if not sentence.asks() { continue }
      following = shared_dates(paragraph[at + 1..].first_items(1))
      listed = findings.requests.size
      findings.add_sentence(
        sentence,
        context.within([], following).within(sentence.terms, sentence.terms),
        nearby[asking],
      )
      asking += 1
      if changes.date_in(sentence.terms) == :not_given {
        dates_lent.extend(findings.requests[listed..].map(request => request.asked))
      }
    }
  }

  // A date that no request ended up with may be a correction, or may have been misread.
  dates_taken = Set.of(findings.requests.map(request => request.asked))
  for paragraph in text {
    for sentence in paragraph {
      is_withdrawal = around.quotes_request and sentence.may_withdraw and not sentence.asks()
      if sentence.is_enquiry {
        findings.keep_off(sentence)
      } else if is_withdrawal or is_unread(sentence, dates_taken, calendar) {
        findings.doubt(:unread, sentence)
      } else if speaks_of_cover(sentence) and not is_in_request(sentence, dates_lent) {
        findings.doubt(:speaks_of_cover, sentence)
      }
    }
  }

  findings
}

fn shared_dates(paragraph: [Sentence]) -> List<Term> {
  paragraph.filter(sentence => sentence.is_shared_date).flat_map(sentence => sentence.terms)
}

// "Now" is only a day where its sentence or its list has another.
fn with_now_as_today(take paragraph: List<Sentence>, calendar: Calendar) -> List<Sentence> {
  if not paragraph.any(sentence => sentence.terms.has(:word("now"))) { return paragraph }
  list_has_day = paragraph.any(
    sentence => (sentence.is_item or sentence.is_shared_date) and changes.has_day(sentence.terms)
  )
  for edit sentence in paragraph {
    if changes.has_day(sentence.terms) or (sentence.is_item and list_has_day) {
      sentence.clauses.asking =
        sentence.clauses.asking.map(clause => days.with_now(clause, calendar.today))
    }
  }

  paragraph
}

// What the nearest text that says anything says. A policy is none if it isn't on the book.
type Context { policies: List<Policy?>, asked: Asked, starting: Asked }

fn Context.within(self, naming: [Term], dating: [Term]) -> Context {
  (policies, asked) = (policies_in(naming), changes.date_in(dating))
  starting = changes.starting_date(dating)

  // Two policies are enough to show that there's no single one.
  Context {
    policies: copy (if policies.is_empty() { @policies } else { policies }).first_items(2),
    asked: if asked == :not_given { @asked } else { asked },
    starting: if starting == :not_given { @starting } else { starting },
  }
}

// The date of a request that gives none itself. Only a starting word wins over a remark's date.
fn Context.date(self, has_aside: Bool) -> Asked {
  if not has_aside { @asked } else if @starting == :not_given { :unclear } else { @starting }
}

fn policies_in(text: [Term]) -> List<Policy?> {
  var named = Set<Policy?>()
  for term in text {
    if term is :policy(policy) { named.add(policy) }
    if term is :unknown_policy { named.add(none) }
  }

  named.keys()
}

// A clause is for every policy that it lists itself. Otherwise there has to be just one near it.
fn policies_of(clause: Clause, context: Context) -> List<Policy?> {
  all = clause.before + clause.asked
  named = policies_in(all)
  if named.is_empty() {
    is_clear = context.policies.size == 1 and not points_at_reference(all, clause.action)
    return if is_clear { context.policies } else { [none] }
  }

  is_doubtful = named.size > 1
    and (all.any(term => term is :word("not" | "instead" | "or" | "respectively"))
      or not lists.names_policies_together(clause))
  if is_doubtful { [none] } else { named }
}

// Whether a code stands where a policy's number would, as in "add the van to FLT-7788".
fn points_at_reference(text: [Term], action: Action) -> Bool {
  for at in 0..text.size {
    lead = text[..at].last_items(2).last_where(term => term is not :word("the" | "our"))
    is_placed = match lead {
      none => text[at..].first_items(3).has(:word(","))
      some(:word("on" | "under" | "for")) => true
      some(:word("to" | "onto")) => action == :add
      some(:word("from" | "off")) => action == :remove
      some(_) => false
    }

    if is_placed and terms.is_reference(text[at..]) { return true }
  }

  false
}

fn Findings.add_sentence(edit self, sentence: Sentence, context: Context, nearby: Nearby) {
  has_aside = sentence.terms.any(is_aside)
  if sentence.clauses.asking.any(vehicles.only_names_kept) { @keep_off(sentence) }
  listed = sentence.clauses.asking
    .filter(clause => not vehicles.only_names_kept(clause))
    .map(clause => lists.split(clause, sentence.names))
  if listed.any(each => each.has_others) { @doubt(:unread, sentence) }
  asking = listed.flat_map(each => each.asking)
  own_dates = days.of(asking)
  for index, clause in asking {
    // A clause may have borrowed another sentence's terms.
    var shared_date =
      context.date(has_aside or clause.before.any(is_aside) or clause.asked.any(is_aside))

    // The end date may be the day that it's to come off cover.
    if shared_date == :not_given and clause.action == :remove and nearby.has_end {
      shared_date = :unclear
    }

    wanted = changes.read(clause)
    if wanted.is_empty() {
      if paperwork.is_all_of(clause) { @keep_off(sentence) } else { @doubt(:unread, sentence) }
      continue
    }

    var around = Traits { births: nearby.births, names: sentence.doubtful_names }
    var sequel: Sequel? = none
    if nearby.next is some(found) {
      if sequels.is_open(clause, sentence.wording) {
        sequel = Sequel.of(found.wording)
      } else if found.role == :name {
        // "Add Mr Roe" has a name, but may still be for another Roe.
        around.names += Sequel.of(found.wording).words
          .filter(word => not vocabulary.is_filler(word))
      }
    }

    given = traits.of(clause, around)
    for named in policies_of(clause, context) {
      policy = named else {
        @doubt(:no_single_policy, sentence)
        continue
      }

      for at, change in wanted {
        own_date = own_dates[index][at]
        asked = if own_date == :not_given { shared_date } else { own_date }
        @requests.push(Request {
          policy,
          change,
          asked,
          wording: sentence.wording,
          traits: given,
          sequel,
        })
      }
    }
  }
}

fn Findings.doubt(edit self, reason: Reason, sentence: Sentence) {
  @doubts.push(Doubt { reason, wording: sentence.wording })
}

fn Findings.keep_off(edit self, sentence: Sentence) {
  @doubt(:unread, sentence)
  @kept_off.push(Doubt { reason: :unread, wording: sentence.wording })
}

// Whether some of the sentence may matter to a policy, and is part of no request.
fn is_unread(sentence: Sentence, dates_taken: Set<Asked>, calendar: Calendar) -> Bool {
  if sentence.clauses.has_others { return true }
  if sentence.asks() or sentence.is_borrowed { return false }
  asked = changes.date_in(sentence.terms)
  is_taken = sentence.is_shared_date and dates_taken.has(asked)
  (asked != :not_given and asked != :on(calendar.today) and not is_taken)
    or sentence.terms.any(term => match term {
      :registration(_) | :word("£" | "$" | "€") => true
      :word(word) => vocabulary.hints_at_change(word)
      :name(name) => dates.is_weekday(name)  // It may be timing after all: "Monday Jo starts".
      else => is_aside(term)
    })
}

fn speaks_of_cover(sentence: Sentence) -> Bool {
  sentence.terms.any(term => term is :word(word) and vocabulary.speaks_of_cover(word))
}

// Whether the sentence is a request, or gives one its details or its date.
fn is_in_request(sentence: Sentence, dates_lent: Set<Asked>) -> Bool {
  asked = changes.date_in(sentence.terms)
  sentence.asks()
    or sentence.is_borrowed
    or (sentence.is_shared_date and asked != :not_given and dates_lent.has(asked))
}
