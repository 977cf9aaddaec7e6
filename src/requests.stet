// Reads a text's requests. A sentence that leaves out its policy, its date or its details gets them
// from the sentences around it.
import ./book { Book, Policy }
import ./changes { Change, has_details, is_detail, is_identifier }
import ./clauses { Clause, Clauses }
import ./courtesies { Said }
import ./dates { Asked, Calendar }
import ./days
import ./lists
import ./paperwork
import ./paragraphs { Piece }
import ./remarks { is_aside }
import ./sentences { Sentence }
import ./sequels { Sequel }
import ./terms { Term }
import ./traits { Traits }
import ./values
import ./vehicles
import ./vocabulary { Action }
import ./words

// `wording` is the sentence that asks.
pub data Request {
  policy: Policy,
  change: Change,
  asked: Asked,
  wording: Text,
  traits: Traits = Traits {},
  sequel: Sequel? = none,  // The next sentence, if the request leaves open who or what it's for.
}

// A sentence that a person has to read.
pub data Doubt { reason: Reason, wording: Text }

pub type Reason =
  | unread
  | speaks_of_cover  // It has nothing but a word such as "driving" to show that it may ask.
  | no_single_policy

pub data Findings {
  requests: List<Request> = [],
  doubts: List<Doubt> = [],
  kept_off: List<Doubt> = [],  // Those of the doubts that are requests that a rule keeps unlisted.
}

// What the rest of a message says, for a text that doesn't.
pub data Surroundings {
  subject: List<Term> = [],      // The subject's policies count as if the text named them.
  last_resort: List<Term> = [],  // These policies count if neither names any.
  asked: Asked = :not_given,
  quotes_request: Bool = false,  // The text may withdraw it.
}

pub fn read(lines: [Str], book: Book, calendar: Calendar, around: Surroundings) -> Findings {
  // The surroundings ask for nothing by themselves.
  claim if lines.all(line => line == "") { result.requests.is_empty() }

  text = paragraphs.split(lines).map(paragraph => {
    with_now_as_today(with_details_gathered(read_sentences(paragraph, book, calendar)), calendar)
  })

  all_terms = text.flat_map(paragraph => paragraph.flat_map(sentence => sentence.terms))
  loose_dates =
    text.filter(paragraph => not paragraph.any(each => each.asks())).flat_map(shared_dates)
  outside = Context {
    policies: policies_in(around.last_resort),
    asked: around.asked,
    starting: around.asked,
  }

  whole = outside.within(around.subject + all_terms, loose_dates)

  var findings = Findings {}, position = 0, gap = 0, dates_lent = Set<Asked>()
  near_end = near_ends(text)
  births = births_between(text)
  next_sentences = next_of_each(text)
  for paragraph in text {
    context = whole.within(paragraph.flat_map(sentence => sentence.terms), shared_dates(paragraph))
    for at, sentence in paragraph {
      following = shared_dates(paragraph[at + 1..].first_items(1))
      listed = findings.requests.size
      var nearby = Traits { names: sentence.doubtful_names }
      if sentence.asks() {
        nearby.births = births[gap].union(births[gap + 1]).keys()
        gap += 1
      }

      findings.add_sentence(
        sentence,
        context.within([], following).within(sentence.terms, sentence.terms),
        nearby,
        next: if sentence.is_completed { none } else { next_sentences[position] },
        is_near_end: near_end[position],
      )
      position += 1
      if changes.date_in(sentence.terms) == :not_given {
        dates_lent.extend(findings.requests[listed..].map(request => request.asked))
      }
    }
  }

  // A date that no request ended up with may be a correction, or may have been misread.
  dates_taken = Set.of(findings.requests.map(request => request.asked))
  for paragraph in text {
    for sentence in paragraph {
      is_withdrawal = around.quotes_request and sentence.may_withdraw and not sentence.asks()
      if sentence.is_enquiry {
        findings.keep_off(sentence)
      } else if is_withdrawal or is_unread(sentence, dates_taken, calendar) {
        findings.doubt(:unread, sentence)
      } else if speaks_of_cover(sentence) and not is_in_request(sentence, dates_lent) {
        findings.doubt(:speaks_of_cover, sentence)
      }
    }
  }

  findings
}

// Reads "Please change the renewal date. It should be 1 April." as one sentence.
fn read_sentences(paragraph: [Piece], book: Book, calendar: Calendar) -> List<Sentence> {
  var done = List<Sentence>(), previous: Str? = none
  has_driver = paragraph.any(piece => {
    lower = piece.text.lower_ascii()
    ["driver", "his name is", "her name is"].any(sign => lower.contains(sign))
      or lower.starts_with("name:")
  })

  for piece in paragraph {
    text = piece.text[..]
    if piece.kind == :enquiry {
      done.push(Sentence.enquiry(text, book, calendar))
      previous = none
      continue
    }

    sentence = Sentence.read(text, book, calendar, has_driver) else continue
    if previous is some(asking)
        and edit done.last() is some(last)
        and last.clauses.asking.last() is some(clause)
        and has_details(clause.before + clause.asked)
        and sentence.clauses == Clauses {}
        and gives_value(sentence.role, text, clause, last.wording)
        and join(asking, text, book, calendar, has_driver) is some(joined)
        and joined.terms.count(is_detail) > last.terms.count(is_detail) {
      last = Sentence { ..joined, is_item: last.is_item, is_completed: true }
      previous = none
    } else {
      done.push(Sentence { ..sentence, is_item: piece.kind == :item })
      previous = text
    }
  }

  done
}

fn gives_value(role: sequels.Role, text: Str, clause: Clause, asking: Str) -> Bool {
  (values.is_missing(clause) and values.is_stated(words.split(text)))
    or (role is :name | :value
      and vocabulary.sets_value(clause.action)
      and sequels.is_open(clause, asking))
}

// The courtesies between the two are left out, unless they bear on the timing, as they do in "As
// discussed yesterday, it should be Acme".
fn join(
  first: Str,
  second: Str,
  book: Book,
  calendar: Calendar,
  is_near_driver: Bool,
) -> Sentence? {
  whole = try Sentence.read("{first} {second}", book, calendar, is_near_driver)
  (asking, value) = (courtesies.split(first), courtesies.split(second))
  if asking.end == asking.words.size and value.start == 0 { return whole }
  head = Said { ..asking, start: 0 }.trim(first)
  tail = Said { ..value, end: value.words.size }.trim(second)
  plain = try Sentence.read("{head.trim_end_chars(",")} {tail}", book, calendar, is_near_driver)
  if changes.date_in(plain.terms) != changes.date_in(whole.terms) { return whole }

  // The day in "thanks Sam speak tomorrow" went with the courtesy, but it's still a remark's.
  between = asking.words[asking.end..] + value.words[..value.start]
  has_day = List
    .filled_by(between.size, at => at)
    .any(at => dates.read_at(between, at, calendar) is not none)
  asides = if has_day { whole.terms.filter(is_aside) } else { [] }
  Sentence { ..plain, wording: whole.wording, terms: plain.terms + asides }
}

fn shared_dates(paragraph: [Sentence]) -> List<Term> {
  paragraph.filter(sentence => sentence.is_shared_date).flat_map(sentence => sentence.terms)
}

// For each sentence, whether it or the next has an end date. One that lends details counts as part
// of the request's own.
fn near_ends(text: [List<Sentence>]) -> List<Bool> {
  all = text.flat_map(paragraph => paragraph.map(each => (each.has_end, each.is_borrowed)))
  List.filled_by(all.size, at => {
    from = if all.get(at - 1) is some((_, true)) { at - 1 } else { at }
    next = if all.get(at + 1) is some((_, true)) { at + 2 } else { at + 1 }
    all[from..].first_items(next + 1 - from).any(((has_end, _)) => has_end)
  })
}

// The birth dates in other sentences before the first request, between each two, and after the
// last.
fn births_between(text: [List<Sentence>]) -> List<Set<Text>> {
  var gaps = List<Set<Text>>(), births = Set<Text>()
  for paragraph in text {
    for sentence in paragraph {
      if sentence.asks() {
        gaps.push(replace(edit births, Set()))
      } else if not sentence.is_borrowed {
        births.extend(traits.births_in(sentence.terms))
      }
    }
  }

  gaps + [births]
}

// A sentence that follows another, past any courtesies.
data Next { wording: Str, role: sequels.Role, paragraph: Int }

// For each sentence, the next one that's no request, courtesy, sign-off or signature.
fn next_of_each(text: [List<Sentence>]) -> List<Next?> {
  var found = List<Next?>(), next: Next? = none
  for index, paragraph in reverse text {
    for sentence in reverse paragraph {
      found.push(next)
      if sentence.asks() or sentence.role == :header {
        next = none
      } else if sentence.role == :sign_off {
        if next is some(below) and is_signature(below, index) { next = none }
      } else if sentence.role != :courtesy {
        next = Next { wording: sentence.wording, role: sentence.role, paragraph: index }
      }
    }
  }

  found.reversed()
}

// Whether what follows a sign-off goes with it, as it doesn't in "Thanks. He is Tom Roe."
fn is_signature(next: Next, paragraph: Int) -> Bool {
  next.role == :other and not (next.paragraph == paragraph and next.wording.ends_with("."))
}

// Makes one request of "We've bought a van, AB12 CDE. Please add it."
fn with_details_gathered(take paragraph: List<Sentence>) -> List<Sentence> {
  for at in 0..paragraph.size {
    if find_lender(paragraph, at) is some(lender) { lend(edit paragraph, lender, at, 0) }
    if find_introduction(paragraph, at) is some((lender, clause)) {
      lend(edit paragraph, lender, at, clause)
    }
  }

  paragraph
}

fn find_lender(paragraph: [Sentence], at: Int) -> Int? {
  [clause] = paragraph[at].clauses.asking else return none
  neighbors =
    [at + 1, at - 1].filter(other => paragraph.get(other) is some(next) and completes(next, clause))
  neighbors.first_where(other => paragraph[other].terms.any(is_identifier)) else neighbors.first()
}

// Finds the likes of "His name is Tom Roe" after a request, and the one clause that it can be for.
fn find_introduction(paragraph: [Sentence], at: Int) -> (Int, Int)? {
  request = paragraph[at]
  if not request.asks() or request.is_completed { return none }
  lender = at + 1 + try paragraph[at + 1..].find_where(each => not each.terms.is_empty())
  next = paragraph[lender]
  if next.role is not (:name | :value)
      or next.clauses != Clauses {}
      or not has_details(next.terms) {
    return none
  }

  asking = request.clauses.asking
  [clause] = List.filled_by(asking.size, index => index).filter(index => {
    sequels.is_open(asking[index], request.wording)
      and (vocabulary.sets_value(asking[index].action)
        or not asking[index].asked.any(changes.is_plate))
  }) else return none

  (lender, clause)
}

// Gives the lender's terms to this clause of the sentence at `at`.
fn lend(edit paragraph: List<Sentence>, lender: Int, at: Int, clause: Int) {
  is_of_other = (paragraph[at].object, paragraph[lender].object) is (:other, _) | (:unnamed, :other)
  lent =
    paragraph[lender].terms.map(term => if is_of_other { vehicles.as_detail(term) } else { term })
  edit borrower = paragraph[at].clauses.asking[clause]
  if lender < at { borrower.before = lent + borrower.before } else { borrower.asked += lent }
  paragraph[at].wording =
    "{paragraph[min(at, lender)].wording} {paragraph[max(at, lender)].wording}"
  lent_names = paragraph[lender].names.keys()
  paragraph[at].names.extend(lent_names)
  lent_words = copy paragraph[lender].doubtful_names
  paragraph[at].doubtful_names += lent_words
  if lender > at { paragraph[at].is_completed = true }
  paragraph[lender].is_borrowed = true
}

fn completes(neighbor: Sentence, clause: Clause) -> Bool {
  if neighbor.clauses != Clauses {} or neighbor.is_borrowed { return false }

  // "Good to talk."
  if terms.word_in(neighbor.terms, 0) == "good" and neighbor.terms.size <= 4 { return false }

  own = clause.before + clause.asked
  topics =
    own.filter_map(term => if term is :word(word) { vocabulary.topic_of(word) } else { none })
  if not has_details(own) {
    return neighbor.terms.any(is_identifier)
      or (not topics.is_empty() and has_details(neighbor.terms))
  }

  // "We've moved to 1 High St, LS1 4AB. Please change our postal address."
  has_value = neighbor.terms.any(term => is_identifier(term) and not changes.is_plate(term))
  if has_value and values.is_missing(clause) { return true }

  // "Please add the Transit. Its registration is AB12 CDE."
  not own.any(changes.is_plate)
    and neighbor.terms.any(changes.is_plate)
    and (topics == [:vehicle] or neighbor.terms.any(term => term is :word("reg" | "registration")))
}

// "Now" is only a day where its sentence or its list has another.
fn with_now_as_today(take paragraph: List<Sentence>, calendar: Calendar) -> List<Sentence> {
  if not paragraph.any(sentence => sentence.terms.has(:word("now"))) { return paragraph }
  list_has_day = paragraph.any(
    sentence => (sentence.is_item or sentence.is_shared_date) and changes.has_day(sentence.terms)
  )
  for edit sentence in paragraph {
    if changes.has_day(sentence.terms) or (sentence.is_item and list_has_day) {
      sentence.clauses.asking =
        sentence.clauses.asking.map(clause => days.with_now(clause, calendar.today))
    }
  }

  paragraph
}

// What the nearest text that says anything says. A policy is none if it isn't on the book.
type Context { policies: List<Policy?>, asked: Asked, starting: Asked }

fn Context.within(self, naming: [Term], dating: [Term]) -> Context {
  (policies, asked) = (policies_in(naming), changes.date_in(dating))
  starting = changes.starting_date(dating)

  // Two policies are enough to show that there's no single one.
  Context {
    policies: copy (if policies.is_empty() { @policies } else { policies }).first_items(2),
    asked: if asked == :not_given { @asked } else { asked },
    starting: if starting == :not_given { @starting } else { starting },
  }
}

// The date of a request that gives none itself. Only a starting word wins over a remark's date.
fn Context.date(self, has_aside: Bool) -> Asked {
  if not has_aside { @asked } else if @starting == :not_given { :unclear } else { @starting }
}

fn policies_in(text: [Term]) -> List<Policy?> {
  var named = Set<Policy?>()
  for term in text {
    if term is :policy(policy) { named.add(policy) }
    if term is :unknown_policy { named.add(none) }
  }

  named.keys()
}

// A clause is for every policy that it lists itself. Otherwise there has to be just one near it.
fn policies_of(clause: Clause, context: Context) -> List<Policy?> {
  all = clause.before + clause.asked
  named = policies_in(all)
  if named.is_empty() {
    is_clear = context.policies.size == 1 and not points_at_reference(all, clause.action)
    return if is_clear { context.policies } else { [none] }
  }

  is_doubtful = named.size > 1
    and (all.any(term => term is :word("not" | "instead" | "or" | "respectively"))
      or not lists.names_policies_together(clause))
  if is_doubtful { [none] } else { named }
}

// Whether a code stands where a policy's number would, as in "add the van to FLT-7788".
fn points_at_reference(text: [Term], action: Action) -> Bool {
  for at in 0..text.size {
    lead = text[..at].last_items(2).last_where(term => term is not :word("the" | "our"))
    is_placed = match lead {
      none => text[at..].first_items(3).has(:word(","))
      some(:word("on" | "under" | "for")) => true
      some(:word("to" | "onto")) => action == :add
      some(:word("from" | "off")) => action == :remove
      some(_) => false
    }

    if is_placed and terms.is_reference(text[at..]) { return true }
  }

  false
}

fn Findings.add_sentence(
  edit self,
  sentence: Sentence,
  context: Context,
  nearby: Traits,
  next: Next?,
  is_near_end: Bool,
) {
  has_aside = sentence.terms.any(is_aside)
  if sentence.clauses.asking.any(vehicles.only_names_kept) { @keep_off(sentence) }
  listed = sentence.clauses.asking
    .filter(clause => not vehicles.only_names_kept(clause))
    .map(clause => lists.split(clause, sentence.names))
  if listed.any(each => each.has_others) { @doubt(:unread, sentence) }
  asking = listed.flat_map(each => each.asking)
  own_dates = days.of(asking)
  for index, clause in asking {
    // A clause may have borrowed another sentence's terms.
    var shared_date =
      context.date(has_aside or clause.before.any(is_aside) or clause.asked.any(is_aside))

    // The end date may be the day that it's to come off cover.
    if shared_date == :not_given and clause.action == :remove and is_near_end {
      shared_date = :unclear
    }

    wanted = changes.read(clause)
    if wanted.is_empty() {
      if paperwork.is_all_of(clause) { @keep_off(sentence) } else { @doubt(:unread, sentence) }
      continue
    }

    var around = copy nearby, sequel: Sequel? = none
    if next is some(found) {
      if sequels.is_open(clause, sentence.wording) {
        sequel = Sequel.of(found.wording)
      } else if found.role == :name {
        // "Add Mr Roe" has a name, but may still be for another Roe.
        around.names += Sequel.of(found.wording).words
          .filter(word => not vocabulary.is_filler(word))
      }
    }

    given = traits.of(clause, around)
    for named in policies_of(clause, context) {
      policy = named else {
        @doubt(:no_single_policy, sentence)
        continue
      }

      for at, change in wanted {
        own_date = own_dates[index][at]
        asked = if own_date == :not_given { shared_date } else { own_date }
        @requests.push(Request {
          policy,
          change,
          asked,
          wording: sentence.wording,
          traits: given,
          sequel,
        })
      }
    }
  }
}

fn Findings.doubt(edit self, reason: Reason, sentence: Sentence) {
  @doubts.push(Doubt { reason, wording: sentence.wording })
}

fn Findings.keep_off(edit self, sentence: Sentence) {
  @doubt(:unread, sentence)
  @kept_off.push(Doubt { reason: :unread, wording: sentence.wording })
}

// Whether some of the sentence may matter to a policy, and is part of no request.
fn is_unread(sentence: Sentence, dates_taken: Set<Asked>, calendar: Calendar) -> Bool {
  if sentence.clauses.has_others { return true }
  if sentence.asks() or sentence.is_borrowed { return false }
  asked = changes.date_in(sentence.terms)
  is_taken = sentence.is_shared_date and dates_taken.has(asked)
  (asked != :not_given and asked != :on(calendar.today) and not is_taken)
    or sentence.terms.any(term => match term {
      :registration(_) | :word("£" | "$" | "€") => true
      :word(word) => vocabulary.hints_at_change(word)
      :name(name) => dates.is_weekday(name)  // It may be timing after all: "Monday Jo starts".
      else => is_aside(term)
    })
}

fn speaks_of_cover(sentence: Sentence) -> Bool {
  sentence.terms.any(term => term is :word(word) and vocabulary.speaks_of_cover(word))
}

// Whether the sentence is a request, or gives one its details or its date.
fn is_in_request(sentence: Sentence, dates_lent: Set<Asked>) -> Bool {
  asked = changes.date_in(sentence.terms)
  sentence.asks()
    or sentence.is_borrowed
    or (sentence.is_shared_date and asked != :not_given and dates_lent.has(asked))
}
