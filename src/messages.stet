// Reads what one message asks for in its sender's own words, and what it only quotes.
import ./book { Book, Policy }
import ./changes { Change }
import ./clauses
import ./dates { Asked, Calendar }
import ./doubts { Doubt }
import ./drafts
import ./lookalikes { Kind }
import ./mail { Heading, Mail }
import ./quotes
import ./requests { Findings, Request, Surroundings }
import ./sentences
import ./sequels
import ./terms { Term }
import ./vocabulary
import ./words

// No two of a message's requests, whether its own or quoted, are for the same change to one policy.
pub data Message {
  heading: Heading,
  names_policy: Bool,  // Anywhere in its subject or text, even in a quote.
  is_damaged: Bool,
  is_unmarked_forward: Bool = false,  // So its own requests may be someone else's.
  own: List<Request> = [],
  quoted: List<Request> = [],
  doubts: List<Doubt> = [],
  quoted_kept_off: List<Doubt> = [],
  quoted_lookalikes: List<Request> = [],  // Each has another's change, and its own clues.
}

// Each message's number is its place in the mailbox, from 1, so no two can be mixed up.
pub spec fn are_numbered(mailbox: [Message]) -> Bool {
  every at, message in mailbox { message.heading.number == at + 1 }
}

pub fn read(source: Mail, book: Book, is_month_first: Bool) -> Message {
  spec sorted = quotes.split(quotes.lines_of(source.text))
  spec quote = quoted_lines_of(sorted, source.attached)
  claim result.heading == source.heading and result.is_damaged == source.is_damaged

  // The sender's own requests are those that are read from their own lines and subject.
  claim if source.heading.sent is some(sent) {
    reader = Reader.new(source, book, Calendar { today: sent.date, is_month_first })
    quoted = reader.quoted(quote, named_by_sender(sorted, source, book))
    own = reader.own(
      sorted.above_marker(),
      is_subject_own(source, quote),
      named_in(quote, book),
      quotes_request: not quoted.requests.is_empty(),
    )
    has_own(result, own) and has_quoted(result, quoted)
  } else {
    result.own.is_empty() and result.quoted.is_empty()
  }

  // A bare reply or forward asks for nothing, whatever it quotes or has attached.
  claim if source.is_reply and quotes.is_all_quoted(quotes.lines_of(source.text)) {
    result.own.is_empty()
  }

  // A forward in which nothing was found to be forwarded is marked, if it asks for something.
  claim result.is_unmarked_forward
    == (mail.is_forward_subject(source.heading.subject)
      and not result.own.is_empty()
      and not sorted.has_quote_or_marker()
      and source.attached == "")

  claim has_each_once(result)
  claim result.names_policy
    == (named_in(quote, book).size + named_by_sender(sorted, source, book).size > 0)
  claim if result.names_policy {
    book.has_number_in(words.split(source.heading.subject))
      or book.has_number_in(words.split(as_text(sorted.own)))
      or book.has_number_in(words.split(as_text(quote)))
  }

  body = quotes.split(quotes.lines_of(source.text))
  quoted_lines = quoted_lines_of(body, source.attached)
  named_in_quotes = named_in(quoted_lines, book)
  named_outside = named_by_sender(body, source, book)
  var message = Message {
    heading: source.heading,
    names_policy: not named_in_quotes.is_empty() or not named_outside.is_empty(),
    is_damaged: source.is_damaged,
  }

  // With no date, there's no telling which message is the earliest, or what "tomorrow" means.
  sent = source.heading.sent else return message
  reader = Reader.new(source, book, Calendar { today: sent.date, is_month_first })
  quoted_found = reader.quoted(quoted_lines, named_outside)
  own_found = reader.own(
    body.above_marker(),
    is_subject_own(source, quoted_lines),
    named_in_quotes,
    quotes_request: not quoted_found.requests.is_empty(),
  )
  prove if source.is_reply and quotes.is_all_quoted(quotes.lines_of(source.text)) {
    own_found.requests.is_empty()
  } by {
    quotes.reads_nothing_of_a_bare_quote(quotes.lines_of(source.text))
  }

  message.add(own_found, quoted_found)
  prove if own_found.requests.is_empty() { message.own.is_empty() } by {
    if message.own.first() is some(request) { prove own_found.requests.has(request) }
  }

  message.add_lookalikes(own_found, quoted_found)
  message.is_unmarked_forward = mail.is_forward_subject(source.heading.subject)
    and not message.own.is_empty()
    and not body.has_quote_or_marker()
    and source.attached.is_empty()
  if not source.is_reply and asks_for_more(reader.subject_terms, message.own + message.quoted) {
    message.doubts.push_unique(Doubt { reason: :unread, wording: source.heading.subject })
  }

  message
}

fn quoted_lines_of(body: quotes.Body, attached: Str) -> List<Str> {
  quotes.unquote(body.quoted + attached.lines())
}

fn named_in(lines: [Str], book: Book) -> List<Policy> {
  claim if not result.is_empty() { book.has_number_in(words.split(as_text(lines))) }

  book.named_in(as_text(lines))
}

fn as_text(lines: [Str]) -> Text { lines.join("\n") }

fn named_by_sender(body: quotes.Body, source: Mail, book: Book) -> List<Policy> {
  claim if not result.is_empty() {
    book.has_number_in(words.split(as_text(body.own)))
      or book.has_number_in(words.split(source.heading.subject))
  }

  named_in(body.own, book) + book.named_in(source.heading.subject)
}

// A reply's or a forward's subject was written by someone before.
fn is_subject_own(source: Mail, quoted_lines: [Str]) -> Bool {
  claim if source.is_reply { not result }

  not source.is_reply and quoted_lines.all(line => line.is_blank())
}

// Whether the subject has a request that's no mere title for one of these.
fn asks_for_more(subject: [Term], listed: [Request]) -> Bool {
  clauses.split(subject).asking
    .flat_map(changes.read)
    .any(change => not is_only_a_summary(change, listed))
}

// A title often has the client's name too, as "Amend policy - Acme" and "Add van for Acme" do.
fn is_only_a_summary(change: Change, listed: [Request]) -> Bool {
  alike = listed.filter(request => {
    action = request.change.action
    action == change.action
      or (vocabulary.sets_value(action) and vocabulary.sets_value(change.action))
  })

  said = alike.flat_map(request => request.change.details + sentences.words_of(request.wording))
  unsaid = change.details.filter(detail => detail != "urgent" and not said.has(detail))
  is_general = (change.action == :change and change.topics.is_empty())
    or (change.topics == [:vehicle] and alike.any(request => request.change.topics == [:vehicle]))
  unsaid.is_empty() or (is_general and not unsaid.any(detail => words.has_digit(detail)))
}

// What both a message's own lines and its quoted ones are read by. It has none of either.
data Reader { book: read Book, calendar: Calendar, subject: Str, subject_terms: List<Term> }

fn Reader.new(source: Mail, book: Book, calendar: Calendar) -> Reader {
  subject = source.heading.subject[..]
  subject_terms = drafts.subject_terms(subject, book, calendar)
  Reader { book, calendar, subject, subject_terms }
}

// A quote may say which policy the sender means, and that there's a request to withdraw. That's all
// that it's allowed to say.
fn Reader.own(
  self,
  lines: [Str],
  is_subject_own: Bool,
  named_in_quotes: [Policy],
  quotes_request: Bool,
) -> Findings {
  claim if not is_subject_own and lines.all(line => line == "") { result.requests.is_empty() }

  around = Surroundings {
    subject: @subject_terms,
    last_resort: named_in_quotes.map(policy => :policy(policy)),
    // A subject's other dates are as likely to be when it was written.
    asked: if is_subject_own { changes.starting_date(@subject_terms) } else { :not_given },
    quotes_request,
  }

  own = requests.read(lines, @book, @calendar, around)
  if is_subject_own and own.requests.is_empty() {
    with_subject = requests.read([@subject] + [""] + lines, @book, @calendar, around)
    if is_complete(with_subject) { return with_subject }
  }

  own
}

fn Reader.quoted(self, lines: [Str], named_outside: [Policy]) -> Findings {
  around = Surroundings {
    subject: @subject_terms,
    last_resort: named_outside.map(policy => :policy(policy)),
  }

  requests.read(lines, @book, @calendar, around)
}

// A subject is often just a title, so it only counts as a request if it leaves nothing open.
fn is_complete(findings: Findings) -> Bool {
  not findings.requests.is_empty()
    and findings.doubts.all(doubt => doubt.reason == :speaks_of_cover)
    and findings.requests.all(request => not request.change.details.is_empty())
}

fn Message.add(edit self, own: Findings, quoted: Findings) {
  proved require @own.is_empty() and @quoted.is_empty()
  claim @heading == old @heading and @names_policy == old @names_policy
  claim @is_damaged == old @is_damaged
  claim has_own(self, own)
  claim has_quoted(self, quoted)

  // Only a request that's like a quoted one can be shown in place of being listed.
  claim every request in own.requests {
    asks_for(@own, request)
      or (is_vague(request) and any full in quoted.requests {
        full.policy == request.policy and full.change.action == request.change.action
      })
  }

  claim has_each_once(self)

  var doubts = Set.of(own.doubts), taken = Map<(Policy, Change), Asked>()
  quoted_changes = Set.of(quoted.requests.map(request => (request.policy, request.change)))
  quoted_words = quoted.requests.map(request => sentences.words_of(request.wording))
  for at, request in own.requests {
    invariant every kept in @own { own.requests.has(kept) }
    invariant every kept in @own { taken.get((kept.policy, kept.change)) == kept.asked }
    invariant every key, asked in taken {
      any kept in @own { (kept.policy, kept.change) == key and kept.asked == asked }
    }

    invariant are_distinct(@own)
    invariant every doubt in own.doubts { doubts.has(doubt) }
    invariant every done in own.requests[..at] {
      taken.get((done.policy, done.change)) == done.asked
        or doubts.has(Doubt { reason: :unread, wording: done.wording })
    }

    invariant every done in own.requests[..at] {
      taken.has((done.policy, done.change))
        or (is_vague(done) and any full in quoted.requests {
          full.policy == done.policy and full.change.action == done.change.action
        })
    }

    key = (request.policy, request.change)
    if taken.get(key) is some(asked) {
      if asked != request.asked {
        doubts.add(Doubt { reason: :unread, wording: request.wording })
      }
    } else if not quoted_changes.has(key)
        and points_at_quote(request, quoted.requests, quoted_words) {
      doubts.add(Doubt { reason: :unread, wording: request.wording })
    } else {
      taken[key] = request.asked
      @own.push(request)
    }
  }

  for at, request in quoted.requests {
    invariant every kept in @quoted { quoted.requests.has(kept) }
    invariant every kept in @own { taken.has((kept.policy, kept.change)) }
    invariant every kept in @quoted { taken.has((kept.policy, kept.change)) }
    invariant every key, _ in taken {
      any kept in @own { (kept.policy, kept.change) == key }
        or any kept in @quoted { (kept.policy, kept.change) == key }
    }

    invariant are_distinct(@quoted)
    invariant every kept in @quoted { not asks_for(@own, kept) }
    invariant every done in quoted.requests[..at] { taken.has((done.policy, done.change)) }

    key = (request.policy, request.change)
    if taken.has(key) { continue }
    taken[key] = request.asked
    @quoted.push(request)
  }

  // The rest of a quote's doubts belong to the message that it came from.
  doubts.extend(quoted.doubts.filter(doubt => doubt.reason == :no_single_policy))
  @doubts = doubts.keys()
  @quoted_kept_off = Set.of(quoted.kept_off).keys()
}

fn Message.add_lookalikes(edit self, own: Findings, quoted: Findings) {
  claim identical(self, Message {
    ..old self,
    doubts: @doubts,
    quoted_lookalikes: @quoted_lookalikes,
  })

  claim every doubt in old @doubts { @doubts.has(doubt) }

  shown = Kind.all.flat_map(kind => {
    lookalikes.in_message(own.requests, @own, kind, is_quoted: false).map(each => Doubt {
      reason: :unread,
      wording: if kind.other_sentence(each) is some(next) {
        "{each.wording} {next}"
      } else {
        each.wording
      },
    })
  })

  @doubts = Set.of(@doubts + shown).keys()
  kept = @own + @quoted
  @quoted_lookalikes = Set.of(
    Kind.all.flat_map(kind => lookalikes.in_message(quoted.requests, kept, kind, is_quoted: true))
  ).keys()
}

// The message has these findings as its sender's own, and no other requests. Each request is there
// with its date, or else its sentence is shown.
spec fn has_own(message: Message, found: Findings) -> Bool {
  every request in message.own { found.requests.has(request) }
    and every doubt in found.doubts { message.doubts.has(doubt) }
    and every request in found.requests {
      any kept in message.own { is_same(kept, request) and kept.asked == request.asked }
        or message.doubts.has(Doubt { reason: :unread, wording: request.wording })
    }
}

// The message quotes these requests, apart from those that it makes itself, and no others.
spec fn has_quoted(message: Message, found: Findings) -> Bool {
  every request in message.quoted { found.requests.has(request) }
    and every request in found.requests {
      asks_for(message.own, request) or asks_for(message.quoted, request)
    }
}

spec fn has_each_once(message: Message) -> Bool {
  are_distinct(message.own)
    and are_distinct(message.quoted)
    and every request in message.quoted { not asks_for(message.own, request) }
}

spec fn is_same(a: Request, b: Request) -> Bool { a.policy == b.policy and a.change == b.change }

spec fn asks_for(listed: [Request], request: Request) -> Bool {
  any each in listed { is_same(each, request) }
}

spec fn are_distinct(listed: [Request]) -> Bool {
  every at, request in listed {
    every before in 0..at { not is_same(listed[before], request) }
  }
}

// It gives no registration, amount or other number.
spec fn is_vague(request: Request) -> Bool {
  every detail in request.change.details {
    every byte in detail.bytes { byte is not '0'..='9' }
  }
}

// "Could you add the Transit?" above a quote of the full request is a reminder, and no new request.
fn points_at_quote(request: Request, quoted: [Request], quoted_words: [List<Text>]) -> Bool {
  claim if result {
    is_vague(request) and any full in quoted {
      full.policy == request.policy and full.change.action == request.change.action
    }
  }

  change = request.change
  if change.details.any(detail => words.has_digit(detail)) { return false }
  said = sentences.words_of(request.wording)
  is_new_value = vocabulary.sets_value(change.action) and said.has("to") and not said.has("from")
  for at, full in quoted {
    if full.policy != request.policy { continue }
    asking = if is_new_value { without_old_value(quoted_words[at]) } else { quoted_words[at] }
    if is_outline(change, full.change, asking) { return true }
  }

  false
}

// "To Elm House" is no reminder of "from Elm House to Oak House".
fn without_old_value(said: [Text]) -> List<Text> {
  var kept = List<Text>(), is_old = false
  for word in said {
    if word is "from" | "to" { is_old = word == "from" }
    if not is_old { kept.push(word) }
  }

  kept
}

// Whether the change says nothing that the full one doesn't, in the words that ask for it.
fn is_outline(change: Change, full: Change, said: [Text]) -> Bool {
  claim if result { full.action == change.action }

  if full.action != change.action or not change.topics.all(topic => full.topics.has(topic)) {
    return false
  }

  // The quote's "an additional driver" doesn't name An.
  if change.details.any(detail => vocabulary.is_filler(detail) and not full.details.has(detail))
      and change.topics.has(:driver) {
    return false
  }

  if not vocabulary.sets_value(change.action) {
    return change.details.all(detail => said.has(detail))
  }

  // "From Roe to Lee" isn't "from Lee to Roe", and "to a van" isn't "to a car".
  var rest = said
  for detail in change.details { rest = rest[(rest.find(detail) else return false) + 1..] }
  full.units.is_empty() or change.units.all(unit => full.units.has(unit))
}
