// Reads what one message asks for in its sender's own words, and what it only quotes.
import ./book { Book, Policy }
import ./changes { Change }
import ./dates { Asked, Calendar }
import ./mail { Heading, Mail }
import ./quotes
import ./requests { Doubt, Findings, Request, Surroundings }
import ./values
import ./vocabulary
import ./words

// No two of a message's requests, whether its own or quoted, are for the same change to one policy.
pub data Message {
  heading: Heading,
  names_policy: Bool,  // Anywhere in its subject or text, even in a quote.
  is_damaged: Bool,
  own: List<Request> = [],
  quoted: List<Request> = [],
  doubts: List<Doubt> = [],
  quoted_paperwork: List<Doubt> = [],
}

pub fn read(source: Mail, book: Book, is_month_first: Bool) -> Message {
  claim result.heading == source.heading

  body = quotes.split(quotes.lines_of(source.text))
  own_lines = body.above_marker()
  quoted_lines = quotes.unquote(body.quoted + source.attached.lines())
  subject = source.heading.subject
  named_in_quotes = book.named_in(quoted_lines.join("\n"))
  named_outside = book.named_in(body.own.join("\n")) + book.named_in(subject)
  var message = Message {
    heading: source.heading,
    names_policy: not named_in_quotes.is_empty() or not named_outside.is_empty(),
    is_damaged: source.is_damaged,
  }

  // With no date, there's no telling which message is the earliest, or what "tomorrow" means.
  sent = source.heading.sent else return message
  calendar = Calendar { today: sent.date, is_month_first }
  subject_terms = values.place(words.split(subject), book, calendar).terms
  is_subject_own = not source.is_reply and quoted_lines.all(line => line.is_blank())

  // A quote may say which policy the sender means, and that's all that it's allowed to say.
  around = Surroundings {
    subject: subject_terms,
    last_resort: named_in_quotes.map(policy => :policy(policy)),
    // A subject's other dates are as likely to be when it was written.
    asked: if is_subject_own { changes.starting_date(subject_terms) } else { :not_given },
  }

  var own = requests.read(own_lines, book, calendar, around)
  if is_subject_own and own.requests.is_empty() {
    with_subject = requests.read([subject[..]] + [""] + own_lines, book, calendar, around)
    if is_complete(with_subject) { own = with_subject }
  }

  around_quote = Surroundings {
    subject: subject_terms,
    last_resort: named_outside.map(policy => :policy(policy)),
  }

  message.add(own, requests.read(quoted_lines, book, calendar, around_quote))
  message
}

// A subject is often just a title, so it only counts as a request if it leaves nothing open.
fn is_complete(findings: Findings) -> Bool {
  findings.doubts.is_empty()
    and findings.requests.all(request => not request.change.details.is_empty())
}

fn Message.add(edit self, own: Findings, quoted: Findings) {
  proved require @own.is_empty() and @quoted.is_empty()
  claim @heading == old @heading and @names_policy == old @names_policy
  claim @is_damaged == old @is_damaged
  claim has_own(self, own)
  claim has_quoted(self, quoted)

  // Only a request that's like a quoted one can be shown in place of being listed.
  claim every request in own.requests {
    asks_for(@own, request)
      or (is_vague(request) and any full in quoted.requests {
        full.policy == request.policy and full.change.action == request.change.action
      })
  }

  claim has_each_once(self)

  var doubts = Set.of(own.doubts), taken = Map<(Policy, Change), Asked>()
  quoted_changes = Set.of(quoted.requests.map(request => (request.policy, request.change)))
  quoted_words = quoted.requests.map(request => words.split(request.wording))
  for at, request in own.requests {
    invariant every kept in @own { own.requests.has(kept) }
    invariant every kept in @own { taken.get((kept.policy, kept.change)) == kept.asked }
    invariant every key, asked in taken {
      any kept in @own { (kept.policy, kept.change) == key and kept.asked == asked }
    }

    invariant are_distinct(@own)
    invariant every doubt in own.doubts { doubts.has(doubt) }
    invariant every done in own.requests[..at] {
      taken.get((done.policy, done.change)) == done.asked
        or doubts.has(Doubt { reason: :unread, wording: done.wording })
    }

    invariant every done in own.requests[..at] {
      taken.has((done.policy, done.change))
        or (is_vague(done) and any full in quoted.requests {
          full.policy == done.policy and full.change.action == done.change.action
        })
    }

    key = (request.policy, request.change)
    if taken.get(key) is some(asked) {
      if asked != request.asked {
        doubts.add(Doubt { reason: :unread, wording: request.wording })
      }
    } else if not quoted_changes.has(key)
        and points_at_quote(request, quoted.requests, quoted_words) {
      doubts.add(Doubt { reason: :unread, wording: request.wording })
    } else {
      taken[key] = request.asked
      @own.push(request)
    }
  }

  for at, request in quoted.requests {
    invariant every kept in @quoted { quoted.requests.has(kept) }
    invariant every kept in @own { taken.has((kept.policy, kept.change)) }
    invariant every kept in @quoted { taken.has((kept.policy, kept.change)) }
    invariant every key, _ in taken {
      any kept in @own { (kept.policy, kept.change) == key }
        or any kept in @quoted { (kept.policy, kept.change) == key }
    }

    invariant are_distinct(@quoted)
    invariant every kept in @quoted { not asks_for(@own, kept) }
    invariant every done in quoted.requests[..at] { taken.has((done.policy, done.change)) }

    key = (request.policy, request.change)
    if taken.has(key) { continue }
    taken[key] = request.asked
    @quoted.push(request)
  }

  // The rest of a quote's doubts belong to the message that it came from.
  doubts.extend(quoted.doubts.filter(doubt => doubt.reason == :no_single_policy))
  @doubts = doubts.keys()
  @quoted_paperwork = Set.of(quoted.paperwork).keys()
}

// The message has these findings as its sender's own, and no other requests. Each request is there
// with its date, or else its sentence is shown.
spec fn has_own(message: Message, found: Findings) -> Bool {
  every request in message.own { found.requests.has(request) }
    and every doubt in found.doubts { message.doubts.has(doubt) }
    and every request in found.requests {
      any kept in message.own { is_same(kept, request) and kept.asked == request.asked }
        or message.doubts.has(Doubt { reason: :unread, wording: request.wording })
    }
}

// The message quotes these requests, apart from those that it makes itself, and no others.
spec fn has_quoted(message: Message, found: Findings) -> Bool {
  every request in message.quoted { found.requests.has(request) }
    and every request in found.requests {
      asks_for(message.own, request) or asks_for(message.quoted, request)
    }
}

spec fn has_each_once(message: Message) -> Bool {
  are_distinct(message.own)
    and are_distinct(message.quoted)
    and every request in message.quoted { not asks_for(message.own, request) }
}

spec fn is_same(a: Request, b: Request) -> Bool { a.policy == b.policy and a.change == b.change }

spec fn asks_for(listed: [Request], request: Request) -> Bool {
  any each in listed { is_same(each, request) }
}

spec fn are_distinct(listed: [Request]) -> Bool {
  every at, request in listed {
    every before in 0..at { not is_same(listed[before], request) }
  }
}

// It gives no registration, amount or other number.
spec fn is_vague(request: Request) -> Bool {
  every detail in request.change.details {
    every byte in detail.bytes { byte is not '0'..='9' }
  }
}

// "Could you add the Transit?" above a quote of the full request is a reminder, and no new request.
fn points_at_quote(request: Request, quoted: [Request], quoted_words: [List<Text>]) -> Bool {
  claim if result {
    is_vague(request) and any full in quoted {
      full.policy == request.policy and full.change.action == request.change.action
    }
  }

  change = request.change
  if change.details.any(detail => words.has_digit(detail)) { return false }
  for at, full in quoted {
    if full.policy == request.policy and is_outline(change, full.change, quoted_words[at]) {
      return true
    }
  }

  false
}

// Whether the change says nothing that the full one doesn't, in the words that ask for it.
fn is_outline(change: Change, full: Change, said: [Text]) -> Bool {
  claim if result { full.action == change.action }

  if full.action != change.action or not change.topics.all(topic => full.topics.has(topic)) {
    return false
  }

  if not vocabulary.sets_value(change.action) {
    return change.details.all(detail => said.has(detail))
  }

  // "From Roe to Lee" isn't "from Lee to Roe", and "to a van" isn't "to a car".
  var rest = said
  for detail in change.details { rest = rest[(rest.find(detail) else return false) + 1..] }
  full.units.is_empty() or change.units.all(unit => full.units.has(unit))
}
