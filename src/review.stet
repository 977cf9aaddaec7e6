// Accounts for every message: it's behind an endorsement, or it's flagged for the handler, or both.
import ./changes
import ./clues { Clues }
import ./doubts { Doubt }
import ./endorsements { Endorsement, Key, Mention }
import ./lookalikes { Identity }
import ./mail { Heading }
import ./messages { Message }
import ./requests { Request }
import ./sequels

pub type Concern =
  | no_policy
  | no_date
  | damaged
  | unmarked_forward
  | no_request
  | only_quoted(Request)
  | doubt(Doubt)

pub data Flagged { heading: Heading, concerns: List<Concern> }

pub data Review { endorsements: Map<Key, Endorsement>, flagged: List<Flagged> }

// The endorsements by policy, and then by their earliest message.
pub fn Review.listed(self) -> List<Endorsement> {
  @endorsements.values()
    .sorted_by(each => (each.first.request.policy[..], each.first.sent.at, each.first.number))
}

pub fn of(mailbox: [Message]) -> Review {
  // A message that names no policy on the book is reported.
  claim every message in mailbox {
    message.names_policy or any entry in result.flagged {
      entry.heading == message.heading and entry.concerns.has(:no_policy)
    }
  }

  // So is one that can be part of no endorsement, because it has no request or no date.
  claim every message in mailbox {
    has_dated_request(message) or any entry in result.flagged { entry.heading == message.heading }
  }

  // Every endorsement was asked for in a sender's own words.
  claim every key, endorsement in result.endorsements {
    is_own(endorsement.first, mailbox) and endorsement.first.key() == key
  }

  // Everything that a dated message asks for in its own words has an endorsement, which begins
  // with that message or an earlier one. If it's an earlier one, this is listed as a repeat.
  claim every message in mailbox {
    every request in message.own {
      if message.heading.sent is some(sent) {
        is_listed(
          Mention { number: message.heading.number, sent, request, is_quoted: false },
          result.endorsements,
        )
      }
    }
  }

  // So is a quote of an earlier request. Any other quoted request is reported.
  claim every message in mailbox {
    every request in message.quoted {
      if message.heading.sent is some(sent) {
        is_listed(
          Mention { number: message.heading.number, sent, request, is_quoted: true },
          result.endorsements,
        ) or is_shown(:only_quoted(request), message, result.flagged)
      }
    }
  }

  // Nothing else is listed as a repeat.
  claim every key, endorsement in result.endorsements {
    every repeat in endorsement.repeats {
      is_in(repeat, mailbox) and repeat.key() == key and endorsement.first.is_before(repeat)
    }
  }

  // Each sentence that a person has to read is shown, and so are damage and an unmarked forward.
  claim every message in mailbox {
    every doubt in message.doubts { is_shown(:doubt(doubt), message, result.flagged) }
  }

  claim every message in mailbox {
    if message.is_damaged { is_shown(:damaged, message, result.flagged) }
  }

  claim every message in mailbox {
    if message.is_unmarked_forward { is_shown(:unmarked_forward, message, result.flagged) }
  }

  // No message is dropped.
  claim every message in mailbox {
    any entry in result.flagged { entry.heading == message.heading }
      or any _, endorsement in result.endorsements { endorsement.lists(message.heading.number) }
  } by {
    if message.heading.sent is some(sent) {
      number = message.heading.number
      if message.own.first() is some(request) {
        prove is_listed(Mention { number, sent, request, is_quoted: false }, result.endorsements)
      } else if message.quoted.first() is some(request) {
        prove is_listed(Mention { number, sent, request, is_quoted: true }, result.endorsements)
          or is_shown(:only_quoted(request), message, result.flagged)
      }
    }
  }

  grouped = endorsements.group(mentions_in(mailbox))
  flagged = flag(mailbox, grouped.strays)
  Review { endorsements: grouped.endorsements, flagged }
}

fn flag(mailbox: [Message], strays: [Mention]) -> List<Flagged> {
  claim every message in mailbox {
    (message.names_policy or is_shown(:no_policy, message, result))
      and (not message.is_damaged or is_shown(:damaged, message, result))
      and (not message.is_unmarked_forward or is_shown(:unmarked_forward, message, result))
      and (has_dated_request(message) or any entry in result { entry.heading == message.heading })
  }

  claim every message in mailbox {
    every doubt in message.doubts { is_shown(:doubt(doubt), message, result) }
  }

  claim every message in mailbox {
    every stray in strays {
      stray.number != message.heading.number
        or is_shown(:only_quoted(stray.request), message, result)
    }
  }

  strays_in = strays.group_by(stray => stray.number)
  shown = Set.of(mailbox.flat_map(message => message.doubts))
  made = Set.of(
    mailbox.flat_map(
      message => message.own.filter(each => each.clues != Clues {}).map(each => Identity.of(each))
    )
  )

  var flagged = List<Flagged>()
  for message in mailbox {
    concerns = concerns_of(message, strays_in.get(message.heading.number) else [], shown, made)
    if not concerns.is_empty() { flagged.push(Flagged { heading: message.heading, concerns }) }
  }

  flagged
}

spec fn has_dated_request(message: Message) -> Bool {
  message.heading.sent is not none and message.own.size + message.quoted.size > 0
}

spec fn is_own(mention: Mention, mailbox: [Message]) -> Bool {
  any message in mailbox {
    message.heading.number == mention.number
      and message.heading.sent == mention.sent
      and message.own.has(mention.request)
  }
}

spec fn is_in(mention: Mention, mailbox: [Message]) -> Bool {
  any message in mailbox {
    message.heading.number == mention.number
      and message.heading.sent == mention.sent
      and (if mention.is_quoted { message.quoted } else { message.own }).has(mention.request)
  }
}

// The mention is of its endorsement's first message, or else is among its repeats.
spec fn is_listed(mention: Mention, listed: Map<Key, Endorsement>) -> Bool {
  listed.get(mention.key()) is some(endorsement)
    and ((endorsement.first.number == mention.number
        and endorsement.first.sent.at == mention.sent.at)
      or (endorsement.first.is_before(mention) and endorsement.repeats.has(mention)))
}

spec fn is_shown(concern: Concern, message: Message, flagged: [Flagged]) -> Bool {
  any entry in flagged {
    entry.heading == message.heading and entry.concerns.has(concern)
  }
}

fn mentions_in(mailbox: [Message]) -> List<Mention> {
  claim every mention in result { is_in(mention, mailbox) }
  claim every message in mailbox {
    every request in message.own {
      if message.heading.sent is some(sent) {
        result.has(Mention { number: message.heading.number, sent, request, is_quoted: false })
      }
    }
  }

  claim every message in mailbox {
    every request in message.quoted {
      if message.heading.sent is some(sent) {
        result.has(Mention { number: message.heading.number, sent, request, is_quoted: true })
      }
    }
  }

  mailbox.flat_map(mentions_of)
}

fn mentions_of(message: Message) -> List<Mention> {
  sent = message.heading.sent else return []
  number = message.heading.number
  message.own.map(request => Mention { number, sent, request, is_quoted: false })
    + message.quoted.map(request => Mention { number, sent, request, is_quoted: true })
}

// `shown` has the doubts of every message, so what's kept off the list isn't shown again each time
// it's quoted. `made` does the same for lookalikes.
fn concerns_of(
  message: Message,
  strays: [Mention],
  shown: Set<Doubt>,
  made: Set<Identity>,
) -> List<Concern> {
  claim message.names_policy or result.has(:no_policy)
  claim has_dated_request(message) or result.size > 0
  claim if message.is_damaged { result.has(:damaged) }
  claim if message.is_unmarked_forward { result.has(:unmarked_forward) }
  claim every stray in strays { result.has(:only_quoted(stray.request)) }
  claim every doubt in message.doubts { result.has(:doubt(doubt)) }

  var concerns = List<Concern>()
  if not message.names_policy { concerns.push(:no_policy) }
  if message.heading.sent is none { concerns.push(:no_date) }
  if message.is_damaged { concerns.push(:damaged) }
  if message.is_unmarked_forward { concerns.push(:unmarked_forward) }
  concerns += strays.map(stray => Concern.only_quoted(stray.request))
  concerns += message.quoted_lookalikes
    .filter(request => not made.has(Identity.of(request)))
    .map(request => Concern.only_quoted(request))
  concerns += message.doubts.map(doubt => Concern.doubt(doubt))
  concerns += message.quoted_kept_off
    .filter(doubt => not shown.has(doubt))
    .map(doubt => Concern.doubt(doubt))
  if concerns.is_empty() and message.own.is_empty() and message.quoted.is_empty() {
    concerns.push(:no_request)
  }

  concerns
}
