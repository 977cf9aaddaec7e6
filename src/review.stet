// Accounts for every message: it's behind an endorsement, or it's flagged for the handler, or both.
import ./endorsements { Endorsement, Key, Mention }
import ./mail { Heading }
import ./messages { Message }
import ./requests { Doubt, Request }

pub type Concern = no_policy | no_date | damaged | no_request | only_quoted(Request) | doubt(Doubt)

pub data Flagged { heading: Heading, concerns: List<Concern> }

pub data Review { endorsements: Map<Key, Endorsement>, flagged: List<Flagged> }

pub fn of(mailbox: [Message]) -> Review {
  // A message that names no policy on the book is reported.
  claim every message in mailbox {
    message.names_policy or any entry in result.flagged {
      entry.heading == message.heading and entry.concerns.has(:no_policy)
    }
  }

  // So is one that can be part of no endorsement, because it has no request or no date.
  claim every message in mailbox {
    has_dated_request(message) or any entry in result.flagged { entry.heading == message.heading }
  }

  // Every endorsement was asked for in a sender's own words.
  claim every _, endorsement in result.endorsements { is_own(endorsement.first, mailbox) }

  // Everything that a dated message asks for in its own words has an endorsement.
  claim every message in mailbox {
    every request in message.own {
      message.heading.sent is none
        or result.endorsements.has(Key { policy: request.policy, change: request.change })
    }
  }

  grouped = endorsements.group(mentions_in(mailbox))
  strays = grouped.strays.group_by(stray => stray.number)
  shown = Set.of(mailbox.flat_map(message => message.doubts))
  var flagged = List<Flagged>()
  for message in mailbox {
    concerns = concerns_of(message, strays.get(message.heading.number) else [], shown)
    if not concerns.is_empty() { flagged.push(Flagged { heading: message.heading, concerns }) }
  }

  Review { endorsements: grouped.endorsements, flagged }
}

spec fn has_dated_request(message: Message) -> Bool {
  message.heading.sent is not none and message.own.size + message.quoted.size > 0
}

spec fn is_own(mention: Mention, mailbox: [Message]) -> Bool {
  any message in mailbox {
    message.heading.number == mention.number
      and message.heading.sent == mention.sent
      and message.own.has(mention.request)
  }
}

fn mentions_in(mailbox: [Message]) -> List<Mention> {
  claim every mention in result { mention.is_quoted or is_own(mention, mailbox) }
  claim every message in mailbox {
    every request in message.own {
      if message.heading.sent is some(sent) {
        result.has(Mention { number: message.heading.number, sent, request, is_quoted: false })
      }
    }
  }

  mailbox.flat_map(mentions_of)
}

fn mentions_of(message: Message) -> List<Mention> {
  sent = message.heading.sent else return []
  number = message.heading.number
  message.own.map(request => Mention { number, sent, request, is_quoted: false })
    + message.quoted.map(request => Mention { number, sent, request, is_quoted: true })
}

// `shown` has the doubts of every message, so paperwork isn't shown again each time it's quoted.
fn concerns_of(message: Message, strays: [Mention], shown: Set<Doubt>) -> List<Concern> {
  claim message.names_policy or result.has(:no_policy)
  claim has_dated_request(message) or result.size > 0

  var concerns = List<Concern>()
  if not message.names_policy { concerns.push(:no_policy) }
  if message.heading.sent is none { concerns.push(:no_date) }
  if message.is_damaged { concerns.push(:damaged) }
  concerns += strays.map(stray => Concern.only_quoted(stray.request))
  concerns += message.doubts.map(doubt => Concern.doubt(doubt))
  concerns += message.quoted_paperwork
    .filter(doubt => not shown.has(doubt))
    .map(doubt => Concern.doubt(doubt))
  if concerns.is_empty() and message.own.is_empty() and message.quoted.is_empty() {
    concerns.push(:no_request)
  }

  concerns
}
