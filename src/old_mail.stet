// Says what `--since` leaves out of the report. With no such date, nothing is old.
import time { Date }
import ./endorsements { Endorsement }
import ./mail { Sent }
import ./messages { Message }
import ./review { Flagged, Review }

pub fn is_old(sent: Sent?, since: Date?) -> Bool {
  claim if sent is none or since is none { not result }
  claim if sent is some(known) and since is some(first_day) { result != (known.date >= first_day) }

  sent is some(known) and since is some(first_day) and known.date < first_day
}

// One new resend or quote keeps the whole entry, since that may be the only place where it's
// listed. In different zones, even the first message may be newer than a repeat.
pub fn is_old_entry(endorsement: Endorsement, since: Date?) -> Bool {
  is_old(endorsement.first.sent, since)
    and endorsement.repeats.all(repeat => is_old(repeat.sent, since))
}

pub fn still_flagged(all: Review, since: Date?) -> List<Flagged> {
  claim every entry in result { not is_old(entry.heading.sent, since) }
  claim every entry in all.flagged { is_old(entry.heading.sent, since) or result.has(entry) }

  all.flagged.filter(entry => not is_old(entry.heading.sent, since))
}

// A message that isn't old is still flagged, or is listed with an entry that's printed.
pub proof fn no_new_message_is_dropped(mailbox: [Message], message: Message, since: Date?) {
  require messages.are_numbered(mailbox) and mailbox.has(message)
  require not is_old(message.heading.sent, since)

  claim any entry in still_flagged(review.of(mailbox), since) { entry.heading == message.heading }
    or any _, endorsement in review.of(mailbox).endorsements {
      endorsement.lists(message.heading.number) and not is_old_entry(endorsement, since)
    }
}

// An entry is printed only for the sake of a message that isn't old.
pub proof fn only_new_mail_keeps_an_entry(mailbox: [Message], since: Date?) {
  claim every _, endorsement in review.of(mailbox).endorsements {
    is_old_entry(endorsement, since) or any message in mailbox {
      endorsement.lists(message.heading.number) and not is_old(message.heading.sent, since)
    }
  }
}
