// Says what `--since` leaves out of the report. With no such date, nothing is old.
import time { Date }
import ./endorsements { Endorsement }
import ./mail { Sent }
import ./review { Flagged, Review }

pub fn is_old(sent: Sent?, since: Date?) -> Bool {
  sent is some(known) and since is some(first_day) and known.date < first_day
}

// One new resend or quote keeps the whole entry, since that may be the only place where it's
// listed. In different zones, even the first message may be newer than a repeat.
pub fn is_old_entry(endorsement: Endorsement, since: Date?) -> Bool {
  is_old(endorsement.first.sent, since)
    and endorsement.repeats.all(repeat => is_old(repeat.sent, since))
}

pub fn still_flagged(result: Review, since: Date?) -> List<Flagged> {
  result.flagged.filter(entry => not is_old(entry.heading.sent, since))
}
