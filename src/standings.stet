// Says what an entry's row in the register means for it.
import time { Date }
import ./checks { Check }
import ./endorsements { Endorsement, Mention }
import ./register { Decision, Row }

pub data Standing {
  effective: Date?,         // None if it's unclear.
  is_chaser: Bool = false,  // Even its first message is a resend, of one that's not in this mail.
  settled_by: Decision? = none,
  checks: List<Check> = [],  // Those that only the row can give.
}

pub fn of(endorsement: Endorsement, found: read Row?) -> Standing {
  // An entry is settled just when its row's decision covers each request in a sender's own words.
  claim result.settled_by
    == if found is some(row) and is_all_within(endorsement, row) { row.decision } else { none }

  // If it's decided and not settled, the handler is told of each message that's left.
  claim if found is some(row) and row.decision is some(decision) {
    every mention in own_mentions(endorsement) {
      row.first <= mention.sent.date <= row.last
        or result.checks.has(:not_covered(mention.number, decision))
    }
  }

  // The row gives the date, unless the mail has an earlier request.
  claim result.effective
    == if found is some(row) and starts_no_later(row, endorsement) {
      row.effective
    } else {
      endorsement.effective_date()
    }

  // A date that the handler corrected is never dropped in silence.
  claim if found is some(row) {
    result.effective == row.effective or result.checks.has(:register_has(row.effective))
  }

  from_mail = endorsement.effective_date()
  row = found else return Standing { effective: from_mail }
  requests = endorsement.requests()
  var standing = Standing { effective: row.effective }
  if requests.any(request => request.sent.date < row.first) {
    // The row was made from a repeat, and a repeat never decides the date.
    standing.effective = from_mail
    if row.effective != from_mail { standing.checks.push(:register_has(row.effective)) }
  } else if requests.all(request => request.sent.date > row.first) {
    standing.is_chaser = true
    standing.checks.push(:first_asked(row.first, row.request))
  }

  decision = row.decision else return standing
  uncovered = requests.filter(request => not (row.first <= request.sent.date <= row.last))
  if uncovered.is_empty() { standing.settled_by = decision }
  standing.checks += uncovered.map(request => Check.not_covered(request.number, decision))
  standing
}

spec fn own_mentions(endorsement: Endorsement) -> [Mention] {
  [endorsement.first] + endorsement.repeats.filter(repeat => not repeat.is_quoted)
}

spec fn is_all_within(endorsement: Endorsement, row: Row) -> Bool {
  row.first <= endorsement.first.sent.date <= row.last and every repeat in endorsement.repeats {
    repeat.is_quoted or row.first <= repeat.sent.date <= row.last
  }
}

spec fn starts_no_later(row: Row, endorsement: Endorsement) -> Bool {
  row.first <= endorsement.first.sent.date
    and every repeat in endorsement.repeats { repeat.is_quoted or row.first <= repeat.sent.date }
}
