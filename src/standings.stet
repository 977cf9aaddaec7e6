// Says what an entry's row in the register means for it.
import time { Date }
import ./checks { Check }
import ./endorsements { Endorsement }
import ./register { Decision, Row }

pub data Standing {
  effective: Date?,         // None if it's unclear.
  is_chaser: Bool = false,  // Even its first message is a resend, of one that's not in this mail.
  settled_by: Decision? = none,
  checks: List<Check> = [],  // Those that only the row can give.
}

pub fn of(endorsement: Endorsement, found: read Row?) -> Standing {
  from_mail = endorsement.effective_date()
  row = found else return Standing { effective: from_mail }
  requests = endorsement.requests()
  var standing = Standing { effective: row.effective }
  if requests.any(request => request.sent.date < row.first) {
    // The row was made from a repeat, and a repeat never decides the date.
    standing.effective = from_mail
    if row.effective != from_mail { standing.checks.push(:register_has(row.effective)) }
  } else if requests.all(request => request.sent.date > row.first) {
    standing.is_chaser = true
    standing.checks.push(:first_asked(row.first, row.request))
  }

  decision = row.decision else return standing
  uncovered = requests.filter(request => not (row.first <= request.sent.date <= row.last))
  if uncovered.is_empty() { standing.settled_by = decision }
  standing.checks += uncovered.map(request => Check.not_covered(request.number, decision))
  standing
}
