// Points out where a listed endorsement may not be the whole story.
import time { Date }
import ./book { Policy }
import ./endorsements { Endorsement, Mention }
import ./lookalikes { Kind }
import ./register { Decision }
import ./requests { Request }
import ./sequels
import ./standings { Standing }
import ./vocabulary { Topic }

// Each `number` is a message's.
pub type Check =
  | no_details                              // So different requests may have been grouped.
  | other_date(number: Int, date: Date?)    // A repeat asks for it, and it's none if it's unclear.
  | asked_again(number: Int, after: Int)    // A repeat follows a change that may have undone it.
  | may_differ(number: Int, wording: Text)  // A repeat has another clue.
  | flagged(number: Int)
  | register_has(date: Date?)  // The mail has an earlier request than the row, with another date.
  | first_asked(date: Date, wording: Text)  // The row has an earlier request than the mail.
  | not_covered(number: Int, decision: Decision)

// Returns the checks for each endorsement. They have to be in the order that they were first asked
// for, and each has its standing at the same position.
pub fn of(listed: [Endorsement], standings: [Standing], flagged: Set<Int>) -> List<List<Check>> {
  require standings.size == listed.size
  claim result.size == listed.size
  claim every at, endorsement in listed { shows_differences(result[at], endorsement) }
  claim every at, standing in standings { shows_all(result[at], standing) }

  var checks = List<List<Check>>(), next_for = Map<Target, Mention>()
  for at, endorsement in reverse listed {
    invariant checks.size == listed.size - at
    invariant every done, each in checks { shows_differences(each, listed[listed.size - 1 - done]) }
    invariant every done, each in checks { shows_all(each, standings[listed.size - 1 - done]) }

    target = target_of(endorsement.first)
    checks.push(checks_for(endorsement, standings[at], next_for.get(target), flagged))
    next_for[target] = endorsement.first
  }

  checks.reversed()
}

spec fn shows_all(checks: [Check], standing: Standing) -> Bool {
  every check in standing.checks { checks.has(check) }
}

// A resend that differs from any earlier mention is pointed out, with its sentence.
spec fn shows_differences(checks: [Check], endorsement: Endorsement) -> Bool {
  every repeat in endorsement.repeats { shows_difference(checks, repeat, endorsement) }
}

spec fn shows_difference(checks: [Check], repeat: Mention, endorsement: Endorsement) -> Bool {
  every other in [endorsement.first] + endorsement.repeats {
    if not repeat.is_quoted
        and other.is_before(repeat)
        and repeat.request.clues.traits.differs(other.request.clues.traits) {
      checks.has(:may_differ(repeat.number, repeat.request.wording))
    }
  }
}

// One change can undo another with the same target: removing a van undoes adding that van, and any
// new address undoes the last.
data Target { policy: Policy, topics: List<Topic>, details: List<Text> }

fn target_of(mention: Mention) -> Target {
  change = mention.request.change
  details = if change.action is :add | :remove { change.details } else { [] }
  Target { policy: mention.request.policy, topics: change.topics, details }
}

// "Raise it to 36 from 1 March" doesn't undo "raise it to 24 from 1 February", but follows on.
fn is_later_step(other: Request, request: Request) -> Bool {
  other.change.action == request.change.action
    and (request.asked, other.asked) is (:on(date), :on(later))
    and date < later
}

fn checks_for(
  endorsement: Endorsement,
  standing: Standing,
  next: read Mention?,
  flagged: Set<Int>,
) -> List<Check> {
  claim shows_differences(result, endorsement)
  claim shows_all(result, standing)

  first = endorsement.first
  var checks = List<Check>()
  if first.request.change.details.is_empty() { checks.push(:no_details) }
  if flagged.has(first.number) { checks.push(:flagged(first.number)) }
  if standing.is_chaser and other_date(first, standing.effective) is some(check) {
    checks.push(check)
  }

  differing = Kind.all.map(kind => (kind, lookalikes.in_entry(endorsement, kind)))
  for at, repeat in endorsement.repeats {
    invariant every done in endorsement.repeats[..at] {
      shows_difference(checks, done, endorsement)
    }

    if flagged.has(repeat.number) { checks.push(:flagged(repeat.number)) }
    for (kind, numbers) in differing {
      if not numbers.has(repeat.number) { continue }
      wording = kind.other_sentence(repeat.request) else repeat.request.wording
      checks.push(:may_differ(repeat.number, wording))
    }

    if repeat.is_quoted { continue }

    if other_date(repeat, standing.effective) is some(check) { checks.push(check) }
    if next is some(other)
        and first.is_before(other)
        and other.is_before(repeat)
        and not is_later_step(other.request, repeat.request) {
      checks.push(:asked_again(repeat.number, other.number))
    }
  }

  checks + standing.checks
}

fn other_date(resend: Mention, effective: Date?) -> Check? {
  match resend.request.asked {
    :on(date) if date != effective => :other_date(resend.number, date)
    :unclear => :other_date(resend.number, none)
    :on(_) | :not_given => none
  }
}
