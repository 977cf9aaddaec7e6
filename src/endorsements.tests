import ./dates { Asked }

fn march(day: Int) -> Date { Date.of(2027, 3, day) else panic("March has that day") }

// A request to add Jo, in a message that was sent on this day of March.
fn mention(number: Int, day: Int, asked: Asked = :not_given, is_quoted: Bool = false) -> Mention {
  change = Change { action: :add, topics: [:driver], details: ["jo"] }
  request = Request { policy: "MOT-1001", change, asked, wording: "Add Jo" }
  Mention {
    number,
    sent: Sent { at: march(day).start_of_day(), date: march(day) },
    request,
    is_quoted,
  }
}

fn only_endorsement(mentions: [Mention]) -> Endorsement {
  [endorsement] = group(mentions).endorsements.values() else panic("there should be just one")
  endorsement
}

test "an empty mailbox has no endorsements" { expect group([]).endorsements.is_empty() }

test "the earliest message comes first, wherever it is in the mailbox" {
  endorsement = only_endorsement([mention(1, 9), mention(2, 4), mention(3, 6, is_quoted: true)])
  expect endorsement.first.number == 2
  expect endorsement.repeats.map(repeat => repeat.number) == [1, 3]
  expect endorsement.effective_date() == march(4)
}

test "a tie goes to the first in the mailbox" {
  expect only_endorsement([mention(2, 4), mention(1, 4)])
    == Endorsement { first: mention(1, 4), repeats: [mention(2, 4)] }
}

test "a repeat's date never counts" {
  repeat = mention(2, 6, each(Asked.not_given, :unclear, :on(march(20))))
  expect only_endorsement([mention(1, 4, :on(march(15))), repeat]).effective_date() == march(15)
  expect only_endorsement([mention(1, 4), repeat]).effective_date() == march(4)
  expect only_endorsement([mention(1, 4, :unclear), repeat]).effective_date() is none
}

test "a quote with no request before it is a stray" {
  quote = mention(1, 4, is_quoted: true)
  expect group([quote]) == Grouped { endorsements: Map(), strays: [quote] }
  expect group([quote, mention(2, 6)]).strays == [quote]
  expect only_endorsement([quote, mention(2, 6)])
    == Endorsement { first: mention(2, 6), repeats: [] }
}

test "the same change to another policy is another endorsement" {
  other = mention(2, 6)
  moved = Mention { ..other, request: Request { ..other.request, policy: "MOT-1002" } }
  expect group([mention(1, 4), moved]).endorsements.size == 2
}
