import time { Date }
import ./changes { Change }
import ./mail { Sent }

const add_jo = Request {
  policy: "MOT-1001",
  change: Change { action: :add, topics: [:driver], details: ["jo"] },
  asked: :not_given,
  wording: "Add Jo",
}

fn message(number: Int) -> Message {
  date = Date { year: 2027, month: 1, day: 7 }
  heading = Heading {
    number,
    sent: Sent { at: date.start_of_day(), date },
    sender: "",
    subject: "",
  }

  Message { heading, names_policy: true, is_damaged: false }
}

fn concerns(mailbox: [Message]) -> List<(Int, List<Concern>)> {
  of(mailbox).flagged.map(entry => (entry.heading.number, entry.concerns))
}

test "a request and its repeat need no look" {
  expect concerns([
    Message { ..message(1), own: [add_jo] },
    Message { ..message(2), quoted: [add_jo] },
  ]) == []
}

test "a message that's no plain request or repeat is flagged, with the reason" {
  undated = Heading { ..message(2).heading, sent: none }
  doubt = Doubt { reason: :unread, wording: "Cancel that" }
  expect concerns([
    Message { ..message(1), names_policy: false },
    Message { ..message(2), heading: undated },
    message(3),
    Message { ..message(4), quoted: [add_jo] },
    Message { ..message(5), own: [add_jo], is_damaged: true, doubts: [doubt] },
  ])
    == [
      (1, [:no_policy]),
      (2, [:no_date]),
      (3, [:no_request]),
      (4, [:only_quoted(add_jo)]),
      (5, [:damaged, :doubt(doubt)]),
    ]
}
