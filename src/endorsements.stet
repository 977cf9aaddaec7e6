// Groups the mentions of each request into one endorsement.
import time { Date }
import ./book { Policy }
import ./changes { Change }
import ./mail { Sent }
import ./requests { Request }

// A request, as it appears in the message with this number.
pub data Mention { number: Int, sent: Sent, request: Request, is_quoted: Bool }

// Mentions with the same key are of the same request.
pub data Key { policy: Policy, change: Change }

pub fn Mention.key(self) -> Key {
  claim result.policy == @request.policy and result.change == @request.change

  Key { policy: @request.policy, change: @request.change }
}

// Of two messages that were sent at the same moment, the first in the mailbox is the earlier.
pub fn Mention.is_before(self, other: Mention) -> Bool {
  claim if @sent.at != other.sent.at { result == (@sent.at < other.sent.at) }
  claim if @sent.at == other.sent.at { result == (@number < other.number) }

  (@sent.at, @number) < (other.sent.at, other.number)
}

pub data Endorsement { first: Mention, repeats: List<Mention> }

pub spec fn Endorsement.lists(self, number: Int) -> Bool {
  @first.number == number or any repeat in @repeats { repeat.number == number }
}

// The mentions in a sender's own words. In different zones, a later one may have an earlier date.
pub fn Endorsement.requests(self) -> List<Mention> {
  [@first] + @repeats.filter(repeat => not repeat.is_quoted)
}

// An entry's policy and change, as they're printed.
pub data Title { policy: Policy, change: Text }

pub fn Endorsement.title(self) -> Title {
  Title { policy: @first.request.policy, change: @first.request.change.label() }
}

// Returns none if the client asked for a date that couldn't be read.
pub fn Endorsement.effective_date(self) -> Date? {
  claim if @first.request.asked is :on(date) { result == date }
  claim if @first.request.asked is :not_given { result == @first.sent.date }
  claim (result is none) == (@first.request.asked is :unclear)

  match @first.request.asked {
    :on(date) => date
    :not_given => @first.sent.date
    :unclear => none
  }
}

pub proof fn repeats_never_move_the_date(endorsement: Endorsement, other_repeats: List<Mention>) {
  claim Endorsement { ..endorsement, repeats: other_repeats }.effective_date()
    == endorsement.effective_date()
}

// `strays` are quotes of a request that no earlier message made.
pub data Grouped { endorsements: Map<Key, Endorsement>, strays: List<Mention> }

// The mentions may come in any order, and each list keeps it.
pub fn group(mentions: [Mention]) -> Grouped {
  // Quoted text never creates an endorsement, and no request has two.
  claim every key, endorsement in result.endorsements {
    mentions.has(endorsement.first)
      and not endorsement.first.is_quoted
      and endorsement.first.key() == key
  }

  // Each request in a sender's own words has an endorsement, which begins with the earliest.
  claim every mention in mentions {
    mention.is_quoted
      or (result.endorsements.get(mention.key()) is some(endorsement)
        and not mention.is_before(endorsement.first))
  }

  // Its repeats are all the later mentions, and nothing else.
  claim every key, endorsement in result.endorsements {
    endorsement.repeats
      == mentions.filter(each => each.key() == key and endorsement.first.is_before(each))
  }

  // A quote that comes before any such request isn't lost.
  claim every mention in mentions {
    result.strays.has(mention)
      or (result.endorsements.get(mention.key()) is some(endorsement)
        and not mention.is_before(endorsement.first))
  }

  earliest = earliest_asking(mentions)
  var endorsements = Map<Key, Endorsement>()
  for key, first in earliest {
    invariant every done, endorsement in endorsements {
      earliest.get(done) == endorsement.first and endorsement.repeats == []
    }

    invariant every done, _ in earliest { _rest.has(done) or endorsements.has(done) }

    endorsements[key] = Endorsement { first, repeats: [] }
  }

  var strays = List<Mention>()
  for at, mention in mentions {
    invariant every key, _ in earliest { endorsements.has(key) }
    invariant every key, endorsement in endorsements { earliest.get(key) == endorsement.first }
    invariant every key, endorsement in endorsements {
      endorsement.repeats
        == mentions[..at].filter(each => each.key() == key and endorsement.first.is_before(each))
    }

    if edit endorsements.get(mention.key()) is some(endorsement)
        and not mention.is_before(endorsement.first) {
      if endorsement.first.is_before(mention) { endorsement.repeats.push(mention) }
    } else {
      strays.push(mention)
    }
  }

  Grouped { endorsements, strays }
}

fn earliest_asking(mentions: [Mention]) -> Map<Key, Mention> {
  claim every key, first in result {
    mentions.has(first) and not first.is_quoted and first.key() == key
  }

  claim every mention in mentions {
    mention.is_quoted or (result.get(mention.key()) is some(first) and not mention.is_before(first))
  }

  var earliest = Map<Key, Mention>()
  for mention in mentions {
    if mention.is_quoted { continue }
    key = mention.key()
    if earliest.get(key) is some(first) and not mention.is_before(first) { continue }
    earliest[key] = mention
  }

  earliest
}
