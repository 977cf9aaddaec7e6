// What's said in or near a request that's no part of its change, since a repeat may leave it out,
// but that can show that two requests for the same change may be different after all.
import ./clauses { Clause }
import ./neighbors { Nearby }
import ./sentences { Sentence }
import ./sequels { Sequel }
import ./traits { Traits }

pub data Clues {
  traits: Traits = Traits {},
  sequel: Sequel? = none,  // The next sentence, if the request leaves open who or what it's for.
}

// The next sentence gives one clue at most. It's a sequel if the clause is open. Otherwise only a
// name in it counts, and that's a trait, since a resend of "Add Mr Roe" may leave out "His name is
// Tom Roe".
pub fn Clues.of(clause: Clause, sentence: Sentence, nearby: Nearby) -> Clues {
  var sequel: Sequel? = none, full_name = List<Text>()
  if nearby.next is some(next) {
    if sequels.is_open(clause, sentence.wording) {
      sequel = Sequel.of(next.wording)
    } else if next.role == :name {
      full_name = sequels.name_in(next.wording)
    }
  }

  Clues { traits: traits.of(clause, nearby.births, sentence.doubtful_names + full_name), sequel }
}
