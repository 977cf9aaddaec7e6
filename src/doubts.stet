// Chooses the sentences that a person has to read, once a text's requests are known.
import ./changes
import ./dates { Asked, Calendar }
import ./remarks { is_aside }
import ./sentences { Sentence }
import ./vocabulary

// A sentence that a person has to read.
pub data Doubt { reason: Reason, wording: Text }

pub type Reason =
  | unread
  | speaks_of_cover  // It has nothing but a word such as "driving" to show that it may ask.
  | no_single_policy

// A date that no request ended up with may be a correction, or may have been misread.
pub data UsedDates {
  taken: Set<Asked> = Set(),  // The date of each request.
  lent: Set<Asked> = Set(),   // Those of the requests whose own sentence has none.
}

// Takes in the dates of the requests that this sentence makes.
pub fn UsedDates.add(edit self, sentence: Sentence, asked: [Asked]) {
  @taken.extend(asked)
  if not changes.has_day(sentence.terms) { @lent.extend(asked) }
}

// Returns none if the sentence needn't be shown. Above a quoted request, it may be a withdrawal.
pub fn reason_to_show(
  sentence: Sentence,
  used: UsedDates,
  quotes_request: Bool,
  calendar: Calendar,
) -> Reason? {
  is_withdrawal = quotes_request and sentence.may_withdraw and not sentence.asks()
  if is_withdrawal or is_unread(sentence, used.taken, calendar) { return :unread }
  if speaks_of_cover(sentence) and not is_in_request(sentence, used.lent) {
    return :speaks_of_cover
  }

  none
}

// Whether some of the sentence may matter to a policy, and is part of no request.
fn is_unread(sentence: Sentence, dates_taken: Set<Asked>, calendar: Calendar) -> Bool {
  if sentence.clauses.has_others { return true }
  if sentence.asks() or sentence.is_borrowed { return false }
  asked = changes.date_in(sentence.terms)
  is_taken = sentence.is_shared_date and dates_taken.has(asked)
  (asked != :not_given and asked != :on(calendar.today) and not is_taken)
    or sentence.terms.any(term => match term {
      :registration(_) | :word("£" | "$" | "€") => true
      :word(word) => vocabulary.hints_at_change(word)
      :name(name) => dates.is_weekday(name)  // It may be timing after all: "Monday Jo starts".
      else => is_aside(term)
    })
}

fn speaks_of_cover(sentence: Sentence) -> Bool {
  sentence.terms.any(term => term is :word(word) and vocabulary.speaks_of_cover(word))
}

// Whether the sentence is a request, or gives one its details or its date.
fn is_in_request(sentence: Sentence, dates_lent: Set<Asked>) -> Bool {
  asked = changes.date_in(sentence.terms)
  sentence.asks()
    or sentence.is_borrowed
    or (sentence.is_shared_date and asked != :not_given and dates_lent.has(asked))
}
