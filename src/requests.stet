// Reads a text's requests. `neighbors` gives each the details that its sentence leaves out,
// `context` gives it a policy and a date, and `doubts` chooses the sentences to show.
import ./book { Book, Policy }
import ./changes { Change }
import ./clues { Clues }
import ./context { Context }
import ./dates { Asked, Calendar }
import ./days
import ./doubts { Doubt, Reason, UsedDates }
import ./lists
import ./neighbors { Nearby }
import ./paperwork
import ./paragraphs
import ./remarks { is_aside }
import ./sentences { Sentence }
import ./sequels
import ./terms { Term }
import ./vehicles

// `wording` is the sentence that asks.
pub data Request {
  policy: Policy,
  change: Change,
  asked: Asked,
  wording: Text,
  clues: Clues = Clues {},
}

pub data Findings {
  requests: List<Request> = [],
  doubts: List<Doubt> = [],
  kept_off: List<Doubt> = [],  // Those of the doubts that are requests that a rule keeps unlisted.
}

// What the rest of a message says, for a text that doesn't.
pub data Surroundings {
  subject: List<Term> = [],      // The subject's policies count as if the text named them.
  last_resort: List<Term> = [],  // These policies count if neither names any.
  asked: Asked = :not_given,
  quotes_request: Bool = false,  // The text may withdraw it.
}

pub fn read(lines: [Str], book: Book, calendar: Calendar, around: Surroundings) -> Findings {
  // The surroundings ask for nothing by themselves.
  claim if lines.all(line => line == "") { result.requests.is_empty() }

  text = paragraphs.split(lines)
    .map(pieces => context.with_now_as_today(neighbors.read(pieces, book, calendar), calendar))
  (whole, nearby) = (Context.of(text, around), neighbors.nearby(text))
  var findings = Findings {}, used = UsedDates {}, asking = 0
  for paragraph in text {
    shared = whole.in_paragraph(paragraph)
    for at, sentence in paragraph {
      if not sentence.asks() { continue }
      listed = findings.requests.size
      findings.add_requests(sentence, shared.in_sentence(paragraph, at), nearby[asking])
      used.add(sentence, findings.requests[listed..].map(request => request.asked))
      asking += 1
    }
  }

  for paragraph in text {
    for sentence in paragraph {
      if sentence.is_enquiry {
        findings.keep_off(sentence)
      } else if doubts.reason_to_show(sentence, used, around.quotes_request, calendar)
          is some(reason) {
        findings.doubt(reason, sentence)
      }
    }
  }

  findings
}

fn Findings.add_requests(edit self, sentence: Sentence, within: Context, nearby: Nearby) {
  has_aside = sentence.terms.any(is_aside)
  if sentence.clauses.asking.any(vehicles.only_names_kept) { @keep_off(sentence) }
  listed = sentence.clauses.asking
    .filter(clause => not vehicles.only_names_kept(clause))
    .map(clause => lists.split(clause, sentence.names))
  if listed.any(each => each.has_others) { @doubt(:unread, sentence) }
  asking = listed.flat_map(each => each.asking)
  own_dates = days.of(asking)
  for index, clause in asking {
    wanted = changes.read(clause)
    if wanted.is_empty() {
      if paperwork.is_all_of(clause) { @keep_off(sentence) } else { @doubt(:unread, sentence) }
      continue
    }

    clues = Clues.of(clause, sentence, nearby)
    shared_date = within.date_of(clause, has_aside, nearby.has_end)
    for named in within.policies_of(clause) {
      policy = named else {
        @doubt(:no_single_policy, sentence)
        continue
      }

      for at, change in wanted {
        own_date = own_dates[index][at]
        asked = if own_date == :not_given { shared_date } else { own_date }
        @requests.push(Request { policy, change, asked, wording: sentence.wording, clues })
      }
    }
  }
}

fn Findings.doubt(edit self, reason: Reason, sentence: Sentence) {
  @doubts.push(Doubt { reason, wording: sentence.wording })
}

fn Findings.keep_off(edit self, sentence: Sentence) {
  @doubt(:unread, sentence)
  @kept_off.push(Doubt { reason: :unread, wording: sentence.wording })
}
