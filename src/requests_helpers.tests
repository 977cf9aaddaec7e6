// What the tests of reading requests share. Each text is read as if sent on Thursday 7 January
// 2027.
import time { Date }
import ./book { Book }
import ./changes { Change }
import ./dates { Asked, Calendar }
import ./requests { Findings, Request, Surroundings }
import ./drafts

pub fn findings_in(body: Str, subject: Str = "MOT-1001") -> Findings {
  book = Book.parse("MOT-1001\nHOM-2002")
  calendar = Calendar { today: Date { year: 2027, month: 1, day: 7 } }
  requests.read(body.lines(), book, calendar, Surroundings {
    subject: drafts.plain_terms(subject, book, calendar),
  })
}

// Returns a line for each request, and then one for each doubt.
pub fn found(body: Str, subject: Str = "MOT-1001") -> List<Text> {
  findings = findings_in(body, subject)
  findings.requests.map(request => {
    date = match request.asked {
      :on(date) => " on {date}"
      :unclear => " on ?"
      :not_given => ""
    }

    "{request.policy} {request.change.label()}{date}"
  }) + findings.doubts.map(doubt => "{doubt.reason.name}: {doubt.wording}")
}

pub fn labels_in(body: Str) -> List<Text> {
  findings_in(body).requests.map(request => request.change.label())
}

// The date of the one request in the body, which is "?" if it's unclear and "" if there's none.
pub fn date_asked(body: Str) -> Text {
  listed = found(body)
  expect listed.size == 1 and listed[0].starts_with("MOT-1001 add vehicle: AB12CDE")
  listed[0].cut_text(" on ").1 else ""
}

pub fn dates_asked(body: Str) -> List<Asked> {
  findings_in(body).requests.map(request => request.asked)
}

pub fn day_in_2027(month: Int, day: Int) -> Asked { :on(Date { year: 2027, month, day }) }

// Returns the phrases between the bars and line ends.
pub fn all_of(phrases: Str) -> List<Text> {
  phrases.replace("\n", " | ").split_text(" | ").map(phrase => "{phrase}")
}

pub fn one_of(phrases: Str) -> Text { each(all_of(phrases)) }

pub fn capitalized(text: Str) -> Text { text[..1].upper_ascii() + text[1..] }

// The polite body has to ask for just what the plain one does, and have as much to show.
pub fn expect_same(polite: Str, plain: Str) {
  (read, expected) = (findings_in(polite), findings_in(plain))
  expect not expected.requests.is_empty()
  expect (polite, read.requests.map(request => Request { ..request, wording: "" }))
    == (polite, expected.requests.map(request => Request { ..request, wording: "" }))
  expect (polite, read.doubts.size) == (polite, expected.doubts.size)
}

// The wording has _ for the value and # for the timing. Each value has to make a change of its own,
// which is the same whatever its timing, and the date has to come from that timing alone.
pub fn expect_values_apart(wording: Str, values: [Text]) {
  var seen = Set<Change>()
  for value in values {
    for (timing, asked) in [
      ("", Asked.not_given),
      (" from 1 February", day_in_2027(2, 1)),
      (" on 1 February", day_in_2027(2, 1)),
      (" with effect from tomorrow", day_in_2027(1, 8)),
      (" starting on Monday", day_in_2027(1, 11)),
      (" from 10 January to 24 January", day_in_2027(1, 10)),
      (" until 24 January", Asked.not_given),
      (" at renewal", Asked.unclear),
      (", effective two weeks from Monday", Asked.unclear),
    ] {
      body = wording.replace("_", value).replace("#", timing)
      listed = findings_in(body).requests
      expect (body, listed.map(request => request.asked)) == (body, [asked])
      expect (body, seen.has(listed[0].change)) == (body, timing != "")
      seen.add(listed[0].change)
    }
  }
}

pub const plain_requests = """
  please add Lee Wu as a driver on MOT-1001 | could you add Lee Wu from 1 February
  can Lee Wu be added as a driver | add An Nguyen | Sunday Okafor needs to be added as a driver
  Will Jones needs to be added as a driver | we need Minh Do removed | please add the Ford AB12 CDE
  we sold AB12 CDE, please remove it | please add AB12 CDE and XY34 ZZZ on 3 March
  can you raise the limit on MOT-1001 to 5m | Stock, please raise the sum insured to 50,000
  please change the address to 12 High Street, Leeds | please change the trading name to Acme Ltd
  please change the address to 9 Elm Rd, YO1 7HH | please change the name to Acme from 1 March
  please change the renewal date to 1 April | please raise the indemnity period to 24 months
  please change the excess to £250 from £500 | please add Lee Wu and remove Jo Roe
  Lee, please add him as a driver | re Lee Wu, please add him as a driver
  please add lee wu as a driver | please add a driver | please replace AB12 CDE with XY34 ZZZ
  """

pub const driver_requests = """
  Please add _ as a driver#. | Add driver _ to MOT-1001# | Could you remove _ as a named driver#?
  We need _ added as a driver# | _ needs to be added as a driver# | Change the driver to _#
  Please add Al Bolt and _ as drivers# | Replace the driver Al Bolt with _#
  Please add a driver#. Her name is _. | Please add a driver#: _ | Add our son (_) as a driver#
  Change the driver from _ to Al Bolt# | Please add _ as a driver on AB12 CDE#
  _ has joined us. Please add her as a driver#. | Please add _ to MOT-1001# | Add _#
  Hi Sam, please add driver _# | Hi Sam, _ needs to be added as a driver# | Add driver Mr _#
  Please add these drivers#: Al Bolt, _ | Please add a driver#. She is _.
  """
