import time { Date }

// Returns a line for each request, and then one for each doubt.
fn found(body: Str, subject: Str = "MOT-1001") -> List<Text> {
  book = Book.parse("MOT-1001\nHOM-2002")
  calendar = Calendar { today: Date { year: 2027, month: 1, day: 7 } }
  findings = read(body.lines(), book, calendar, Surroundings {
    subject: terms.read(subject, book, calendar),
  })

  findings.requests.map(request => {
    date = match request.asked {
      :on(date) => " on {date}"
      :unclear => " on ?"
      :not_given => ""
    }

    "{request.policy} {request.change.label()}{date}"
  }) + findings.doubts.map(doubt => "{doubt.reason.name}: {doubt.wording}")
}

test "a request is for the nearest policy" {
  expect found("Add Jo") == ["MOT-1001 add: jo"]
  expect found("Add Jo to HOM-2002") == ["HOM-2002 add: jo"]
  expect found("Add Jo\n\nIt's for HOM-2002", subject: "Driver") == ["HOM-2002 add: jo"]
  expect found("Policy HOM-2002:\n- add Jo\nPolicy MOT-1001:\n- add Al")
    == ["HOM-2002 add: jo", "MOT-1001 add: al"]
  expect found("Add Jo to HOM-2002 and add Al to MOT-1001")
    == ["HOM-2002 add: jo", "MOT-1001 add: al"]
  expect found("Add Jo to HOM-2002 and MOT-1001") == ["HOM-2002 add: jo", "MOT-1001 add: jo"]
}

test "a policy is never guessed" {
  expect found("HOM-2002 is fine.\n\nAdd Jo") == ["no_single_policy: Add Jo"]
  expect found("Add Jo", subject: "Driver") == ["no_single_policy: Add Jo"]
  sentence =
    each("Add Jo to MOT-1010", "Add Jo to policy 778899", "Add Jo to HOM-2002, not MOT-1001")
  expect found(sentence) == ["no_single_policy: {sentence}"]
}

test "a request can be spread over sentences and lines" {
  body = each(
    "We've bought a van, AB12 CDE. Please add it from 1 March.",
    "Please add the Transit. Its registration is AB12 CDE. Cover should start on 1 March.",
    "Hi Sam,\nPlease add this vehicle:\n\nMake: Ford\nReg: AB12 CDE\nEffective date: 01/03/2027\nThanks\nAnn",
    "Please add AB12 CDE.\n\nFrom 1 March, please.",
    "Please make these changes on 1 March:\n- add AB12 CDE",
  )
  expect found(body) == ["MOT-1001 add vehicle: AB12CDE on 2027-03-01"]
  expect found("We have moved to 12 High St, LS1 4AB. Please update our address.")
    == ["MOT-1001 change address: 12 high street LS14AB"]
  expect found("Hi Sam,\nPlease add a driver. She is Jo Roe.")
    == ["MOT-1001 add driver: she jo roe"]
}

test "each request gets the date that's nearest to it" {
  expect found("Add Jo. This starts 1 March. Add Al. This starts 5 March.")
    == ["MOT-1001 add: jo on 2027-03-01", "MOT-1001 add: al on 2027-03-05"]
  expect found("Add Jo. This starts 1 March.\n\nAdd Al.")
    == ["MOT-1001 add: jo on 2027-03-01", "MOT-1001 add: al"]
  expect found("Add Jo and remove Al from 1 March")
    == ["MOT-1001 add: jo on 2027-03-01", "MOT-1001 remove: al on 2027-03-01"]
}

test "another sentence's date or vehicle isn't taken for the request's" {
  other = each(
    "I am away from 5 March.",
    "Please call me on Friday 5 March.",
    "AB12 CDE is in the garage.",
  )
  expect found("Add Jo. {other}") == ["MOT-1001 add: jo", "unread: {other}"]
  expect found("Add Jo and confirm by Friday") == ["MOT-1001 add: jo"]
}

test "what may be a request, and can't be read, is shown" {
  sentence = each(
    "We have sold the van.",
    "Please cancel that.",
    "Please add it.",
    "Make this effective 5 March.",
    "The limit ought to be £5m.",
  )
  expect found(sentence) == ["unread: {sentence}"]
}

test "pleasantries and small print are passed over" {
  expect found("""
    Hi Sam, thanks for your help today. Any news?

    Ann Lee, 4 Lower Road, Leeds LS1 4AB, 0113 496 0000
    If you have received this email in error, please delete it.
    """)
    == []
}

test "a request can be laid out as a form" {
  expect found("Policy: HOM-2002\nChange: add driver Jo Roe\nEffective: 1 March")
    == ["HOM-2002 add driver: jo roe on 2027-03-01"]
  expect found("Please change the address.\n\nNew address: 9 Elm Rd, YO1 7HH\nFrom: 1 March")
    == ["MOT-1001 change address: 9 elm road YO17HH on 2027-03-01"]
}
