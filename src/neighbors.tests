// What a request takes from the sentences beside it.
import ./requests_helpers { all_of, expect_values_apart, found }

test "a request can be spread over sentences and lines" {
  body = each(
    "We've bought a van, AB12 CDE. Please add it from 1 March.",
    "Please add the Transit. Its registration is AB12 CDE. Cover should start on 1 March.",
    "Hi Sam,\nPlease add this vehicle:\n\nMake: Ford\nReg: AB12 CDE\nEffective date: 01/03/2027\nThanks\nAnn",
    "Please add AB12 CDE.\n\nFrom 1 March, please.",
    "Please make these changes on 1 March:\n- add AB12 CDE",
  )
  expect found(body) == ["MOT-1001 add vehicle: AB12CDE on 2027-03-01"]
  expect found("We have moved to 12 High St, LS1 4AB. Please update our address.")
    == ["MOT-1001 change address: 12 high street LS14AB"]
  expect found("Hi Sam,\nPlease add a driver. She is Jo Roe.")
    == ["MOT-1001 add driver: she jo roe"]
}

test "a request can be laid out as a form" {
  expect found("Policy: HOM-2002\nChange: add driver Jo Roe\nEffective: 1 March")
    == ["HOM-2002 add driver: jo roe on 2027-03-01"]
  expect found("Please change the address.\n\nNew address: 9 Elm Rd, YO1 7HH\nFrom: 1 March")
    == ["MOT-1001 change address: 9 elm road YO17HH on 2027-03-01"]
}

test "a neighboring sentence gives a value only to a request that has none" {
  expect found("Raise the foreign use. We need 60 days from 1 May.")
    == ["MOT-1001 raise: foreign use 60 days on 2027-05-01"]
  expect_values_apart("We're now at _. Change our postal address#.", all_of("LS1 4AB | YO1 7HH"))
  expect found("Raise the liability limit to £2m. It should be cheaper.")
    == ["MOT-1001 raise limit: liability 2000000"]
  expect found("Raise the liability limit. This should be effective from 1 May.")
    == ["MOT-1001 raise limit: liability on 2027-05-01"]
}

test "another sentence's date or vehicle isn't taken for the request's" {
  other = each(
    "I am away from 5 March.",
    "Please call me on Friday 5 March.",
    "AB12 CDE is in the garage.",
  )
  expect found("Add Jo. {other}") == ["MOT-1001 add: jo", "unread: {other}"]
  expect found("Add Jo and confirm by Friday") == ["MOT-1001 add: jo"]
}
