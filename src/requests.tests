import ./requests_helpers {
  all_of, capitalized, expect_values_apart, findings_in, found, labels_in, one_of,
}

test "a request is for the nearest policy" {
  expect found("Add Jo") == ["MOT-1001 add: jo"]
  expect found("Add Jo to HOM-2002") == ["HOM-2002 add: jo"]
  expect found("Add Jo\n\nIt's for HOM-2002", subject: "Driver") == ["HOM-2002 add: jo"]
  expect found("Policy HOM-2002:\n- add Jo\nPolicy MOT-1001:\n- add Al")
    == ["HOM-2002 add: jo", "MOT-1001 add: al"]
  expect found("Add Jo to HOM-2002 and add Al to MOT-1001")
    == ["HOM-2002 add: jo", "MOT-1001 add: al"]
  expect found("Add Jo to HOM-2002 and MOT-1001") == ["HOM-2002 add: jo", "MOT-1001 add: jo"]
}

test "a policy is never guessed" {
  expect found("HOM-2002 is fine.\n\nAdd Jo") == ["no_single_policy: Add Jo"]
  expect found("Add Jo", subject: "Driver") == ["no_single_policy: Add Jo"]
  sentence =
    each("Add Jo to MOT-1010", "Add Jo to policy 778899", "Add Jo to HOM-2002, not MOT-1001")
  expect found(sentence) == ["no_single_policy: {sentence}"]
}

test "a request can be spread over sentences and lines" {
  body = each(
    "We've bought a van, AB12 CDE. Please add it from 1 March.",
    "Please add the Transit. Its registration is AB12 CDE. Cover should start on 1 March.",
    "Hi Sam,\nPlease add this vehicle:\n\nMake: Ford\nReg: AB12 CDE\nEffective date: 01/03/2027\nThanks\nAnn",
    "Please add AB12 CDE.\n\nFrom 1 March, please.",
    "Please make these changes on 1 March:\n- add AB12 CDE",
  )
  expect found(body) == ["MOT-1001 add vehicle: AB12CDE on 2027-03-01"]
  expect found("We have moved to 12 High St, LS1 4AB. Please update our address.")
    == ["MOT-1001 change address: 12 high street LS14AB"]
  expect found("Hi Sam,\nPlease add a driver. She is Jo Roe.")
    == ["MOT-1001 add driver: she jo roe"]
}

test "each request gets the date that's nearest to it" {
  expect found("Add Jo. This starts 1 March. Add Al. This starts 5 March.")
    == ["MOT-1001 add: jo on 2027-03-01", "MOT-1001 add: al on 2027-03-05"]
  expect found("Add Jo. This starts 1 March.\n\nAdd Al.")
    == ["MOT-1001 add: jo on 2027-03-01", "MOT-1001 add: al"]
  expect found("Add Jo and remove Al from 1 March")
    == ["MOT-1001 add: jo on 2027-03-01", "MOT-1001 remove: al on 2027-03-01"]
}

test "another sentence's date or vehicle isn't taken for the request's" {
  other = each(
    "I am away from 5 March.",
    "Please call me on Friday 5 March.",
    "AB12 CDE is in the garage.",
  )
  expect found("Add Jo. {other}") == ["MOT-1001 add: jo", "unread: {other}"]
  expect found("Add Jo and confirm by Friday") == ["MOT-1001 add: jo"]
}

test "what may be a request, and can't be read, is shown" {
  sentence = each(
    "We have sold the van.",
    "Please cancel that.",
    "Please add it.",
    "Make this effective 5 March.",
    "The limit ought to be £5m.",
  )
  expect found(sentence) == ["unread: {sentence}"]
}

test "pleasantries and small print are passed over" {
  expect found("""
    Hi Sam, thanks for your help today. Any news?

    Ann Lee, 4 Lower Road, Leeds LS1 4AB, 0113 496 0000
    If you have received this email in error, please delete it.
    """)
    == []
}

test "a request can be laid out as a form" {
  expect found("Policy: HOM-2002\nChange: add driver Jo Roe\nEffective: 1 March")
    == ["HOM-2002 add driver: jo roe on 2027-03-01"]
  expect found("Please change the address.\n\nNew address: 9 Elm Rd, YO1 7HH\nFrom: 1 March")
    == ["MOT-1001 change address: 9 elm road YO17HH on 2027-03-01"]
}

test "a request that's only about paperwork is shown, and leaves the others as they are" {
  paperwork = one_of("""
    raise an invoice for the premium | raise a VAT invoice for the van AB12 CDE
    raise an invoice and send it to our new address | raise the invoice for MOT-1001
    add the premium to our direct debit | add the extra £120 to our monthly payments
    add it to the direct debit | remove XY34 ZZZ from the invoice | reduce our instalments
    change our bank details | change our standing order | amend the bill | add us to your safe list
    add our address to your contacts | remove me from your mailing list | change our email address
    update my phone number to 0113 496 0000 | add Jo Roe to your address book
    """)
  van = "MOT-1001 add vehicle: AB12CDE"
  expect found("Please {paperwork}.") == ["unread: Please {paperwork}."]
  expect found("Add AB12 CDE. Please {paperwork} tomorrow.")
    == [van, "unread: Please {paperwork} tomorrow."]
  expect found("Add AB12 CDE and {paperwork}.") == [van, "unread: Add AB12 CDE and {paperwork}."]
  expect found("Please {paperwork} today, and add AB12 CDE.")[0] == "{van} on ?"
}

test "a change to the policy is listed, whatever paperwork it mentions" {
  change = one_of("""
    add AB12 CDE | add Jo Roe | add Bill Banks | remove Jo Roe | add Lloyds Bank as an interested party
    add premium breakdown cover | raise the excess to £500 | change our address to 3 Bank St
    add Jo Roe to the list of drivers | change our email and address to 1 High St
    add the premium and AB12 CDE | add Jo Roe (email jo@x) as a driver
    """)
  mention = one_of("""
    please | and confirm the premium | and send an invoice | to save on the premium
    at the quoted premium | by direct debit | , invoice to follow | on MOT-1001 by direct debit
    """)
  before = each("", "The invoice is paid, so ")
  listed = found("{before}please {change} {mention}.")
  expect listed.size == 1 and listed[0].starts_with("MOT-1001 {change.cut(' ').0}")
}

test "a neighboring sentence gives a value only to a request that has none" {
  expect found("Raise the foreign use. We need 60 days from 1 May.")
    == ["MOT-1001 raise: foreign use 60 days on 2027-05-01"]
  expect_values_apart("We're now at _. Change our postal address#.", all_of("LS1 4AB | YO1 7HH"))
  expect found("Raise the liability limit to £2m. It should be cheaper.")
    == ["MOT-1001 raise limit: liability 2000000"]
  expect found("Raise the liability limit. This should be effective from 1 May.")
    == ["MOT-1001 raise limit: liability on 2027-05-01"]
}

const lone_requests = """
  add AB12 CDE | remove XY34 ZZZ | add Jo Roe | delete Al Bolt from MOT-1001 | raise the limit to £2m
  change our address to 1 High St | reduce the excess to 250 | replace LM56 NOP with RS78 TUV
  add AB12 CDE and LM56 NOP to MOT-1001 | change the address to 3 Elm Rd, Leeds
  """

test "two requests are read as each is alone, whatever comes between them" {
  (first, second) = (one_of(lone_requests), one_of(lone_requests))
  for gap in ["\n", " ", " - ", " / ", " plus ", " also ", ", ", " and "] {
    for please in ["", "please ", "could you "] {
      body = "Please {first}{gap}{please}{second}"
      expect (body, found(body)) == (body, found(first) + found(second))
    }
  }
}

test "a reference where the policy belongs is never passed over for a policy nearby" {
  reference =
    one_of("MOT-10011 | MOT-101 | MOT 10011 | FLT-77 | FLT/2027/88 | PL778899 | 12/AB/3456")
  wording = one_of("""
    Add AB12 CDE to _ | Remove Jo from _ on 1 March | Raise the limit on _ to £2m | _: add Jo
    For _, please change the address to 1 High St | We need Jo added under our _
    """)
  body = wording.replace("_", reference)
  expect found(body) == ["no_single_policy: {body}"]
}

test "a code that's part of a change isn't taken for its policy" {
  body = one_of("""
    Add the camera XR-500 | Change the serial number from SN-1234 to SN-5678 | Add Jo to Unit 12
    Add a tow bar to AB12 CDE | Change the address to 12b High St | Add tools cover up to 15000
    Add Jo to MOT-1001 for job J-4455 | Add Jo to the Ford 2019 | Add Jo on 1 March 2027
    Add Jo to the BMW320 | Add cover for GBP 50000 | Raise the limit on cash 10000
    """)
  expect findings_in(body).requests.map(request => request.policy) == ["MOT-1001"]
}

test "a request is listed, whatever words of small print come with it" {
  request = one_of("""
    add Jo Roe | remove Al Bolt | raise the limit to £2m | change our address to 1 High St
    correct the excess to 250 | remove the trailer
    """)
  words = one_of("""
    our post is being returned to sender | the quote we received has an error
    I'm the wrong addressee | Jo is the recipient | we can't unsubscribe
    """)
  body = each("{words}, so please {request}.", "Please {request}, as {words}.")
  expect findings_in(body).requests.size == 1
}

test "a footer is passed over, even if it asks for something" {
  footer = one_of("""
    If you are not the intended recipient, please remove it from your system and tell the sender
    If you received this in error, please delete all copies and notify us at the address below
    If received in error, please delete this email and call 0113 496 0000
    If you're not the addressee, please remove any copies | To unsubscribe, please change your settings
    If received in error, please remove it from all systems | If received in error, please delete
    Please add the sender to your safe list | Add us to your trusted senders
    Please remove the message if you are not its recipient | Please add ann@x to your safe senders
    """)
  expect found("Add Jo.\n\n{footer}.") == ["MOT-1001 add: jo"]
}

const enquiries = """
  How much would it cost to: | Can you give me a quote for the following? | Please do not:
  What would the premium be if we: | Please let me know the cost of these changes:
  Could you quote for these, please: | Please don't do any of the following.
  How much to change it as follows: | We no longer need you to:
  There's no need to: | How much would it cost to make these changes?
  """

// The _ is the heading, # and $ are the items.
const list_layouts = [
  "_\n- #\n- $",
  "_\n\n1. #\n2. $",
  "_\n* #.\n\n* $.",
  "_\n#\n$",
  "Hi Sam,\n_\n• #\n• $\nThanks",
]

test "a list under a question about cost or a refusal is shown whole, and a request beside it is listed" {
  heading = one_of(enquiries)
  items =
    each(("add AB12 CDE from 1 March", "remove Jo Roe"), ("Take Jo off", "Raise the limit to £2m"))
  for layout in list_layouts {
    list = layout.replace("_", heading).replace("#", items.0).replace("$", items.1)
    for (around, others) in [
      ("_", 0),
      ("_\n\nPlease add Lee Wu.", 1),
      ("_\nPlease add Lee Wu.", 1),
      ("_\ncan you add Lee Wu?", 1),
      ("_\nWe also need Lee Wu added.", 1),
      ("_\nPlease do this:\n- add Lee Wu", 1),
      ("Please add Lee Wu.\n_", 1),
      ("Please add Lee Wu\n\n_", 1),
    ] {
      body = around.replace("_", list.trim_suffix(if others == 1 { "\nThanks" } else { "" }))
      (listed, shown) = (found(body)[..others], found(body)[others..])
      expect (body, listed.all(line => line == "MOT-1001 add: lee wu"), shown.size)
        == (body, true, 1)
      expect (body, shown[0].contains("{heading} {items.0}; {items.1}")) == (body, true)
    }
  }
}

test "an enquiry's list is shown whole if it's wrapped, long, or on its heading's line" {
  (body, wording) = each(
    (
      "Can you give me a quote\nfor these?\n- add\nJo Roe\n- remove Al",
      "Can you give me a quote for these? add Jo Roe; remove Al",
    ),
    ("Please do not\n- add Jo", "Please do not add Jo"),
    ("How much to change these:\n- Please add Jo", "How much to change these: Please add Jo"),
    ("Please do not: add Jo, remove Al", "Please do not: add Jo, remove Al"),
    ("How much to:\n- add Jo. Please add Al too.", "How much to: add Jo. Please add Al too."),
    (
      "How much to:" + "\n- add Jo Roe".repeat(50) + "\n- remove Al",
      "How much to: " + "add Jo Roe; ".repeat(50) + "remove Al",
    ),
  )
  expect found(body) == ["unread: {wording}"]
  expect found("1. How much to:\n  - add Jo\n2. Remove Al")
    == ["MOT-1001 remove: al", "unread: How much to: add Jo"]
}

test "a list under an ordinary heading is listed, even if that speaks of a quote or says \"not\"" {
  heading = one_of("""
    Please do the following: | Can you make these changes? | Thanks for the quote, please:
    Please do the following and let me know the cost: | We accept your price for the following:
    Please don't forget to: | If the cost is under £50, please: | These have not been done yet:
    I don't need a quote, so please make these changes: | Quote 1234: | If not:
    How much would it cost? Anyway, please:
    """)
  expect labels_in("{heading}\n- add AB12 CDE\n- remove Jo")
    == ["add vehicle: AB12CDE", "remove: jo"]
  expect labels_in("Please add at the new price:\n- AB12 CDE").size == 1
  expect labels_in("- What's the cost?\n- Add AB12 CDE") == ["add vehicle: AB12CDE"]
}

test "a request to copy someone in is shown, and one that only mentions it is listed" {
  copied = one_of("in cc | in CC | to cc | on cc | to the cc list | in bcc | in copy")
  for layout in all_of("""
    Please add Jo _. | Could you add Jo Roe and Al _ on MOT-1001? | We need my wife added _
    Please add Jo _ about AB12 CDE | Please add Jo on MOT-1001 _
    """) {
    body = layout.replace("_", copied)
    expect found(body) == ["unread: {body}"]
  }

  expect found("Please remove Jo from cc.") == ["unread: Please remove Jo from cc."]
  for layout in all_of("""
    Add Jo to MOT-1001 and keep Al _ | Add Jo (_) as a driver | Add AB12 CDE, with Jo _
    Add our 125 cc bike
    """) {
    body = layout.replace("_", copied)
    expect (body, labels_in(body).size) == (body, 1)
  }
}

test "a remark on a change is shown, and leaves a request beside it as it is" {
  noun = one_of("change | increase | swap | change to the address | change on MOT-1001")
  remark = "{noun} {one_of("looks fine | seems right | is fine | was wrong | has gone through")}"
  for lead in ["", "Thanks Sam, ", "Great, "] {
    body = capitalized("{lead}{remark}.")
    expect found(body) == ["unread: {body}"]
  }

  expect labels_in("Please add AB12 CDE, {remark}.") == ["add vehicle: AB12CDE"]
}

test "a command is still one, whatever follows its object" {
  body = one_of("""
    Change the name to Good Looks | Change to 4 High St | Change to the address that is on file
    Please change to Good Looks Ltd | Increase to £2m if that is fine
    """)
  expect labels_in(body).size == 1
}
