import ./requests_helpers {
  all_of, capitalized, expect_values_apart, findings_in, found, labels_in, one_of,
}

test "a request is for the nearest policy" {
  expect found("Add Jo") == ["MOT-1001 add: jo"]
  expect found("Add Jo to HOM-2002") == ["HOM-2002 add: jo"]
  expect found("Add Jo\n\nIt's for HOM-2002", subject: "Driver") == ["HOM-2002 add: jo"]
  expect found("Policy HOM-2002:\n- add Jo\nPolicy MOT-1001:\n- add Al")
    == ["HOM-2002 add: jo", "MOT-1001 add: al"]
  expect found("Add Jo to HOM-2002 and add Al to MOT-1001")
    == ["HOM-2002 add: jo", "MOT-1001 add: al"]
  expect found("Add Jo to HOM-2002 and MOT-1001") == ["HOM-2002 add: jo", "MOT-1001 add: jo"]
}

test "a policy is never guessed" {
  expect found("HOM-2002 is fine.\n\nAdd Jo") == ["no_single_policy: Add Jo"]
  expect found("Add Jo", subject: "Driver") == ["no_single_policy: Add Jo"]
  sentence =
    each("Add Jo to MOT-1010", "Add Jo to policy 778899", "Add Jo to HOM-2002, not MOT-1001")
  expect found(sentence) == ["no_single_policy: {sentence}"]
}

test "a request can be spread over sentences and lines" {
  body = each(
    "We've bought a van, AB12 CDE. Please add it from 1 March.",
    "Please add the Transit. Its registration is AB12 CDE. Cover should start on 1 March.",
    "Hi Sam,\nPlease add this vehicle:\n\nMake: Ford\nReg: AB12 CDE\nEffective date: 01/03/2027\nThanks\nAnn",
    "Please add AB12 CDE.\n\nFrom 1 March, please.",
    "Please make these changes on 1 March:\n- add AB12 CDE",
  )
  expect found(body) == ["MOT-1001 add vehicle: AB12CDE on 2027-03-01"]
  expect found("We have moved to 12 High St, LS1 4AB. Please update our address.")
    == ["MOT-1001 change address: 12 high street LS14AB"]
  expect found("Hi Sam,\nPlease add a driver. She is Jo Roe.")
    == ["MOT-1001 add driver: she jo roe"]
}

test "each request gets the date that's nearest to it" {
  expect found("Add Jo. This starts 1 March. Add Al. This starts 5 March.")
    == ["MOT-1001 add: jo on 2027-03-01", "MOT-1001 add: al on 2027-03-05"]
  expect found("Add Jo. This starts 1 March.\n\nAdd Al.")
    == ["MOT-1001 add: jo on 2027-03-01", "MOT-1001 add: al"]
  expect found("Add Jo and remove Al from 1 March")
    == ["MOT-1001 add: jo on 2027-03-01", "MOT-1001 remove: al on 2027-03-01"]
}

test "another sentence's date or vehicle isn't taken for the request's" {
  other = each(
    "I am away from 5 March.",
    "Please call me on Friday 5 March.",
    "AB12 CDE is in the garage.",
  )
  expect found("Add Jo. {other}") == ["MOT-1001 add: jo", "unread: {other}"]
  expect found("Add Jo and confirm by Friday") == ["MOT-1001 add: jo"]
}

test "what may be a request, and can't be read, is shown" {
  sentence = each(
    "We have sold the van.",
    "Please cancel that.",
    "Please add it.",
    "Make this effective 5 March.",
    "The limit ought to be £5m.",
  )
  expect found(sentence) == ["unread: {sentence}"]
}

test "pleasantries and small print are passed over" {
  expect found("""
    Hi Sam, thanks for your help today. Any news?

    Ann Lee, 4 Lower Road, Leeds LS1 4AB, 0113 496 0000
    If you have received this email in error, please delete it.
    """)
    == []
}

test "a request can be laid out as a form" {
  expect found("Policy: HOM-2002\nChange: add driver Jo Roe\nEffective: 1 March")
    == ["HOM-2002 add driver: jo roe on 2027-03-01"]
  expect found("Please change the address.\n\nNew address: 9 Elm Rd, YO1 7HH\nFrom: 1 March")
    == ["MOT-1001 change address: 9 elm road YO17HH on 2027-03-01"]
}

test "a request that's only about paperwork is shown, and leaves the others as they are" {
  paperwork = one_of("""
    raise an invoice for the premium | raise a VAT invoice for the van AB12 CDE
    raise an invoice and send it to our new address | raise the invoice for MOT-1001
    add the premium to our direct debit | add the extra £120 to our monthly payments
    add it to the direct debit | remove XY34 ZZZ from the invoice | reduce our instalments
    change our bank details | change our standing order | amend the bill | add us to your safe list
    add our address to your contacts | remove me from your mailing list | change our email address
    update my phone number to 0113 496 0000 | add Jo Roe to your address book
    """)
  van = "MOT-1001 add vehicle: AB12CDE"
  expect found("Please {paperwork}.") == ["unread: Please {paperwork}."]
  expect found("Add AB12 CDE. Please {paperwork} tomorrow.")
    == [van, "unread: Please {paperwork} tomorrow."]
  expect found("Add AB12 CDE and {paperwork}.") == [van, "unread: Add AB12 CDE and {paperwork}."]
  expect found("Please {paperwork} today, and add AB12 CDE.")[0] == "{van} on ?"
}

test "a change to the policy is listed, whatever paperwork it mentions" {
  change = one_of("""
    add AB12 CDE | add Jo Roe | add Bill Banks | remove Jo Roe | add Lloyds Bank as an interested party
    add premium breakdown cover | raise the excess to £500 | change our address to 3 Bank St
    add Jo Roe to the list of drivers | change our email and address to 1 High St
    add the premium and AB12 CDE | add Jo Roe (email jo@x) as a driver
    """)
  mention = one_of("""
    please | and confirm the premium | and send an invoice | to save on the premium
    at the quoted premium | by direct debit | , invoice to follow | on MOT-1001 by direct debit
    """)
  before = each("", "The invoice is paid, so ")
  listed = found("{before}please {change} {mention}.")
  expect listed.size == 1 and listed[0].starts_with("MOT-1001 {change.cut(' ').0}")
}

test "a neighboring sentence gives a value only to a request that has none" {
  expect found("Raise the foreign use. We need 60 days from 1 May.")
    == ["MOT-1001 raise: foreign use 60 days on 2027-05-01"]
  expect_values_apart("We're now at _. Change our postal address#.", all_of("LS1 4AB | YO1 7HH"))
  expect found("Raise the liability limit to £2m. It should be cheaper.")
    == ["MOT-1001 raise limit: liability 2000000"]
  expect found("Raise the liability limit. This should be effective from 1 May.")
    == ["MOT-1001 raise limit: liability on 2027-05-01"]
}

const lone_requests = """
  add AB12 CDE | remove XY34 ZZZ | add Jo Roe | delete Al Bolt from MOT-1001 | raise the limit to £2m
  change our address to 1 High St | reduce the excess to 250 | replace LM56 NOP with RS78 TUV
  add AB12 CDE and LM56 NOP to MOT-1001 | change the address to 3 Elm Rd, Leeds
  """

test "two requests are read as each is alone, whatever comes between them" {
  (first, second) = (one_of(lone_requests), one_of(lone_requests))
  for gap in ["\n", " ", " - ", " / ", " plus ", " also ", ", ", " and "] {
    for please in ["", "please ", "could you "] {
      body = "Please {first}{gap}{please}{second}"
      expect (body, found(body)) == (body, found(first) + found(second))
    }
  }
}

test "a vehicle is listed only if it's what the request is for" {
  verb = each("add", "remove")
  mention = one_of("""
    , _ stays on | , _ has been scrapped | and retain _ | ; _ is unchanged | - _ was stolen
    after scrapping _ | (_ remains insured) | , we still run _ | , _ and LM56 NOP stay as they are
    and retain _ and LM56 NOP | , unchanged: _ | unlike _ | , _ to remain | , _ to be kept
    """)
  body = "Please {verb} AB12 CDE {mention.replace("_", "XY34 ZZZ")}."
  listed = found(body).map(line => "{line.trim_suffix(" on ?")}")
  expect listed == ["MOT-1001 {verb} vehicle: AB12CDE", "unread: {body}"]
}

test "a vehicle that's left out, or only owns the thing, is never listed as that vehicle" {
  body = one_of("""
    Remove all vehicles except AB12 CDE | Remove everything but AB12 CDE
    Remove every van bar AB12 CDE | Remove the vans other than AB12 CDE | Remove AB12 CDE's tow bar
    Add the whole fleet excluding AB12 CDE and XY34 ZZZ | Add AB12CDE’s trailer
    We've sold everything except AB12 CDE, so please remove them
    """)
  listed = found(body)
  expect listed.size == 1 and not listed[0].contains("vehicle: AB12CDE")
}

test "whatever is asked for beside a vehicle is listed or shown" {
  other = one_of("Jo Roe | jo roe | a trailer | JON 1 | ABC 1234 | the other van | our tools")
  for layout in [
    "AB12 CDE and _",
    "_ and AB12 CDE",
    "AB12 CDE plus _",
    "the Ford AB12 CDE, and _",
  ] {
    body = "Please add {layout.replace("_", other)}{each("", " to MOT-1001")}"
    expect found(body) == ["MOT-1001 add vehicle: AB12CDE", "unread: {body}"]
  }

  expect found("Add these:\n- AB12 CDE\n- JON 1").last() == "unread: Add these: AB12 CDE; JON 1"
}

test "a plain list of vehicles is listed whole, however they're described" {
  vehicle = one_of("""
    _ | the van _ | our new white Ford Transit, reg _ | _ (VW Golf) | _ Ford Transit, silver
    a 2019 Fiat Ducato _ | Make: Ford Reg: _ Value: £9,000
    """)
  for layout in [
    "Please add # and $ to MOT-1001",
    "Please add:\n- #\n- $",
    "Add # plus $ for now",
  ] {
    body = layout
      .replace("#", vehicle.replace("_", "AB12 CDE"))
      .replace("$", vehicle.replace("_", "XY34 ZZZ"))
    expect (body, found(body))
      == (body, ["MOT-1001 add vehicle: AB12CDE", "MOT-1001 add vehicle: XY34ZZZ"])
  }
}

test "vehicles that each have a policy are listed as they would be one at a time" {
  (verb, to) = each(("add", "to"), ("remove", "from"))
  item = one_of("# ~ _ | the Ford # ~ policy _ | # ~ _ from 1 March | # (_) | _: #")
  items = [
    ("AB12 CDE and LM56 NOP", "MOT-1001"),
    ("XY34 ZZZ", "HOM-2002"),
    ("RS78 TUV", "MOT-1001"),
  ].map(((vehicles, policy)) => item.replace("#", vehicles).replace("~", to).replace("_", policy))
  body = "Please {verb} {items.join(each(" and ", ", ", "\n- ", "\n"))}"

  // With the policy first, it takes a line's end to say which vehicles are its own.
  expected = if item.starts_with("_") {
    ["no_single_policy: {sentences.paragraphs(body.lines())[0][0].text}"]
  } else {
    items.flat_map(one => found("Please {verb} {one}"))
  }

  expect (body, found(body)) == (body, expected)
}

test "a request is for several policies only if they're named together" {
  together = one_of("""
    MOT-1001 and HOM-2002 | both MOT-1001 & HOM-2002, thanks | policies MOT-1001, HOM-2002
    policy MOT-1001 and also to policy no. HOM-2002 from 1 March
    MOT-1001 (motor) and HOM-2002 (home) | MOT-1001 and our home policy HOM-2002 if possible
    """)
  expect findings_in("Add AB12 CDE to {together}").requests.map(request => request.policy)
    == ["MOT-1001", "HOM-2002"]

  body = one_of("""
    Add Jo to MOT-1001 and Al to HOM-2002 | Raise the limit on MOT-1001 to £2m and on HOM-2002 to £5m
    Add AB12 CDE to MOT-1001 rather than HOM-2002 | Add Jo to MOT-1001, same as HOM-2002
    We sold the van on HOM-2002, please add AB12 CDE to MOT-1001
    Add Jo to MOT-1001, HOM-2002 is fine | Add AB12 CDE to MOT-1001 and HOM-2002 can stay as it is
    Add AB12 CDE and XY34 ZZZ to MOT-1001 and HOM-2002 respectively
    Add AB12 CDE to MOT-1001 and Jo to HOM-2002 | Add Jo to MOT-1001 and Al to MOT-1010
    """)
  listed = found(body)
  expect listed.has("no_single_policy: {body}") and findings_in(body).requests == []
}

test "a reference where the policy belongs is never passed over for a policy nearby" {
  reference =
    one_of("MOT-10011 | MOT-101 | MOT 10011 | FLT-77 | FLT/2027/88 | PL778899 | 12/AB/3456")
  wording = one_of("""
    Add AB12 CDE to _ | Remove Jo from _ on 1 March | Raise the limit on _ to £2m | _: add Jo
    For _, please change the address to 1 High St | We need Jo added under our _
    """)
  body = wording.replace("_", reference)
  expect found(body) == ["no_single_policy: {body}"]
}

test "a code that's part of a change isn't taken for its policy" {
  body = one_of("""
    Add the camera XR-500 | Change the serial number from SN-1234 to SN-5678 | Add Jo to Unit 12
    Add a tow bar to AB12 CDE | Change the address to 12b High St | Add tools cover up to 15000
    Add Jo to MOT-1001 for job J-4455 | Add Jo to the Ford 2019 | Add Jo on 1 March 2027
    Add Jo to the BMW320 | Add cover for GBP 50000 | Raise the limit on cash 10000
    """)
  expect findings_in(body).requests.map(request => request.policy) == ["MOT-1001"]
}

test "a request is listed, whatever words of small print come with it" {
  request = one_of("""
    add Jo Roe | remove Al Bolt | raise the limit to £2m | change our address to 1 High St
    correct the excess to 250 | remove the trailer
    """)
  words = one_of("""
    our post is being returned to sender | the quote we received has an error
    I'm the wrong addressee | Jo is the recipient | we can't unsubscribe
    """)
  body = each("{words}, so please {request}.", "Please {request}, as {words}.")
  expect findings_in(body).requests.size == 1
}

test "a footer is passed over, even if it asks for something" {
  footer = one_of("""
    If you are not the intended recipient, please remove it from your system and tell the sender
    If you received this in error, please delete all copies and notify us at the address below
    If received in error, please delete this email and call 0113 496 0000
    If you're not the addressee, please remove any copies | To unsubscribe, please change your settings
    If received in error, please remove it from all systems | If received in error, please delete
    Please add the sender to your safe list | Add us to your trusted senders
    Please remove the message if you are not its recipient | Please add ann@x to your safe senders
    """)
  expect found("Add Jo.\n\n{footer}.") == ["MOT-1001 add: jo"]
}

test "ordinary words around a list leave it whole, with nothing to show" {
  body = one_of("""
    Add AB12 CDE and XY34 ZZZ under policy MOT-1001 | Add AB12 CDE and XY34 ZZZ when you can
    Add AB12 CDE and XY34 ZZZ now | Add AB12 CDE together with XY34 ZZZ
    Can AB12 CDE and XY34 ZZZ be added? | Add AB12 CDE and XY34 ZZZ because we're busy
    Add AB12 CDE and XY34 ZZZ for social, domestic and pleasure use
    Add AB12 CDE and XY34 ZZZ, third party fire and theft
    Add our tow bar equipped van AB12 CDE and XY34 ZZZ
    """)
  expect found(body) == ["MOT-1001 add vehicle: AB12CDE", "MOT-1001 add vehicle: XY34ZZZ"]
}

// The _ is what's asked for, and the registration stands apart from it.
const plates_apart = """
  Please # _ ~ MOT-1001 (AB12 CDE). | Please # _ (AB12 CDE) ~ MOT-1001. | Please # _ (van AB12 CDE)
  Please # _ ~ policy MOT-1001, registration AB12 CDE. | Please # _ ~ our policy - AB12 CDE
  Please # _ ~ MOT-1001. The registration is AB12 CDE. | Please # _. Reg: AB12 CDE.
  Please # _ ~ MOT-1001 from 1 March (Ford Transit, AB12 CDE), thanks.
  We need _ % ~ MOT-1001 (AB12 CDE). | _ needs to be % ~ MOT-1001 (AB12 CDE).
  _ (AB12 CDE) should be % | Please # ~ MOT-1001: _ (AB12 CDE)
  """

fn with_verb(layout: Str, verb: Str) -> Text {
  (to, done) = if verb == "add" { ("to", "added") } else { ("from", "removed") }
  layout.replace("#", verb).replace("~", to).replace("%", done)
}

test "a registration that only says whose car it is never adds or removes that car" {
  verb = each("add", "remove")
  layout = with_verb(one_of(plates_apart), verb)
  for thing in all_of("""
    Jo Roe | jo roe | my wife | our son Leon | Mr Ford | Jo Ford | Mercedes Roe | Kia Patel | Leon
    Jo van Dyke | Van Nguyen | business use | the tow bar | the van's roof rack | the car stereo
    Jo and Al | our new employee | the Ford's tow bar
    """) {
    body = layout.replace("_", thing)
    listed = labels_in(body)
    last_word = thing.lower_ascii().cut_last(' ').1 else thing.lower_ascii()
    expect (body, listed.size) == (body, 1)
    expect (body, listed[0].contains(last_word) and listed[0].contains("AB12CDE")) == (body, true)
  }
}

test "a driver's registration after a pronoun, beside a name or in a list adds or removes no car" {
  verb = each("add", "remove")
  body = with_verb(
    one_of("""
      Please # him ~ MOT-1001 (AB12 CDE) | Please # me (AB12 CDE) | Please # Jo Roe, AB12 CDE
      Please # our son, reg AB12 CDE | Please # Jo Roe using AB12 CDE
      Please # Jo Roe reg AB12 CDE | Please # Jo Roe Vehicle: AB12 CDE
      Please # Jo Roe - AB12 CDE | Please # Jo Roe [AB12 CDE] | Please # the following. Jo Roe (AB12 CDE).
      Please # Jo Roe, she uses the van AB12 CDE | Please # the van (XY34 ZZZ) and Jo Roe (AB12 CDE)
      Please # Jo Roe (AB12 CDE) and Al Bolt (LM56 NOP)
      Please # XY34 ZZZ ~ MOT-1001 and Jo Roe ~ HOM-2002 (AB12 CDE)
      """),
    verb,
  )
  lines = found(body)
  expect not lines.any(line => line.contains("vehicle: AB12CDE"))
  expect lines.any(line => line.contains("AB12CDE") or line.ends_with(body))
}

test "a vehicle is still listed, wherever its registration is" {
  verb = each("add", "remove")
  layout = with_verb(one_of(plates_apart), verb)
  for thing in all_of("""
    it | this one | the following | the van | our old white delivery van | Jo's car | her car
    my wife's Golf | the pickup | our minibus | the Transit | Ford Kuga | the Mercedes | a Kia
    Mercedes Sprinter | the 2019 Vauxhall Zorblax | our other VW | the Land Rover | the van we sold
    it back | the stolen Transit | the van permanently
    the ford transit custom | the Volvo V70 | the red one
    """) {
    body = layout.replace("_", thing)
    expect (body, labels_in(body)) == (body, ["{verb} vehicle: AB12CDE"])
  }
}

test "a vehicle of an unknown make is listed, if its registration is beside it" {
  body = one_of("""
    Add Zorblax 500, reg AB12 CDE | Add Ford Transit van, AB12 CDE
    Add Zorblax AB12 CDE | Add our Zorblax, reg AB12 CDE, to MOT-1001
    Add the following to MOT-1001: Zorblax AB12 CDE | Add this van: Zorblax (AB12 CDE)
    Add it to our motor policy MOT-1001 (AB12 CDE) | We bought a Zorblax (AB12 CDE), please add it
    """)
  expect found(body) == ["MOT-1001 add vehicle: AB12CDE"]
  expect labels_in("Add these vans:\n- Zorblax (AB12 CDE)\n- Quux (XY34 ZZZ)")
    == ["add vehicle: AB12CDE", "add vehicle: XY34ZZZ"]
  expect labels_in("Add AB12 CDE and add Jo Roe (AB12 CDE)")
    == ["add vehicle: AB12CDE", "add: jo roe AB12CDE"]
}

test "a vehicle that the client says is to stay is never removed, and the request is shown" {
  layout = one_of("""
    Please remove the van from MOT-1001, not _. | Please remove the van (not _)
    Please take the old van off, but not _ | We need all the vans removed, leaving _.
    Please remove all vehicles from MOT-1001, leaving only _ on cover.
    Please remove the old van from MOT-1001. The new one is _. | Please remove the van. Not _.
    Please remove the old van, the new one is _ | The new one is _. Please remove the van.
    """)
  for vehicle in ["AB12 CDE", "the Ford AB12 CDE", "our Zorblax, reg AB12 CDE"] {
    body = layout.replace("_", vehicle)
    expect (body, found(body)) == (body, ["unread: {body}"])
  }
}

test "\"not\", \"leaving\" and \"the new one\" leave a removal alone if they're about something else" {
  body = one_of("""
    Jo is leaving, so please remove AB12 CDE | If not, please remove AB12 CDE
    Please remove the van that we do not need, AB12 CDE | Please remove AB12 CDE, not the car
    Please remove the new one, AB12 CDE
    """)
  expect found(body) == ["MOT-1001 remove vehicle: AB12CDE"]
  expect labels_in("Please add a van. The new one is AB12 CDE.") == ["add vehicle: AB12CDE"]
}

const enquiries = """
  How much would it cost to: | Can you give me a quote for the following? | Please do not:
  What would the premium be if we: | Please let me know the cost of these changes:
  Could you quote for these, please: | Please don't do any of the following.
  How much to change it as follows: | We no longer need you to:
  There's no need to: | How much would it cost to make these changes?
  """

// The _ is the heading, # and $ are the items.
const list_layouts = [
  "_\n- #\n- $",
  "_\n\n1. #\n2. $",
  "_\n* #.\n\n* $.",
  "_\n#\n$",
  "Hi Sam,\n_\n• #\n• $\nThanks",
]

test "a list under a question about cost or a refusal is shown whole, and a request beside it is listed" {
  heading = one_of(enquiries)
  items =
    each(("add AB12 CDE from 1 March", "remove Jo Roe"), ("Take Jo off", "Raise the limit to £2m"))
  for layout in list_layouts {
    list = layout.replace("_", heading).replace("#", items.0).replace("$", items.1)
    for (around, others) in [
      ("_", 0),
      ("_\n\nPlease add Lee Wu.", 1),
      ("_\nPlease add Lee Wu.", 1),
      ("_\ncan you add Lee Wu?", 1),
      ("_\nWe also need Lee Wu added.", 1),
      ("_\nPlease do this:\n- add Lee Wu", 1),
      ("Please add Lee Wu.\n_", 1),
      ("Please add Lee Wu\n\n_", 1),
    ] {
      body = around.replace("_", list.trim_suffix(if others == 1 { "\nThanks" } else { "" }))
      (listed, shown) = (found(body)[..others], found(body)[others..])
      expect (body, listed.all(line => line == "MOT-1001 add: lee wu"), shown.size)
        == (body, true, 1)
      expect (body, shown[0].contains("{heading} {items.0}; {items.1}")) == (body, true)
    }
  }
}

test "an enquiry's list is shown whole if it's wrapped, long, or on its heading's line" {
  (body, wording) = each(
    (
      "Can you give me a quote\nfor these?\n- add\nJo Roe\n- remove Al",
      "Can you give me a quote for these? add Jo Roe; remove Al",
    ),
    ("Please do not\n- add Jo", "Please do not add Jo"),
    ("How much to change these:\n- Please add Jo", "How much to change these: Please add Jo"),
    ("Please do not: add Jo, remove Al", "Please do not: add Jo, remove Al"),
    ("How much to:\n- add Jo. Please add Al too.", "How much to: add Jo. Please add Al too."),
    (
      "How much to:" + "\n- add Jo Roe".repeat(50) + "\n- remove Al",
      "How much to: " + "add Jo Roe; ".repeat(50) + "remove Al",
    ),
  )
  expect found(body) == ["unread: {wording}"]
  expect found("1. How much to:\n  - add Jo\n2. Remove Al")
    == ["MOT-1001 remove: al", "unread: How much to: add Jo"]
}

test "a list under an ordinary heading is listed, even if that speaks of a quote or says \"not\"" {
  heading = one_of("""
    Please do the following: | Can you make these changes? | Thanks for the quote, please:
    Please do the following and let me know the cost: | We accept your price for the following:
    Please don't forget to: | If the cost is under £50, please: | These have not been done yet:
    I don't need a quote, so please make these changes: | Quote 1234: | If not:
    How much would it cost? Anyway, please:
    """)
  expect labels_in("{heading}\n- add AB12 CDE\n- remove Jo")
    == ["add vehicle: AB12CDE", "remove: jo"]
  expect labels_in("Please add at the new price:\n- AB12 CDE").size == 1
  expect labels_in("- What's the cost?\n- Add AB12 CDE") == ["add vehicle: AB12CDE"]
}

test "a request to copy someone in is shown, and one that only mentions it is listed" {
  copied = one_of("in cc | in CC | to cc | on cc | to the cc list | in bcc | in copy")
  for layout in all_of("""
    Please add Jo _. | Could you add Jo Roe and Al _ on MOT-1001? | We need my wife added _
    Please add Jo _ about AB12 CDE | Please add Jo on MOT-1001 _
    """) {
    body = layout.replace("_", copied)
    expect found(body) == ["unread: {body}"]
  }

  expect found("Please remove Jo from cc.") == ["unread: Please remove Jo from cc."]
  for layout in all_of("""
    Add Jo to MOT-1001 and keep Al _ | Add Jo (_) as a driver | Add AB12 CDE, with Jo _
    Add our 125 cc bike
    """) {
    body = layout.replace("_", copied)
    expect (body, labels_in(body).size) == (body, 1)
  }
}

test "a remark on a change is shown, and leaves a request beside it as it is" {
  noun = one_of("change | increase | swap | change to the address | change on MOT-1001")
  remark = "{noun} {one_of("looks fine | seems right | is fine | was wrong | has gone through")}"
  for lead in ["", "Thanks Sam, ", "Great, "] {
    body = capitalized("{lead}{remark}.")
    expect found(body) == ["unread: {body}"]
  }

  expect labels_in("Please add AB12 CDE, {remark}.") == ["add vehicle: AB12CDE"]
}

test "a command is still one, whatever follows its object" {
  body = one_of("""
    Change the name to Good Looks | Change to 4 High St | Change to the address that is on file
    Please change to Good Looks Ltd | Increase to £2m if that is fine
    """)
  expect labels_in(body).size == 1
}

test "a list that's cut before its verb is still read" {
  body = "We need in cc LM56 NOP to MOT-1001 and XY34 ZZZ stays in cc added"
  expect found(body).has("unread: {body}")
}
