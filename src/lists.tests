import ./requests_helpers { findings_in, found, one_of }
import ./paragraphs

test "a vehicle is listed only if it's what the request is for" {
  verb = each("add", "remove")
  mention = one_of("""
    , _ stays on | , _ has been scrapped | and retain _ | ; _ is unchanged | - _ was stolen
    after scrapping _ | (_ remains insured) | , we still run _ | , _ and LM56 NOP stay as they are
    and retain _ and LM56 NOP | , unchanged: _ | unlike _ | , _ to remain | , _ to be kept
    """)
  body = "Please {verb} AB12 CDE {mention.replace("_", "XY34 ZZZ")}."
  listed = found(body).map(line => "{line.trim_suffix(" on ?")}")
  expect listed == ["MOT-1001 {verb} vehicle: AB12CDE", "unread: {body}"]
}

test "a vehicle that's left out, or only owns the thing, is never listed as that vehicle" {
  body = one_of("""
    Remove all vehicles except AB12 CDE | Remove everything but AB12 CDE
    Remove every van bar AB12 CDE | Remove the vans other than AB12 CDE | Remove AB12 CDE's tow bar
    Add the whole fleet excluding AB12 CDE and XY34 ZZZ | Add AB12CDE’s trailer
    We've sold everything except AB12 CDE, so please remove them
    """)
  listed = found(body)
  expect listed.size == 1 and not listed[0].contains("vehicle: AB12CDE")
}

test "whatever is asked for beside a vehicle is listed or shown" {
  other = one_of("Jo Roe | jo roe | a trailer | JON 1 | ABC 1234 | the other van | our tools")
  for layout in [
    "AB12 CDE and _",
    "_ and AB12 CDE",
    "AB12 CDE plus _",
    "the Ford AB12 CDE, and _",
  ] {
    body = "Please add {layout.replace("_", other)}{each("", " to MOT-1001")}"
    expect found(body) == ["MOT-1001 add vehicle: AB12CDE", "unread: {body}"]
  }

  expect found("Add these:\n- AB12 CDE\n- JON 1").last() == "unread: Add these: AB12 CDE; JON 1"
}

test "a plain list of vehicles is listed whole, however they're described" {
  vehicle = one_of("""
    _ | the van _ | our new white Ford Transit, reg _ | _ (VW Golf) | _ Ford Transit, silver
    a 2019 Fiat Ducato _ | Make: Ford Reg: _ Value: £9,000
    """)
  for layout in [
    "Please add # and $ to MOT-1001",
    "Please add:\n- #\n- $",
    "Add # plus $ for now",
  ] {
    body = layout
      .replace("#", vehicle.replace("_", "AB12 CDE"))
      .replace("$", vehicle.replace("_", "XY34 ZZZ"))
    expect (body, found(body))
      == (body, ["MOT-1001 add vehicle: AB12CDE", "MOT-1001 add vehicle: XY34ZZZ"])
  }
}

test "ordinary words around a list leave it whole, with nothing to show" {
  body = one_of("""
    Add AB12 CDE and XY34 ZZZ under policy MOT-1001 | Add AB12 CDE and XY34 ZZZ when you can
    Add AB12 CDE and XY34 ZZZ now | Add AB12 CDE together with XY34 ZZZ
    Can AB12 CDE and XY34 ZZZ be added? | Add AB12 CDE and XY34 ZZZ because we're busy
    Add AB12 CDE and XY34 ZZZ for social, domestic and pleasure use
    Add AB12 CDE and XY34 ZZZ, third party fire and theft
    Add our tow bar equipped van AB12 CDE and XY34 ZZZ
    """)
  expect found(body) == ["MOT-1001 add vehicle: AB12CDE", "MOT-1001 add vehicle: XY34ZZZ"]
}

test "vehicles that each have a policy are listed as they would be one at a time" {
  (verb, to) = each(("add", "to"), ("remove", "from"))
  item = one_of("# ~ _ | the Ford # ~ policy _ | # ~ _ from 1 March | # (_) | _: #")
  items = [
    ("AB12 CDE and LM56 NOP", "MOT-1001"),
    ("XY34 ZZZ", "HOM-2002"),
    ("RS78 TUV", "MOT-1001"),
  ].map(((vehicles, policy)) => item.replace("#", vehicles).replace("~", to).replace("_", policy))
  body = "Please {verb} {items.join(each(" and ", ", ", "\n- ", "\n"))}"

  // With the policy first, it takes a line's end to say which vehicles are its own.
  expected = if item.starts_with("_") {
    ["no_single_policy: {paragraphs.split(body.lines())[0][0].text}"]
  } else {
    items.flat_map(one => found("Please {verb} {one}"))
  }

  expect (body, found(body)) == (body, expected)
}

test "a request is for several policies only if they're named together" {
  together = one_of("""
    MOT-1001 and HOM-2002 | both MOT-1001 & HOM-2002, thanks | policies MOT-1001, HOM-2002
    policy MOT-1001 and also to policy no. HOM-2002 from 1 March
    MOT-1001 (motor) and HOM-2002 (home) | MOT-1001 and our home policy HOM-2002 if possible
    """)
  expect findings_in("Add AB12 CDE to {together}").requests.map(request => request.policy)
    == ["MOT-1001", "HOM-2002"]

  body = one_of("""
    Add Jo to MOT-1001 and Al to HOM-2002 | Raise the limit on MOT-1001 to £2m and on HOM-2002 to £5m
    Add AB12 CDE to MOT-1001 rather than HOM-2002 | Add Jo to MOT-1001, same as HOM-2002
    We sold the van on HOM-2002, please add AB12 CDE to MOT-1001
    Add Jo to MOT-1001, HOM-2002 is fine | Add AB12 CDE to MOT-1001 and HOM-2002 can stay as it is
    Add AB12 CDE and XY34 ZZZ to MOT-1001 and HOM-2002 respectively
    Add AB12 CDE to MOT-1001 and Jo to HOM-2002 | Add Jo to MOT-1001 and Al to MOT-1010
    """)
  listed = found(body)
  expect listed.has("no_single_policy: {body}") and findings_in(body).requests == []
}

test "a list that's cut before its verb is still read" {
  body = "We need in cc LM56 NOP to MOT-1001 and XY34 ZZZ stays in cc added"
  expect found(body).has("unread: {body}")
}
