import ./requests_helpers { all_of, found, labels_in, one_of }

// The _ is what's asked for, and the registration stands apart from it.
const plates_apart = """
  Please # _ ~ MOT-1001 (AB12 CDE). | Please # _ (AB12 CDE) ~ MOT-1001. | Please # _ (van AB12 CDE)
  Please # _ ~ policy MOT-1001, registration AB12 CDE. | Please # _ ~ our policy - AB12 CDE
  Please # _ ~ MOT-1001. The registration is AB12 CDE. | Please # _. Reg: AB12 CDE.
  Please # _ ~ MOT-1001 from 1 March (Ford Transit, AB12 CDE), thanks.
  We need _ % ~ MOT-1001 (AB12 CDE). | _ needs to be % ~ MOT-1001 (AB12 CDE).
  _ (AB12 CDE) should be % | Please # ~ MOT-1001: _ (AB12 CDE)
  """

fn with_verb(layout: Str, verb: Str) -> Text {
  (to, done) = if verb == "add" { ("to", "added") } else { ("from", "removed") }
  layout.replace("#", verb).replace("~", to).replace("%", done)
}

test "a registration that only says whose car it is never adds or removes that car" {
  verb = each("add", "remove")
  layout = with_verb(one_of(plates_apart), verb)
  for thing in all_of("""
    Jo Roe | jo roe | my wife | our son Leon | Mr Ford | Jo Ford | Mercedes Roe | Kia Patel | Leon
    Jo van Dyke | Van Nguyen | business use | the tow bar | the van's roof rack | the car stereo
    Jo and Al | our new employee | the Ford's tow bar
    """) {
    body = layout.replace("_", thing)
    listed = labels_in(body)
    last_word = thing.lower_ascii().cut_last(' ').1 else thing.lower_ascii()
    expect (body, listed.size) == (body, 1)
    expect (body, listed[0].contains(last_word) and listed[0].contains("AB12CDE")) == (body, true)
  }
}

test "a driver's registration after a pronoun, beside a name or in a list adds or removes no car" {
  verb = each("add", "remove")
  body = with_verb(
    one_of("""
      Please # him ~ MOT-1001 (AB12 CDE) | Please # me (AB12 CDE) | Please # Jo Roe, AB12 CDE
      Please # our son, reg AB12 CDE | Please # Jo Roe using AB12 CDE
      Please # Jo Roe reg AB12 CDE | Please # Jo Roe Vehicle: AB12 CDE
      Please # Jo Roe - AB12 CDE | Please # Jo Roe [AB12 CDE] | Please # the following. Jo Roe (AB12 CDE).
      Please # Jo Roe, she uses the van AB12 CDE | Please # the van (XY34 ZZZ) and Jo Roe (AB12 CDE)
      Please # Jo Roe (AB12 CDE) and Al Bolt (LM56 NOP)
      Please # XY34 ZZZ ~ MOT-1001 and Jo Roe ~ HOM-2002 (AB12 CDE)
      """),
    verb,
  )
  lines = found(body)
  expect not lines.any(line => line.contains("vehicle: AB12CDE"))
  expect lines.any(line => line.contains("AB12CDE") or line.ends_with(body))
}

test "a vehicle is still listed, wherever its registration is" {
  verb = each("add", "remove")
  layout = with_verb(one_of(plates_apart), verb)
  for thing in all_of("""
    it | this one | the following | the van | our old white delivery van | Jo's car | her car
    my wife's Golf | the pickup | our minibus | the Transit | Ford Kuga | the Mercedes | a Kia
    Mercedes Sprinter | the 2019 Vauxhall Zorblax | our other VW | the Land Rover | the van we sold
    it back | the stolen Transit | the van permanently
    the ford transit custom | the Volvo V70 | the red one
    """) {
    body = layout.replace("_", thing)
    expect (body, labels_in(body)) == (body, ["{verb} vehicle: AB12CDE"])
  }
}

test "a vehicle of an unknown make is listed, if its registration is beside it" {
  body = one_of("""
    Add Zorblax 500, reg AB12 CDE | Add Ford Transit van, AB12 CDE
    Add Zorblax AB12 CDE | Add our Zorblax, reg AB12 CDE, to MOT-1001
    Add the following to MOT-1001: Zorblax AB12 CDE | Add this van: Zorblax (AB12 CDE)
    Add it to our motor policy MOT-1001 (AB12 CDE) | We bought a Zorblax (AB12 CDE), please add it
    """)
  expect found(body) == ["MOT-1001 add vehicle: AB12CDE"]
  expect labels_in("Add these vans:\n- Zorblax (AB12 CDE)\n- Quux (XY34 ZZZ)")
    == ["add vehicle: AB12CDE", "add vehicle: XY34ZZZ"]
  expect labels_in("Add AB12 CDE and add Jo Roe (AB12 CDE)")
    == ["add vehicle: AB12CDE", "add: jo roe AB12CDE"]
}

test "a vehicle that the client says is to stay is never removed, and the request is shown" {
  layout = one_of("""
    Please remove the van from MOT-1001, not _. | Please remove the van (not _)
    Please take the old van off, but not _ | We need all the vans removed, leaving _.
    Please remove all vehicles from MOT-1001, leaving only _ on cover.
    Please remove the old van from MOT-1001. The new one is _. | Please remove the van. Not _.
    Please remove the old van, the new one is _ | The new one is _. Please remove the van.
    """)
  for vehicle in ["AB12 CDE", "the Ford AB12 CDE", "our Zorblax, reg AB12 CDE"] {
    body = layout.replace("_", vehicle)
    expect (body, found(body)) == (body, ["unread: {body}"])
  }
}

test "\"not\", \"leaving\" and \"the new one\" leave a removal alone if they're about something else" {
  body = one_of("""
    Jo is leaving, so please remove AB12 CDE | If not, please remove AB12 CDE
    Please remove the van that we do not need, AB12 CDE | Please remove AB12 CDE, not the car
    Please remove the new one, AB12 CDE
    """)
  expect found(body) == ["MOT-1001 remove vehicle: AB12CDE"]
  expect labels_in("Please add a van. The new one is AB12 CDE.") == ["add vehicle: AB12CDE"]
}
