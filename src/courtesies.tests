// Courtesies, and the names and values that look like them.
import ./dates
import ./requests_helpers {
  all_of, capitalized, driver_requests, expect_same, findings_in, found, one_of, plain_requests,
}

const greetings = """
  hi | hello | hey | hiya | dear | morning | good morning | afternoon | good afternoon | thanks
  many thanks | thank you | thank you very much | cheers | kind regards
  """

const pleasantries = """
  sorry to chase | sorry for the short notice | apologies for the short notice | hope you are well
  hope you're well | Happy New Year | just a quick one | I was wondering if | much appreciated
  if that's ok | when you get a chance | when you have a moment | further to my email
  further to our earlier call | following our conversation | following your previous email
  as per my call | as per your earlier conversation | as discussed | as mentioned
  as discussed with Pat | as mentioned with Pat Jones | send the certificate
  send me the certificate | send us the certificate | let me know the cost | let us know the cost
  """

// Each courtesy that's known, and each greeting with a name.
fn courtesies() -> List<Text> {
  all_of(greetings).flat_map(
    greeting => all_of("_ | _ Sam | _ Mr. J Smith").map(form => form.replace("_", greeting))
  ) + all_of(pleasantries)
}

test "a courtesy before a request leaves it as it is" {
  request = one_of(plain_requests)
  for courtesy in courtesies() {
    for joint in [", ", " - ", ", but ", "—"] {
      expect_same("{capitalized(courtesy)}{joint}{request}.", "{capitalized(request)}.")
    }

    if request.starts_with("please") or request.contains(" you ") {
      expect_same("{capitalized(courtesy)} {request}.", "{capitalized(request)}.")
    }
  }
}

// A few of the courtesies, with what's between them.
fn run_of(picks: [u8]) -> Text {
  (choices, joints) = (courtesies(), [", ", " - ", ", and ", "; "])
  picks.first_items(4).map(pick => choices[Int(pick) % choices.size]).join(joints[picks.size % 4])
}

test "several courtesies before a request leave it as it is, in any case" (
  first: u8,
  others: List<u8>,
  pick: u8,
) {
  choices = all_of(plain_requests)
  request = choices[Int(pick) % choices.size]
  body = "{capitalized(run_of([first] + others))}, {request}."
  expect_same(body, "{capitalized(request)}.")
  if request.starts_with("please") and not body.contains(" with ") {
    expect_same(body.lower_ascii().replace("mr. j", "mr"), "{request.lower_ascii()}.")
    expect_same(body.upper_ascii(), "{request.upper_ascii()}.")
  }
}

test "a date after a courtesy is read in the whole sentence" {
  (lead, date) = each(
    ("Further to my email of 4 January", ""),
    ("As per your email from 22 December", ""),
    ("As discussed yesterday", ""),
    ("Following our call on Monday", ""),
    ("Following our conversation on Monday", " on ?"),
    ("As discussed with Pat on Monday", " on ?"),
    ("Thanks for yesterday", " on ?"),
    ("Hi next week", " on ?"),
    ("Thanks Sam, from 1 March", " on 2027-03-01"),
    ("Morning Sam, on Monday", " on 2027-01-11"),
  )
  expect found("{lead}, please add Lee Wu.") == ["MOT-1001 add: lee wu{date}"]
}

test "a courtesy after a request leaves it as it is" {
  request = capitalized(one_of(plain_requests))
  for courtesy in courtesies() {
    for joint in [", ", " - ", " and ", ", but ", " "] {
      // "1 February morning" is a time of day.
      is_time = joint == " "
        and courtesy.cut(' ').0 is "morning" | "afternoon"
        and dates.names_day_or_month(request.lower_ascii().cut_last(' ').1 else "")
      is_remark = joint == " " and request.ends_with("on 3 March")  // Its date is then unclear.
      if not (is_time or is_remark) { expect_same("{request}{joint}{courtesy}.", "{request}.") }
    }
  }

  for ending in all_of("""
    , Many thanks | , Thanks Ann | , Kind Regards, Ann Lee | ; Cheers | (thanks Sam) | - thanks, Ann
    , cheers mate | and please send me the certificate | but could you let me know the cost, please
    """) {
    expect_same("{request} {ending}".replace(" ,", ","), "{request}.")
  }
}

test "several courtesies at each end of a request leave it as it is" (
  before: List<u8>,
  last: u8,
  others: List<u8>,
  pick: u8,
) {
  choices = all_of(plain_requests) + all_of("""
    please change the trading name to Three Cheers | please change the trading name to Hello Bar
    please add driver Jo Dear | please change the address to Rose Cottage, Morning Lane
    """)
  request = choices[Int(pick) % choices.size]
  opening = if before.is_empty() { "" } else { "{run_of(before)}, " }
  body = capitalized("{opening}{request}, {run_of(others.first_items(3) + [last])}.")
  expect_same(body, "{capitalized(request)}.")
}

test "a courtesy with no punctuation before it doesn't hide the end of a request's timing" {
  timing = one_of("on the 15th | on delivery | on Monday morning | this afternoon | on 3 March")
  expect_same(
    "Please add Lee Wu {timing} {each("cheers", "many thanks")}",
    "Please add Lee Wu {timing}",
  )
}

test "a date in a later part of a request is unclear if a courtesy runs on from it" {
  ending = each("thanks", "many thanks", "cheers")
  expect found("Please add AB12 CDE and XY34 ZZZ on 3 March {ending}")
    == ["MOT-1001 add vehicle: AB12CDE on ?", "MOT-1001 add vehicle: XY34ZZZ on ?"]
}

const named_courtesies = """
  as discussed with Sam | as mentioned with Pat Jones | thanks Sam | thanks Sam speak | cheers sam
  """

test "a day after a courtesy's name is a remark's, and the change is as it is without them" {
  (layout, label) = each(
    ("Please add AB12 CDE to MOT-1001_.", "add vehicle: AB12CDE"),
    ("Please add Lee Wu as a driver_.", "add driver: lee wu"),
    ("Please add Lee Wu on 3 March_.", "add: lee wu"),
    ("Please add Lee Wu tomorrow_, cheers.", "add: lee wu"),
    ("Please change the renewal date to 1 April_.", "change: renewal 2027-04-01"),
    ("We've bought a van, AB12 CDE_. Please add it.", "add vehicle: AB12CDE"),
    ("Please change the trading name_. It should be Acme.", "change: trading name acme"),
    ("Please change the trading name. It should be Acme_.", "change: trading name acme"),
  )
  for courtesy in all_of(named_courtesies) {
    for day in ["yesterday", "today", "tomorrow", "next week"] {
      for joint in if courtesy.starts_with("as ") { [", ", " "] } else { [", ", " - "] } {
        body = layout.replace("_", "{joint}{courtesy} {day}")
        expect (body, found(body)) == (body, ["MOT-1001 {label} on ?"])
      }
    }
  }
}

test "a day after a courtesy's name is a remark's before a request too, and for each in its sentence" {
  remark = "{one_of(named_courtesies)} {each("yesterday", "tomorrow")}"
  expect found("{capitalized(remark)}, please add Lee Wu.") == ["MOT-1001 add: lee wu on ?"]
  expect found("Please change the name. As discussed with Sam yesterday, it should be Acme.")
    == ["MOT-1001 change: name acme on ?"]
  expect found("Please add Lee Wu and remove Jo Roe, {remark}.")
    == ["MOT-1001 add: lee wu on ?", "MOT-1001 remove: jo roe on ?"]
  expect found("Please add Lee Wu, thanks tomorrow.") == ["MOT-1001 add: lee wu on ?"]
}

test "a starting word wins over a day after a courtesy's name, and an end date there is no start" {
  courtesy = one_of(named_courtesies)
  expect found("Add Jo from 1 March, {courtesy} yesterday") == ["MOT-1001 add: jo on 2027-03-01"]
  expect found("Add Jo - {courtesy} until tomorrow") == ["MOT-1001 add: jo"]
  expect found("Remove Jo - {courtesy} until tomorrow") == ["MOT-1001 remove: jo on ?"]
  expect found("Add Jo - cheers Sam starting tomorrow") == ["MOT-1001 add: jo on 2027-01-08"]
}

test "a name that only looks like timing is no day" {
  name = each("April", "June Day", "Dawn Winter", "Sun Li")
  expect found("Add Jo {each("as discussed with", "- thanks")} {name}") == ["MOT-1001 add: jo"]
}

test "timing that goes on into a courtesy is still unclear" {
  timing = each("on Monday", "on Monday,", "two weeks")
  listed = findings_in("Please add Lee Wu {timing} following our call").requests
  expect listed.map(request => request.asked) == [:unclear]
  expect listed[0].change == findings_in("Please add Lee Wu {timing}").requests[0].change
  expect found("Change the renewal date to Monday, following our call")
    == ["MOT-1001 change: renewal 2027-01-11"]
  expect found("Raise the indemnity period to 24 months following our conversation")
    == ["MOT-1001 raise: indemnity period 24 months"]
}

test "a value that ends a sentence keeps a word that looks like a courtesy" {
  (body, label) = each(
    ("Change the trading name to Three Cheers", "change: trading name three cheers"),
    ("change the trading name to three cheers", "change: trading name three cheers"),
    ("Change the trading name to Big Thanks", "change: trading name big thanks"),
    ("Change the trading name to 3 Cheers", "change: trading name 3 cheers"),
    ("Change the trading name to Flowers With Thanks", "change: trading name flowers thanks"),
    ("Change the trading name to Hello & Cheers", "change: trading name hello cheers"),
    ("Change the trading name to \"Eat, Drink, Cheers\"", "change: trading name eat drink cheers"),
    ("Change the address to The Cheers", "change address: cheers"),
    ("Change the trade to cheers leading", "change: trade cheers leading"),
    (
      "Change the address to Rose Cottage, Morning, York",
      "change address: rose cottage morning york",
    ),
    ("Add June Dear", "add: june dear"),
    ("Change the trading name to Smith & Dear", "change: trading name smith dear"),
    ("Change the address to 4 Morning Glen", "change address: 4 morning glen"),
    ("Change the address to Flat 2, Morning Glen", "change address: flat 2 morning glen"),
    ("Change the address to 4 Cheers Glen", "change address: 4 cheers glen"),
    ("Add a driver to MOT-1001, Hiya Patel", "add driver: hiya patel"),
    ("Add Jo as a driver, morning only", "add driver: jo morning only"),
    ("Change the delivery slot to the morning", "change: delivery slot morning"),
    ("Replace Jo Roe as discussed with Lee Wu", "replace: jo roe lee wu"),
  )
  expect found(body + each("", ", many thanks", " thanks")) == ["MOT-1001 {label}"]
}

fn title_case(text: Str) -> Text { text.words().map(word => capitalized(word)).join(" ") }

// The request has to be read as it is with an ordinary word in the courtesy's place.
fn expect_kept(wording: Str, courtesy: Str) {
  body = wording.replace("_", courtesy)
  ordinary = if courtesy == courtesy.lower_ascii() { "zed" } else { "Zed" }
  expected = found(wording.replace("_", ordinary))
  expect expected.any(line => line.contains("zed"))
  expect (body, found(body))
    == (body, expected.map(line => line.replace("zed", words.split(courtesy).join(" "))))
}

// The courtesies that have no name of their own in them.
fn bare_courtesies() -> List<Text> {
  all_of(greetings) + all_of(pleasantries).filter(each => not each.contains("Pat"))
}

test "a value keeps every word of a courtesy that's in it" {
  wording = one_of("""
    Please change the trading name to _ | Please change the trading name to _ Bar
    Please change the trading name from _ to Acme | Please change the trading name to "_ Cards".
    Please change the trading name to Acme _ Cards from 1 March | Please change the name: _
    Please change the address to 4 _ Lane, York | Please change the address to Rose Cottage, _ Lane
    Please add _ Ltd as an interested party | _ Ltd needs to be added as an interested party
    Please change the trading name. It should be _ Cards. | Please add _ Gifts to MOT-1001
    """)
  for courtesy in bare_courtesies() { expect_kept(wording, title_case(courtesy)) }
}

test "a value with no capitals keeps a courtesy's words, where only a value could stand" {
  wording = one_of("""
    please change the trading name to _ | please change the trading name to _ cards
    please change the address to 4 _ lane, york | please change the address to rose cottage, _ lane
    """)
  for courtesy in bare_courtesies() { expect_kept(wording, courtesy.lower_ascii()) }
}

test "a driver's name keeps a greeting that's in it" {
  wording = one_of(driver_requests).replace("#", each("", " from 1 February"))
  for greeting in all_of("Hi | Hello | Hey | Hiya | Dear | Morning | Cheers") {
    expect_kept(wording.replace("_", "Jo _"), greeting)

    // Nothing tells these from "Hi Jo needs adding" and "Al Bolt, Cheers Ann".
    is_courtesy = match greeting {
      "Hi" => wording.starts_with("_") or wording.contains(", _ needs")
      "Cheers" => wording.ends_with(", _")
      else => false
    }

    if not is_courtesy { expect_kept(wording.replace("_", "_ Tran"), greeting) }
  }

  expect_kept(each("please add jo _ as a driver", "please add _ tran as a driver"), "dear")
}

test "a filler that's a courtesy in the middle of a sentence is still a filler" {
  body = one_of("""
    MOT-1001: Hi, please add Lee Wu | Please add Lee Wu, thanks, to MOT-1001
    Please add Lee Wu Thanks Again | Please add Lee Wu as discussed to MOT-1001
    Please Add Lee Wu As Discussed On MOT-1001 | please add lee wu thanks again
    Please, further to my message, add Lee Wu | Please add Lee Wu (sorry to chase) to MOT-1001
    """)
  expect found(body) == ["MOT-1001 add: lee wu"]
}

test "a lone word before \"please\" is left out of a request that names a driver" {
  request = one_of("""
    add _ as a driver | add _ to MOT-1001 as a named driver from 1 March | add driver _
    change the driver on MOT-1001 to _ | replace driver Al Bolt with _ | add _ and Al Bolt as drivers
    can _ be added as a driver | remove _ as a driver on her van | arrange to add _ as a driver
    """)
  for name in all_of("Lee Wu | Lee | An Nguyen | Sunday Okafor | Jo Dear | Mr Wu") {
    plain = "lease {request.replace("_", name)}."
    for lead in ["Sam", "Will", "Hi, Sam", "Sorry to chase Sam"] {
      expect_same("{lead}, p{plain}", "P{plain}")
    }
  }

  for plain in all_of("""
    add lee wu as a driver | add driver lee wu | add a driver: Lee Wu | add our son Lee as a driver
    """) {
    expect_same("{each("Sam", "sam")}, please {plain}", "Please {plain}")
  }

  expect_same("sam, please add lee as a driver", "please add lee as a driver")
}

test "a lone word before \"please\" stays in a request that names no driver of its own" {
  request = one_of("""
    add him as a driver | add him as a main driver on the Ford Transit | add as a driver from Monday
    add him and Jo Roe as drivers | add Jo Roe and him as drivers | replace driver Jo Roe with him
    add my son as a driver | add as a driver on AB12 CDE | add as a driver, full licence
    add to Acme's policy as a driver | add the Ford driver | add Jo Roe | raise the driver age to 25
    raise the limit to 5m and add Jo Roe as a driver | add as a driver, thanks Ann
    add as a Named Driver | add back as a driver | add as a driver with Jo Roe
    add as a driver from March | add as a driver Tomorrow
    """)
  expect findings_in("Lee, please {request}.").requests[0].change.details[0] == "lee"
}

test "two words, a heading with a colon and a date aren't a lone word" {
  (lead, label) = each(
    ("Sam Cole,", "sam cole lee wu"),
    ("Temporary:", "temporary lee wu"),
    ("Tomorrow,", "lee wu on 2027-01-08"),
    ("AB12CDE,", "AB12CDE lee wu"),
  )
  expect found("{lead} please add Lee Wu as a driver.") == ["MOT-1001 add driver: {label}"]
}

test "a courtesy leaves a request as it is, if that takes two sentences or lines" {
  layout = one_of("""
    <please change the trading name>. <it should be Acme>.
    <please raise the indemnity period>. <it should be 24 months>.
    <please change the renewal date>. <the new one is 1 April>.
    <please add a driver>. <she is Jo Roe>. | <we've bought a van, AB12 CDE>.~<please add it>.
    <please add Lee Wu>~<please remove Jo Roe>
    """)
    .replace("~", "\n")
  plain = with_sentences(layout, sentence => capitalized(sentence))
  for courtesy in courtesies() {
    expect_same(with_sentences(layout, sentence => capitalized("{courtesy}, {sentence}")), plain)
    expect_same(with_sentences(layout, sentence => capitalized("{sentence}, {courtesy}")), plain)
  }
}

// Rewrites each part of the layout that's in angle brackets.
fn with_sentences(layout: Str, rewrite: fn(Str) -> Text) -> Text {
  layout.split('<')
    .map(part => match part.cut('>') {
      (sentence, some(rest)) => rewrite(sentence) + rest
      (rest, none) => "{rest}"
    })
    .join("")
}

test "a greeting on a line of its own needs no comma" {
  greeting = one_of("Hi | Hello | Hey | Hiya | Dear | Morning | Afternoon | Good afternoon")
  expect_same("{greeting} Sam\nwe need Lee Wu added", "We need Lee Wu added")
}

test "a sign-off is still one below a line that promises more" {
  above = each("Please change the address:\n", "Please add Lee Wu, who you spoke to")
  expect_same("{above}\n{each("Thanks", "Cheers", "Kind Regards")},\nAnn", above)
}

test "a line of a value isn't taken for a greeting or a sign-off" {
  wording = one_of("""
    Please change the address to:~Rose Cottage~_ Lane~York | Please change the trading name to~_ Cards
    Please change the address to:~_ House~4 High Street | Please change the trading name:~_ Cards
    We've moved to~_ Lane~York, YO1 7HH. Please change the address.
    """)
    .replace("~", "\n")
  for greeting in all_of(greetings) { expect_kept(wording, title_case(greeting)) }
  expect_kept("Please add these drivers:\nAl Bolt\n_ Tran\nJo Roe", each("Hi", "Hiya", "Dear"))
}

test "a courtesy is told from the short words beside it" {
  (polite, plain) = each(
    ("Change the address to Flat A - Cheers Ann", "Change the address to Flat A"),
    ("Change the address to Flat A. Cheers Ann.", "Change the address to Flat A."),
    ("Change the address to Unit 4 - Thanks Ann", "Change the address to Unit 4"),
    (
      "Correct the name it relates to, thanks: MOT-1001",
      "Correct the name it relates to: MOT-1001",
    ),
    ("Hi it's Lee Wu, please add me as a driver", "It's Lee Wu, please add me as a driver"),
    ("Hi, Sam. Please add a driver.", "Please add a driver."),
    ("Add Jo. Thanks cancel.", "Add Jo. Cancel."),
  )
  expect_same(polite, plain)
}

const polite_words = """
  Hi hello Dear thanks Thanks many Cheers morning Sam Lee An Sunday please add change name address
  driver as a to to with and but , , - . : " Lane 4 following our call discussed Monday 1 March date
  weeks MOT-1001 AB12 CDE it should be when
  """

test "any run of polite words is read, and a courtesy at each end doesn't change a name in it" (
  picks: List<u8>,
) {
  choices = polite_words.words().list()
  run = picks.map(pick => choices[Int(pick) % choices.size]).join(" ")
  _ = found(each("", "Please change the ", "Sam, please add ") + run)

  // With no full stop, the words that are drawn stay in the request's sentence.
  request = "please change the name to {run.replace(".", ",")} Zed"
  changes_in = findings_in("Sorry to chase, but {request}, many thanks").requests
  expect changes_in.map(each => each.change)
    == findings_in(capitalized(request)).requests.map(each => each.change)
}
