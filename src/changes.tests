import time { Date }
import ./book { Book }
import ./dates { Calendar }
import ./days
import ./drafts

fn clauses_in(sentence: Str) -> List<Clause> {
  calendar = Calendar { today: Date { year: 2027, month: 1, day: 7 } }
  clauses.split(drafts.plain_terms(sentence, Book.parse("MOT-1001"), calendar)).asking
}

fn changes_in(sentence: Str) -> List<(Change, Asked)> {
  asking = clauses_in(sentence)
  var found = List<(Change, Asked)>()
  for index, asked in days.of(asking) {
    for at, change in read(asking[index]) { found.push((change, asked[at])) }
  }

  found
}

fn labels(sentence: Str) -> List<Text> { changes_in(sentence).map(((change, _)) => change.label()) }

fn dates_asked(sentence: Str) -> List<Asked> { changes_in(sentence).map(((_, asked)) => asked) }

fn march(day: Int) -> Asked { :on(Date { year: 2027, month: 3, day }) }

test "a vehicle is known by its registration" {
  sentence = each(
    "Please add AB12 CDE",
    "Hi Sam, can you add our new Ford Transit, reg ab12cde, to MOT-1001 from 1 March?",
    "Please add a white van to policy MOT-1001: AB12 CDE",
    "We've bought a Transit, AB12 CDE, so please add it to our cover",
    "We need AB12 CDE added as we use it for deliveries",
  )
  expect labels(sentence) == ["add vehicle: AB12CDE"]
}

test "a change that only mentions a vehicle isn't taken for the vehicle" {
  expect labels("Add a tow bar to the van AB12 CDE") == ["add: tow bar AB12CDE"]
  expect labels("Add Jo Roe as a driver on AB12 CDE") == ["add driver: jo roe AB12CDE"]
  expect labels("Add AB12 CDE to the breakdown cover") == ["add cover: AB12CDE breakdown"]
  expect labels("For AB12 CDE, please add a tow bar") == ["add: AB12CDE tow bar"]
  expect labels("Jo has left, please remove her from AB12 CDE") == ["remove: jo left AB12CDE"]
  expect labels("Add AB12 CDE instead of XY34 ZZZ") == ["add: AB12CDE instead XY34ZZZ"]
}

test "small differences of wording make the same change" {
  expect labels(
    each(
      "Raise the liability limit to £2m",
      "Dear Sam, we need our liability limit increased to 2,000,000",
    )
  ) == ["raise limit: liability 2000000"]
  expect labels(
    each(
      "Change our address to 12 High St, LS1 4AB",
      "Just chasing, please update the address: 12 high street LS14AB",
    )
  ) == ["change address: 12 high street LS14AB"]
  expect labels(each("Add driver Jo Roe", "Add Jo Roe as a named driver")) == ["add driver: jo roe"]
}

test "each synonym and short form makes the same change" {
  (first, repeat) = each(
    (
      "Lower the excess to £250",
      "We need the excess {each("lowered", "reduced", "decreased")} to 250",
    ),
    (
      "Replace AB12 CDE with XY34 ZZZ",
      "We need AB12 CDE {each("replaced", "swapped")} for XY34 ZZZ",
    ),
    ("Change the address to 2 Elm Avenue", "Amend the address to 2 Elm Ave"),
    ("Change the name to Acme Limited", "Amend the name to Acme Ltd"),
  )
  expect changes_in(first).size == 1 and changes_in(repeat) == changes_in(first)
}

test "an everyday verb that names nothing insured makes no change" {
  expect labels(each("Please include the photos", "Please delete the old spreadsheet")) == []
}

test "a first name that's also a filler word tells one person from another" {
  request = each("Add _", "Could you add _ as a driver", "Please change the driver to _")
  listed = ["Will Jones", "Reg Jones", "Jones"].flat_map(name => labels(request.replace("_", name)))
  expect listed.map(label => "{label.cut(':').1 else ""}")
    == [" will jones", " reg jones", " jones"]
  expect labels("Will you add Jo, who will collect it") == ["add: jo who collect"]
}

test "different changes are kept apart" {
  sentences = [
    "Change the limit from 1m to 2m",
    "Change the limit from 2m to 1m",
    "Change the excess from 1m to 2m",
    "Raise the limit by 1m",
    "Raise the limit to 1m",
    "Lower the limit by 1m",
    "Raise the public liability limit to 1m",
    "Raise the employers' liability limit to 1m",
    "Change the address to Rose Cottage, LS1 4AB",
    "Change the address to Ivy Cottage, LS1 4AB",
    "Add AB12 CDE",
    "Add AB12 CDF",
    "Remove AB12 CDE",
  ]
  expect Set.of(sentences.flat_map(sentence => labels(sentence))).size == sentences.size
}

test "each vehicle in a list is a change, with its own date if it has one" {
  expect labels("Add AB12 CDE and XY34 ZZZ") == ["add vehicle: AB12CDE", "add vehicle: XY34ZZZ"]
  expect dates_asked("Add AB12 CDE and XY34 ZZZ from 1 March") == [march(1), march(1)]
  expect dates_asked("Add AB12 CDE from 1 March and XY34 ZZZ from 5 March") == [march(1), march(5)]
}

test "the date that's asked for is told from the others" {
  sentence = each(
    "Add Jo (12/05/1990) from 1 March until 5 March",
    "Further to my email of 4 January, please add Jo on 1 March",
    "Please add Jo today, to start on 1 March",
    "Add Jo, who joins on 22 February, with effect from 1 March",
  )
  expect dates_asked(sentence) == [march(1)]
  expect dates_asked("Add Jo, born 1 March") == [:not_given]
  expect dates_asked(each("Add Jo on 1 March or 5 March", "Add Jo from renewal")) == [:unclear]
}

test "a clause has to say what to change" {
  expect labels(each("Please add it", "Please update your records", "Please include the invoice"))
    == []
  expect labels("Please add a vehicle") == ["add vehicle"]
}

test "a loosely worded date isn't taken for no date" {
  when = each(
    "in March",
    "in two weeks",
    "at renewal",
    "next week",
    "from 1-5 March",
    "from the first of March",
    "from the end of March",
  )
  expect dates_asked("Add Jo {when}") == [:unclear]
  expect dates_asked(each("Add April Roe", "Add cover for May Roe", "Add 12 May Street"))
    == [:not_given]
}

test "putting on cover is adding, and taking off is removing" {
  expect labels("Please put AB12 CDE on cover and take XY34 ZZZ off")
    == ["add vehicle: AB12CDE", "remove vehicle: XY34ZZZ"]
  expect labels(
    each("Please put AB12 CDE on hold", "Please take Friday off", "Please swap them over")
  ) == []
}
