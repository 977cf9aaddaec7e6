import time { Date }
import ./book { Book }
import ./dates { Calendar }
import ./drafts

fn clauses_of(sentence: Str) -> Clauses {
  calendar = Calendar { today: Date { year: 2027, month: 1, day: 7 } }
  split(drafts.plain_terms(sentence, Book.parse("MOT-1001"), calendar))
}

fn actions(sentence: Str) -> List<Action> {
  clauses_of(sentence).asking.map(clause => clause.action)
}

test "the ways to ask" {
  sentence = each(
    "Please add Jo",
    "Add Jo",
    "Also add Jo",
    "MOT-1001: add Jo",
    "From 1 March add Jo",
    "Could you please also add Jo?",
    "We'd like to add Jo",
    "I would be grateful if you could add Jo",
    "Please, from 1 March, add Jo",
    "We need Jo added",
    "Can Jo Roe, born 1/2/1990, be added?",
    "Jo should be added",
    "Please can we have this added",
  )
  expect actions(sentence) == [:add]
  expect not clauses_of(sentence).has_others
}

test "speaking of a change isn't asking for it" {
  sentence = each(
    "We have added Jo",
    "I will add Jo and remove Al",
    "We can add Jo, remove Al or both",
    "Please do not add Jo",
    "Please don't add Jo",
    "No need to add Jo",
    "We no longer want to add Jo",
    "We might need to add Jo",
    "Let us know if you would like to add Jo",
    "How much would it cost to add Jo?",
    "Please confirm that Jo has been added",
    "Please cancel my request to add Jo",
    "Change of address",
  )
  expect actions(sentence) == []
  expect clauses_of(sentence).has_others
}

test "a sentence can ask for several things" {
  expect actions("Please add Jo, remove Al and raise the limit") == [:add, :remove, :raise]
  expect actions("We need Jo added and Al removed") == [:add, :remove]
  expect actions("Please add Jo we also need Al removed") == [:add, :remove]
  expect actions("Please add the van to replace the car") == [:add]
}

test "a part that doesn't ask is left out, and noted" {
  clauses = clauses_of(
    each("Add Jo but do not remove Al", "Add Jo and cancel the rest", "Add Jo, we changed staff")
  )
  expect clauses.asking == [
    Clause { verb: "add", action: :add, before: [], asked: [:word("jo")], cue_at: 0, verb_at: 0 },
  ]
  expect clauses.has_others
}

test "a verb's spelling can be a noun's or a street's" {
  expect actions("Please change the address to Flat 2, Lower Road") == [:change]
  expect actions("Please lower our excess") == [:lower]
  expect clauses_of(each("Can I have an update?", "This change is urgent")) == Clauses {}
}

test "a verb that follows a request with no boundary may be no request" {
  sentence = each(
    "Please add a rate increase to MOT-1001",
    "Please add Jo rather than remove Al",
    "Please add Jo as insurers often raise the excess",
    "Please add Jo so we can remove Al later",
    "Please add our new van which we need to insure: AB12 CDE",
    "Please add a van we want added to the policy",
    "We need AB12 CDE added with increased excess",
    "We need AB12 CDE added to MOT-1001 updated schedule to follow",
  )
  expect actions(sentence) == [:add]
}

test "a request that's turned down doesn't ask, whatever comes after the word that does it" {
  refusal = each("We do not", "We don't", "We would never", "We no longer")
  padding =
    each("", " now", " at this stage", ", at this stage,", " think that we", " for the moment")
  for asking in [
    "wish to add Jo",
    "need Jo added",
    "want you to add Jo",
    "find it possible to add Jo",
  ] {
    sentence = "{refusal}{padding} {asking}"
    expect (sentence, clauses_of(sentence)) == (sentence, Clauses { has_others: true })
  }

  expect actions(each("It is no longer possible to add Jo", "Do not, I repeat, add Jo")) == []
}

test "a \"not\" in another part of the sentence doesn't turn a request down" {
  sentence = each(
    "I have not heard back, so we need to add Jo",
    "Al does not drive and we would like to add Jo",
    "Al is not here, but I want Jo added",
    "I have not heard back please add Jo",
    "On policy no. MOT-1001 we need to add Jo",
    "Al is not here, Di is away, we need to add Jo",
  )
  expect actions(sentence) == [:add]
}
