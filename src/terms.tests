import time { Date }
import ./drafts

fn terms_of(sentence: Str) -> List<Term> {
  drafts.plain_terms(sentence, Book.parse("MOT-1001\n12-03-45"), Calendar {
    today: Date { year: 2027, month: 1, day: 7 },
  })
}

test "registrations and postcodes have one spelling" {
  expect terms_of(each("AB12 CDE", "ab12cde")) == [:registration("AB12CDE")]
  expect terms_of(each("LS12 4AB", "ls124ab")) == [:postcode("LS124AB")]
  expect terms_of("W1A 1AA") == [:postcode("W1A1AA")]
}

test "amounts have one spelling" {
  expect terms_of(each("2.5m", "2.5 million", "2,500,000.00", "2500k")) == [:number("2500000")]
  expect terms_of("0.5m 0.50 0") == [:number("500000"), :number("0.5"), :number("0")]
  expect terms_of("9".repeat(40) + "k") == [:number("9".repeat(40) + "000")]
  expect terms_of("12b 1.2.3.4") == [:word("12b"), :word("1.2.3.4")]
}

test "a date takes its lead-in with it" {
  expect terms_of("add Jo from 1 March please")
    is [:word("add"), :word("jo"), :date(_), :word("please")]
}

test "a policy's number isn't read as anything else" {
  expect terms_of("from 12-03-45 to MOT 1001")
    == [:word("from"), :policy("12-03-45"), :word("to"), :policy("MOT-1001")]
}

test "a number that's not on the book is noticed" {
  expect terms_of(each("MOT-1010", "MOT 1010", "policy no: XYZ/77")).last() == :unknown_policy
  expect not terms_of("the policy: AB12 CDE, 12 High St").has(:unknown_policy)
}

test "any text can be read" (sentence: Text) { _ = terms_of(sentence) }
