fn spaced(text: Str) -> Text { split(text).join(" ") }

expect spaced("Add MOT-1001/A on 1.3.27, for £2,500.50.")
  == "add mot-1001/a on 1.3.27 , for £ 2,500.50"

expect spaced("We’d like O'Neil's van; don't wait") == "we like oneil van , not wait"
expect spaced("MOT\u{2011}10\u{200b}01\u{a0}-\u{a0}ZOË & co") == "mot-1001 zoë and co"
expect split(" -- ") == []

test "no word is empty or has a space in it" (text: Text) {
  expect split(text).all(word => word != "" and not word.has(' '))
}
