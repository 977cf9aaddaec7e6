// Puts | between sentences and || between paragraphs.
fn outline(body: Str) -> Text {
  split(body.lines()).map(each => each.map(piece => piece.text).join(" | ")).join(" || ")
}

test "wrapped lines are joined, and split again at full stops" {
  expect outline("We have a\n  van. Can you\nadd it? Good!\n\nAnn")
    == "We have a van. | Can you add it? | Good! || Ann"
  expect outline("Add Mr. J. Roe to no. A-1 on Mar. 1. Add Unit B. Please hurry")
    == "Add Mr. J. Roe to no. A-1 on Mar. 1. | Add Unit B. | Please hurry"
}

test "a greeting, a sign-off and a new request don't need a full stop" {
  expect outline("Hi Sam\nwe need Jo added\nRemove Al\nKind regards\nAnn")
    == "Hi Sam | we need Jo added | Remove Al || Kind regards Ann"
}

test "what follows a colon belongs to it" {
  expect outline("Add this van:\n\nFord\nAB12 CDE\n\nIt's red")
    == "Add this van: Ford AB12 CDE || It's red"
  expect outline("Add these:\n- AB12 CDE.\n\n- XY34 ZZZ") == "Add these: AB12 CDE; XY34 ZZZ"
}

test "an item that asks for something is a sentence of its own" {
  expect outline("On A-1:\n1. add Jo\n\n2) remove Al") == "On A-1: | add Jo | remove Al"
}

test "a mail program's own lines are kept out of the sentences" {
  expect outline("Add Jo\nOn 4 Jan 2027, Ann\n<ann@example.com> wrote:\nand Al")
    == "Add Jo || and Al"
  expect outline("From: Ann\nSubject: Van\nwe need it added")
    == "From: Ann || Subject: Van || we need it added"
}

test "the name above a quote is no part of the paragraph before it" {
  line = each("Ann Lee wrote:", "ann@x wrote:", "Ann J. Lee <ann@x> wrote:")
  expect outline("Add the van\n{line}") == "Add the van || {line}"
  expect outline("Add it from\nMonday, as Al wrote:") == "Add it from Monday, as Al wrote:"
}

test "a heading ends the list above it" {
  expect outline("On A-1:\n- add Jo\nOn B-2:\n- add Al") == "On A-1: | add Jo || On B-2: | add Al"
}

test "a time of day that's wrapped onto a line of its own is no greeting" {
  time = each("morning", "afternoon")
  expect outline("We need Jo added tomorrow\n{time}\nand Al too")
    == "We need Jo added tomorrow {time} and Al too"
}
