import ./requests_helpers { all_of, date_asked, expect_same, found, one_of }

// However backdating is spelled and wherever it is, the date has to be the one that's expected.
fn expect_backdating(target: Str, expected: Str) {
  for stem in ["backdat", "back-dat", "back dat", "Back\u{2011}dat"] {
    for wording in all_of("""
      ~ed _ | , ~ing _ | and ~e it _ | , and could you ~e the removal _? | (to be ~ed _)
      . Please ~e this _. | . Can you ~e this change _ please? | . It needs ~ing _.
      """)
        + [".\n\nPlease ~e the cover _."] {
      rest = wording.replace("~", stem).replace("_", target)
      body = "Please remove Jo Roe from MOT-1001 {rest}".replace(" .", ".")
      listed = found(body).filter(line => not line.starts_with("unread: "))
      expect (body, listed.size, listed[0].cut_text(" on ").1) == (body, 1, expected)
    }
  }
}

test "backdating gives the date, however it's spelled and wherever it is" {
  (target, date) = each(
    ("to 1 January", "2027-01-01"),
    ("to the 20th of December", "2026-12-20"),
    ("to 01/01/2027", "2027-01-01"),
    ("to yesterday", "2027-01-06"),
    ("to last Friday", "2027-01-01"),
    ("from 1 January", "2027-01-01"),
  )
  expect_backdating(target, date)
}

test "backdating to no day that can be read is unclear" {
  target = one_of("""
    to the date of sale | to the accident | to when she left | to the 1st | to last month
    to two weeks ago | by a week | accordingly | to Friday | to 1 September | until 1 January
    """)
  expect_backdating(target, "?")
}

test "backdating is no part of a change, and doesn't upset a date that's given" {
  body = one_of("""
    Remove Jo and backdate it to 1 January | Remove Jo, back dated to 1 January
    Remove Jo from 1 January. Please backdate this. | Remove Jo on 1 January, backdated
    Remove Jo. This is effective from 1 January, so please backdate it.
    """)
  expect found(body)[0] == "MOT-1001 remove: jo on 2027-01-01"
}

test "backdating that's turned down, or only looks like it, gives no date" {
  rest = one_of("""
    , no need to backdate it | but don't backdate it to 1 January | . Cover cannot be backdated.
    and send the letter back dated 1 January
    """)
  expect date_asked("Please add AB12 CDE to MOT-1001 {rest}") == ""
}

test "\"back to\" a day is read just as \"backdated to\" it is" {
  layout = one_of("""
    Please add AB12 CDE to MOT-1001 _. | Please remove Jo Roe _, thanks. | We need Jo and Al added, _
    Please raise the limit to £2m _ | Please change the address to 4 High St _
    Add AB12 CDE _ and XY34 ZZZ from 1 March | Please add Jo. This should go _.
    """)
  for day in all_of(
    "1 January | the 20th of December | 01/01/2027 | last Friday | 1 March | the 1st"
  ) {
    for back in ["back", "dating back"] {
      body = layout.replace("_", "{back} to {day}")
      expect_same(body, layout.replace("_", "backdated to {day}"))
    }
  }
}

test "\"back to\" isn't backdating where it leads to a value, a policy or a remark's day" {
  (body, line) = each(
    ("Change the renewal date back to 1 January", "change: renewal back 2027-01-01"),
    ("Add AB12 CDE back to MOT-1001", "add vehicle: AB12CDE"),
    ("Going back to Monday's call, please add AB12 CDE", "add vehicle: AB12CDE"),
    ("Add AB12 CDE, the lease goes back to 1 January", "add vehicle: AB12CDE"),
    ("Add AB12 CDE. We pushed the party back to 1 March.", "add vehicle: AB12CDE"),
  )
  expect found(body) == ["MOT-1001 {line}"]
}
