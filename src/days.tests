import ./requests_helpers { all_of, dates_asked, day_in_2027, one_of }

// Each way to say when, with the day that it means.
const own_days = [
  ("today", 1, 7),
  ("now", 1, 7),
  ("tomorrow", 1, 8),
  ("on 1 February", 2, 1),
  ("from 1 March", 3, 1),
  ("with effect from Monday", 1, 11),
]

// <1> and <2> are two different days. A digit says which of them each change takes, and a ? that
// it's unclear.
const layouts_of_days = """
  112 Add AB12 CDE and LM56 NOP to MOT-1001 <1>, and XY34 ZZZ <2>.
  1122 Add AB12 CDE and LM56 NOP <1> and XY34 ZZZ and RS78 TUV <2>.
  1112 Add AB12 CDE, LM56 NOP and RS78 TUV <1>, and XY34 ZZZ <2>.
  112 Add AB12 CDE and LM56 NOP to MOT-1001 <1> and XY34 ZZZ to HOM-2002 <2>.
  12 Add AB12 CDE <1> and XY34 ZZZ <2>.
  12 Add AB12 CDE to MOT-1001 <1>, and remove XY34 ZZZ <2>. | 12 Add Jo <1> and remove Al <2>.
  112 Add Jo and remove Al <1>, and add Di <2>. | 112 Add Jo and remove AB12 CDE <1> and XY34 ZZZ <2>.
  12 We need AB12 CDE added <1> and XY34 ZZZ removed <2>.
  12 Add these:~- AB12 CDE <1>~- XY34 ZZZ <2> | 12 Please:~- add AB12 CDE <1>~- remove Jo <2>
  1?2 Add these:~- AB12 CDE <1>~- LM56 NOP~- XY34 ZZZ <2>
  12? Add AB12 CDE <1>, XY34 ZZZ <2> and LM56 NOP. | 12? Add Jo <1>, remove Al <2> and add Di.
  ? Add Jo Roe <1> and Al Bolt <2>. | ? Add these drivers:~- Jo Roe <1>~- Al Bolt <2>
  ? Remove Jo Roe as a driver <1>, and Al Bolt <2>.
  """

fn expect_days(layouts: Str, first: (Str, Int, Int), second: (Str, Int, Int)) {
  for layout in all_of(layouts) {
    (takes, some(wording)) = layout.cut(' ') else panic("each layout begins with its days")
    body = wording.replace("<1>", first.0).replace("<2>", second.0).replace("~", "\n")
    expected = takes.bytes.map(take_day => match take_day {
      '1' => day_in_2027(first.1, first.2)
      '2' => day_in_2027(second.1, second.2)
      else => Asked.unclear
    })

    expect (body, dates_asked(body)) == (body, expected)
  }
}

test "where changes are given different days, each takes its own or is unclear" {
  (first, second) = (each(own_days), each(own_days))
  if (first.1, first.2) != (second.1, second.2) { expect_days(layouts_of_days, first, second) }
}

test "a change whose day comes before it takes that day, or is unclear" {
  expect_days(
    """
      12 Add AB12 CDE to MOT-1001 <1> and <2>, remove XY34 ZZZ.
      ?? Add AB12 CDE to MOT-1001 <1>~<2> please remove XY34 ZZZ
      ?1 <2>, please add AB12 CDE, and XY34 ZZZ <1>. | 21 <2>, add Jo, and remove Al <1>.
      ? Add Jo Roe <2> but Al Bolt <1>. | ? add jo roe <2> and al bolt <1>.
      ? <2>, please add Jo, and Al <1>. | 12 Add AB12 CDE <1> and, <2>, XY34 ZZZ.
      """,
    (each("today", "now"), 1, 7),
    ("From 1 March", 3, 1),
  )
  expect_days(
    """
      12 Add these:~- <1>: AB12 CDE~- <2>: XY34 ZZZ | ?? Add these:~<1>: AB12 CDE~<2>: XY34 ZZZ
      ?? Add AB12 CDE and XY34 ZZZ <1> and <2>
      """,
    each(("Today", 1, 7), ("From 1 February", 2, 1)),
    ("From 1 March", 3, 1),
  )
  expect_days(
    """
      12 <1>:~Please add AB12 CDE to MOT-1001~<2>:~Please remove XY34 ZZZ from MOT-1001
      21 <2>:~Please add AB12 CDE~<1>:~Please remove XY34 ZZZ
      """,
    each(("From today", 1, 7), ("From 1 February", 2, 1)),
    ("From 1 March", 3, 1),
  )
}

test "a single day still covers all of a sentence's changes" {
  body = one_of("""
    Add AB12 CDE and XY34 ZZZ and remove Jo from 1 March | From 1 March, add AB12 CDE and remove Jo
    Add AB12 CDE from 1 March and XY34 ZZZ | Add Jo from 1 March and Al from 1 March
    Add AB12 CDE and XY34 ZZZ today, to start on 1 March | Add Jo and Al today, to start on 1 March
    We now need to add Jo and remove Al from 1 March | Add Jo for now and remove Al from 1 March
    Add Jo, who is now 25, and remove Al from 1 March | Today please add Jo from 1 March
    Add Jo from 1 March until 5 March and Al, born 1 May 1990, too
    Add Jo now. Cover should start on 1 March.
    """)
  asked = dates_asked(body)
  expect not asked.is_empty() and asked.all(date => date == day_in_2027(3, 1))
  expect dates_asked("Add Jo now and remove Al") == [:not_given, :not_given]
}

const list_words = """
  AB12 CDE | XY34 ZZZ | to MOT-1001 | to HOM-2002 | and | , | ( | ) | Jo Roe | today | from 1 March
  now | in cc | stays | driver | the van | not | back to | morning | . His name is
  """

test "any run of vehicles, drivers and days is read, and gives no day that it doesn't name" (
  picks: List<u8>,
) {
  choices = all_of(list_words)
  run = picks.map(pick => choices[Int(pick) % choices.size]).join(" ")
  named = [Asked.not_given, :unclear, day_in_2027(1, 7), day_in_2027(3, 1)]
  for layout in ["Please remove _", "We need _ added. He is Tom."] {
    expect dates_asked(layout.replace("_", run)).all(asked => named.has(asked))
  }
}
