import ./requests_helpers {
  dates_asked, day_in_2027, expect_same, labels_in, one_of, plain_requests,
}

test "a time of day leaves any request as it is with just its day" {
  request = one_of(
    plain_requests + """
      \nplease remove the van_ from MOT-1001 (AB12 CDE) | please add a driver_. She is Jo Roe
      please add_ Lee Wu as a driver | please add Lee Wu and Jo Roe
      """
  )
  layout = if request.contains("_") { request } else { "{request}_" }
  for time in ["morning", "afternoon", "evening", "night", "in the morning"] {
    for day in [" tomorrow", " from Monday", " from 1 March"] {
      expect_same(layout.replace("_", "{day} {time}"), layout.replace("_", day))
    }
  }

  for time in [" this morning", " this afternoon", " this evening", " tonight"] {
    expect_same(layout.replace("_", time), layout.replace("_", " now"))
  }
}

test "\"this afternoon\" is today beside another day, and a time of day stays in a value or a name" {
  expect dates_asked("Add AB12 CDE this afternoon and XY34 ZZZ from 1 March")
    == [day_in_2027(1, 7), day_in_2027(3, 1)]
  (body, label) = each(
    ("Change the delivery slot to this afternoon", "change: delivery slot afternoon"),
    ("Change the visit date to Monday morning", "change: visit 2027-01-11 morning"),
    ("Change the address from 1 March\nMorning Lane", "change address: morning lane"),
    ("Add Saturday night cover", "add cover: night"),
  )
  expect labels_in(body) == [label]
}
