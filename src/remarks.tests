import ./requests_helpers { date_asked, dates_asked, day_in_2027, found, one_of }

test "a remark's date makes the date unclear, unless a starting word gives one" {
  remark = one_of("""
    the MOT runs out on 3 March | MOT due: 3 March | call me tomorrow | it arrives on Friday
    Jo collects it on 22/02/2027 | thanks for yesterday | I am off tomorrow
    send the certificate for MOT-1001 today | on 3 March the lease runs out
    """)
  layout = one_of("""
    please add AB12 CDE_, # | please add AB12 CDE_ and # | please add AB12 CDE_ as #
    please add AB12 CDE_ - # | please add AB12 CDE_ (#) | please add AB12 CDE_; #
    #, so please add AB12 CDE_ | # please add AB12 CDE_ | we need AB12 CDE added_ because #
    """)
  for (own, expected) in [
    ("", "?"),
    (" on 1 February", "?"),
    (" from 1 February", "2027-02-01"),
    (" with immediate effect", "2027-01-07"),
  ] {
    body = layout.replace("_", " to MOT-1001{own}").replace("#", remark)
    expect (body, date_asked(body)) == (body, expected)
  }
}

test "a remark needs no punctuation, and may be in the sentence that gives the details" {
  body = one_of("""
    Add AB12 CDE per your quote of 22 December | Add AB12 CDE at the price quoted yesterday
    Add AB12 CDE which arrives on Friday | Add the van AB12 CDE we collect on Friday
    Add AB12 CDE to MOT-1001 the lease runs out on 3 March
    Add AB12 CDE following our chat yesterday | Add AB12 CDE call me tomorrow
    Add AB12 CDE ready for its service on 3 March
    Please add the van. Its registration is AB12 CDE and the MOT runs out on 3 March.
    """)
  expect date_asked(body) == "?"
  expect date_asked("{body.trim_suffix(".")}. Cover should start on 1 February.") == "2027-02-01"
}

test "a request's own date is kept, however many parts the request has" {
  body = one_of("""
    On 3 March, please add Jo | Hi Sam, on 3 March we would like to add Jo | Add Jo, on 3 March
    Add Jo - 3 March | Add Jo and Al on 3 March | Add Jo as a named driver on 3 March
    Add Jo, aged 25, on 3 March | Add Jo (aged 25) on 3 March | Add Jo and remove Al on 3 March
    Add our van, AB12 CDE, to MOT-1001 on 3 March | Add AB12 CDE, a white Transit, on 3 March
    Add AB12 CDE and the white van XY34 ZZZ on 3 March | Add the following van on 3 March: AB12 CDE
    Add a tow bar and roof rack to MOT-1001 on 3 March | We need Jo and Al added on 3 March
    Change the address to 12 High St, Leeds, LS1 4AB on 3 March, thanks
    Raise the public and products liability limit to £5m on 3 March
    Add Jo on 3 March, born 1 May 1990, and confirm by Friday
    Add Jo as main driver, at 9 am on 3 March | Add our van, white AB12 CDE to MOT-1001 on 3 March
    Please add this van: Make: Ford Reg: AB12 CDE Date: 3 March
    We collect AB12 CDE on 3 March. Please add it. | On 3 March please make these changes. Add Jo.
    """)
  listed = found(body)
  expect not listed.is_empty() and listed.all(line => line.ends_with(" on 2027-03-03"))
}

test "a sentence that begins with a date doesn't lend it to the request before it" {
  rest = one_of("is when the lease ends | suits us for a visit | was the date on your quote")
  expect dates_asked("Add AB12 CDE. {each("3 March", "03/03/2027")} {rest}.") == [:unclear]
  expect dates_asked("Add AB12 CDE. 3 March, please.") == [day_in_2027(3, 3)]
}
