import ./requests_helpers { all_of, dates_asked, day_in_2027, driver_requests, found, one_of }

// Whatever its timing, the request has to be read just as it is for an ordinary name.
fn expect_like_ordinary(wording: Str, name: Str, ordinary: Str) {
  for timing in ["", " from 1 February", " on Monday"] {
    body = wording.replace("#", timing).replace("_", name)
    expected = found(wording.replace("#", timing).replace("_", ordinary))
      .map(line => line.replace(ordinary.lower_ascii(), name.lower_ascii()))
    expect (body, found(body)) == (body, expected)
  }
}

test "a first name that's a small word or a weekday is read as any other is" {
  wording = one_of(driver_requests)
  for first in all_of("An | My | Do | Chase | Soon | Sunday | Monday | Friday") {
    expect_like_ordinary(wording, "{first} Tran", "Jo Tran")
    expect_like_ordinary(wording, "{first} de Vries", "Jo de Vries")
  }
}

test "any small word in a driver's name is read as a name, once it's past the sentence's start" {
  wording = each(
    all_of(driver_requests).filter(each => each.contains("driver") and not each.starts_with("_"))
  )
  for first in all_of("To | So | Can | Will | Van | Per | In | On | The | Reg | A | Me | April") {
    expect_like_ordinary(wording, "{first} Tran", "Jo Tran")
  }

  for name in all_of("Thi My Tran | My An Tran | Minh Do | An Do | My To | An") {
    expect_like_ordinary(wording, name, "Jo Tran")
  }
}

test "a capital that's no name's leaves the change and its date as they are" {
  body = one_of("""
    Please add Jo Roe as a driver Monday | On Monday Jo Roe needs to be added as a driver
    Please add from Monday Jo Roe as a driver | Please add Jo Roe as a Named Driver On Monday
    Please Add Jo Roe As A Driver On Policy MOT-1001 From Monday | Can Jo Roe be added to drive Monday?
    PLEASE ADD JO ROE AS A DRIVER ON MONDAY | Please add New Driver Jo Roe on Monday Please
    Monday Jo Roe needs to be added as a driver | Please add driver Jo Roe From: Monday To: 1 May
    """)
  expect found(body) == ["MOT-1001 add driver: jo roe on 2027-01-11"]
  request = each(
    "Add the van",
    "Add my son as a driver",
    "Add Jo Roe as a driver",
    "Add AB12 CDE",
    "Add AB12 CDE,",
    "Jo needs to be added",
  )
  signature = each("Ann", "Ann Lee\n0113 496 0000", "Ann Lee, fleet manager")
  expect dates_asked("{request} Monday\n{signature}") == [day_in_2027(1, 11)]
  expect found("Add Jo as a driver and change the address to The Old Mill")[1]
    == "MOT-1001 change address: old mill"
  expect found(each("Please add the Ford Van", "Please add the Van Ford"))
    == ["MOT-1001 add vehicle: ford"]
}

test "a weekday that may be a name is still shown, if its sentence is part of no request" {
  expect found("Add Jo as a driver. Monday Jo starts.")
    == ["MOT-1001 add driver: jo", "unread: Monday Jo starts."]
}

test "a name in the next sentence keeps its first word, even with no \"driver\"" {
  name = one_of("Will Jones | Reg Jones | An Nguyen | Sunday Okafor")
  expect found("Add our new employee. {each("His name is", "Name:")} {name}.")
    == ["MOT-1001 add: employee name {name.lower_ascii()}"]
}
