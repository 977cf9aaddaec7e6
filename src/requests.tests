import ./requests_helpers { capitalized, findings_in, found, labels_in, one_of }

test "what may be a request, and can't be read, is shown" {
  sentence = each(
    "We have sold the van.",
    "Please cancel that.",
    "Please add it.",
    "Make this effective 5 March.",
    "The limit ought to be £5m.",
  )
  expect found(sentence) == ["unread: {sentence}"]
}

test "pleasantries and small print are passed over" {
  expect found("""
    Hi Sam, thanks for your help today. Any news?

    Ann Lee, 4 Lower Road, Leeds LS1 4AB, 0113 496 0000
    If you have received this email in error, please delete it.
    """)
    == []
}

const lone_requests = """
  add AB12 CDE | remove XY34 ZZZ | add Jo Roe | delete Al Bolt from MOT-1001 | raise the limit to £2m
  change our address to 1 High St | reduce the excess to 250 | replace LM56 NOP with RS78 TUV
  add AB12 CDE and LM56 NOP to MOT-1001 | change the address to 3 Elm Rd, Leeds
  """

test "two requests are read as each is alone, whatever comes between them" {
  (first, second) = (one_of(lone_requests), one_of(lone_requests))
  for gap in ["\n", " ", " - ", " / ", " plus ", " also ", ", ", " and "] {
    for please in ["", "please ", "could you "] {
      body = "Please {first}{gap}{please}{second}"
      expect (body, found(body)) == (body, found(first) + found(second))
    }
  }
}

test "a request is listed, whatever words of small print come with it" {
  request = one_of("""
    add Jo Roe | remove Al Bolt | raise the limit to £2m | change our address to 1 High St
    correct the excess to 250 | remove the trailer
    """)
  words = one_of("""
    our post is being returned to sender | the quote we received has an error
    I'm the wrong addressee | Jo is the recipient | we can't unsubscribe
    """)
  body = each("{words}, so please {request}.", "Please {request}, as {words}.")
  expect findings_in(body).requests.size == 1
}

test "a footer is passed over, even if it asks for something" {
  footer = one_of("""
    If you are not the intended recipient, please remove it from your system and tell the sender
    If you received this in error, please delete all copies and notify us at the address below
    If received in error, please delete this email and call 0113 496 0000
    If you're not the addressee, please remove any copies | To unsubscribe, please change your settings
    If received in error, please remove it from all systems | If received in error, please delete
    Please add the sender to your safe list | Add us to your trusted senders
    Please remove the message if you are not its recipient | Please add ann@x to your safe senders
    """)
  expect found("Add Jo.\n\n{footer}.") == ["MOT-1001 add: jo"]
}

test "a remark on a change is shown, and leaves a request beside it as it is" {
  noun = one_of("change | increase | swap | change to the address | change on MOT-1001")
  remark = "{noun} {one_of("looks fine | seems right | is fine | was wrong | has gone through")}"
  for lead in ["", "Thanks Sam, ", "Great, "] {
    body = capitalized("{lead}{remark}.")
    expect found(body) == ["unread: {body}"]
  }

  expect labels_in("Please add AB12 CDE, {remark}.") == ["add vehicle: AB12CDE"]
}

test "a command is still one, whatever follows its object" {
  body = one_of("""
    Change the name to Good Looks | Change to 4 High St | Change to the address that is on file
    Please change to Good Looks Ltd | Increase to £2m if that is fine
    """)
  expect labels_in(body).size == 1
}
