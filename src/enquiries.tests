import ./requests_helpers { found, labels_in, one_of }

const enquiries = """
  How much would it cost to: | Can you give me a quote for the following? | Please do not:
  What would the premium be if we: | Please let me know the cost of these changes:
  Could you quote for these, please: | Please don't do any of the following.
  How much to change it as follows: | We no longer need you to:
  There's no need to: | How much would it cost to make these changes?
  """

// The _ is the heading, # and $ are the items.
const list_layouts = [
  "_\n- #\n- $",
  "_\n\n1. #\n2. $",
  "_\n* #.\n\n* $.",
  "_\n#\n$",
  "Hi Sam,\n_\n• #\n• $\nThanks",
]

test "a list under a question about cost or a refusal is shown whole, and a request beside it is listed" {
  heading = one_of(enquiries)
  items =
    each(("add AB12 CDE from 1 March", "remove Jo Roe"), ("Take Jo off", "Raise the limit to £2m"))
  for layout in list_layouts {
    list = layout.replace("_", heading).replace("#", items.0).replace("$", items.1)
    for (around, others) in [
      ("_", 0),
      ("_\n\nPlease add Lee Wu.", 1),
      ("_\nPlease add Lee Wu.", 1),
      ("_\ncan you add Lee Wu?", 1),
      ("_\nWe also need Lee Wu added.", 1),
      ("_\nPlease do this:\n- add Lee Wu", 1),
      ("Please add Lee Wu.\n_", 1),
      ("Please add Lee Wu\n\n_", 1),
    ] {
      body = around.replace("_", list.trim_suffix(if others == 1 { "\nThanks" } else { "" }))
      (listed, shown) = (found(body)[..others], found(body)[others..])
      expect (body, listed.all(line => line == "MOT-1001 add: lee wu"), shown.size)
        == (body, true, 1)
      expect (body, shown[0].contains("{heading} {items.0}; {items.1}")) == (body, true)
    }
  }
}

test "an enquiry's list is shown whole if it's wrapped, long, or on its heading's line" {
  (body, wording) = each(
    (
      "Can you give me a quote\nfor these?\n- add\nJo Roe\n- remove Al",
      "Can you give me a quote for these? add Jo Roe; remove Al",
    ),
    ("Please do not\n- add Jo", "Please do not add Jo"),
    ("How much to change these:\n- Please add Jo", "How much to change these: Please add Jo"),
    ("Please do not: add Jo, remove Al", "Please do not: add Jo, remove Al"),
    ("How much to:\n- add Jo. Please add Al too.", "How much to: add Jo. Please add Al too."),
    (
      "How much to:" + "\n- add Jo Roe".repeat(50) + "\n- remove Al",
      "How much to: " + "add Jo Roe; ".repeat(50) + "remove Al",
    ),
  )
  expect found(body) == ["unread: {wording}"]
  expect found("1. How much to:\n  - add Jo\n2. Remove Al")
    == ["MOT-1001 remove: al", "unread: How much to: add Jo"]
}

test "a list under an ordinary heading is listed, even if that speaks of a quote or says \"not\"" {
  heading = one_of("""
    Please do the following: | Can you make these changes? | Thanks for the quote, please:
    Please do the following and let me know the cost: | We accept your price for the following:
    Please don't forget to: | If the cost is under £50, please: | These have not been done yet:
    I don't need a quote, so please make these changes: | Quote 1234: | If not:
    How much would it cost? Anyway, please:
    """)
  expect labels_in("{heading}\n- add AB12 CDE\n- remove Jo")
    == ["add vehicle: AB12CDE", "remove: jo"]
  expect labels_in("Please add at the new price:\n- AB12 CDE").size == 1
  expect labels_in("- What's the cost?\n- Add AB12 CDE") == ["add vehicle: AB12CDE"]
}
