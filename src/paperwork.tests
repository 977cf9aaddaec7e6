import ./requests_helpers { all_of, found, labels_in, one_of }

test "a request that's only about paperwork is shown, and leaves the others as they are" {
  paperwork = one_of("""
    raise an invoice for the premium | raise a VAT invoice for the van AB12 CDE
    raise an invoice and send it to our new address | raise the invoice for MOT-1001
    add the premium to our direct debit | add the extra £120 to our monthly payments
    add it to the direct debit | remove XY34 ZZZ from the invoice | reduce our instalments
    change our bank details | change our standing order | amend the bill | add us to your safe list
    add our address to your contacts | remove me from your mailing list | change our email address
    update my phone number to 0113 496 0000 | add Jo Roe to your address book
    """)
  van = "MOT-1001 add vehicle: AB12CDE"
  expect found("Please {paperwork}.") == ["unread: Please {paperwork}."]
  expect found("Add AB12 CDE. Please {paperwork} tomorrow.")
    == [van, "unread: Please {paperwork} tomorrow."]
  expect found("Add AB12 CDE and {paperwork}.") == [van, "unread: Add AB12 CDE and {paperwork}."]
  expect found("Please {paperwork} today, and add AB12 CDE.")[0] == "{van} on ?"
}

test "a change to the policy is listed, whatever paperwork it mentions" {
  change = one_of("""
    add AB12 CDE | add Jo Roe | add Bill Banks | remove Jo Roe | add Lloyds Bank as an interested party
    add premium breakdown cover | raise the excess to £500 | change our address to 3 Bank St
    add Jo Roe to the list of drivers | change our email and address to 1 High St
    add the premium and AB12 CDE | add Jo Roe (email jo@x) as a driver
    """)
  mention = one_of("""
    please | and confirm the premium | and send an invoice | to save on the premium
    at the quoted premium | by direct debit | , invoice to follow | on MOT-1001 by direct debit
    """)
  before = each("", "The invoice is paid, so ")
  listed = found("{before}please {change} {mention}.")
  expect listed.size == 1 and listed[0].starts_with("MOT-1001 {change.cut(' ').0}")
}

test "a request to copy someone in is shown, and one that only mentions it is listed" {
  copied = one_of("in cc | in CC | to cc | on cc | to the cc list | in bcc | in copy")
  for layout in all_of("""
    Please add Jo _. | Could you add Jo Roe and Al _ on MOT-1001? | We need my wife added _
    Please add Jo _ about AB12 CDE | Please add Jo on MOT-1001 _
    """) {
    body = layout.replace("_", copied)
    expect found(body) == ["unread: {body}"]
  }

  expect found("Please remove Jo from cc.") == ["unread: Please remove Jo from cc."]
  for layout in all_of("""
    Add Jo to MOT-1001 and keep Al _ | Add Jo (_) as a driver | Add AB12 CDE, with Jo _
    Add our 125 cc bike
    """) {
    body = layout.replace("_", copied)
    expect (body, labels_in(body).size) == (body, 1)
  }
}
