// The policy and the date of a request that gives none itself.
import ./requests_helpers { findings_in, found, one_of }

test "a request is for the nearest policy" {
  expect found("Add Jo") == ["MOT-1001 add: jo"]
  expect found("Add Jo to HOM-2002") == ["HOM-2002 add: jo"]
  expect found("Add Jo\n\nIt's for HOM-2002", subject: "Driver") == ["HOM-2002 add: jo"]
  expect found("Policy HOM-2002:\n- add Jo\nPolicy MOT-1001:\n- add Al")
    == ["HOM-2002 add: jo", "MOT-1001 add: al"]
  expect found("Add Jo to HOM-2002 and add Al to MOT-1001")
    == ["HOM-2002 add: jo", "MOT-1001 add: al"]
  expect found("Add Jo to HOM-2002 and MOT-1001") == ["HOM-2002 add: jo", "MOT-1001 add: jo"]
}

test "a policy is never guessed" {
  expect found("HOM-2002 is fine.\n\nAdd Jo") == ["no_single_policy: Add Jo"]
  expect found("Add Jo", subject: "Driver") == ["no_single_policy: Add Jo"]
  sentence =
    each("Add Jo to MOT-1010", "Add Jo to policy 778899", "Add Jo to HOM-2002, not MOT-1001")
  expect found(sentence) == ["no_single_policy: {sentence}"]
}

test "a reference where the policy belongs is never passed over for a policy nearby" {
  reference =
    one_of("MOT-10011 | MOT-101 | MOT 10011 | FLT-77 | FLT/2027/88 | PL778899 | 12/AB/3456")
  wording = one_of("""
    Add AB12 CDE to _ | Remove Jo from _ on 1 March | Raise the limit on _ to £2m | _: add Jo
    For _, please change the address to 1 High St | We need Jo added under our _
    """)
  body = wording.replace("_", reference)
  expect found(body) == ["no_single_policy: {body}"]
}

test "a code that's part of a change isn't taken for its policy" {
  body = one_of("""
    Add the camera XR-500 | Change the serial number from SN-1234 to SN-5678 | Add Jo to Unit 12
    Add a tow bar to AB12 CDE | Change the address to 12b High St | Add tools cover up to 15000
    Add Jo to MOT-1001 for job J-4455 | Add Jo to the Ford 2019 | Add Jo on 1 March 2027
    Add Jo to the BMW320 | Add cover for GBP 50000 | Raise the limit on cash 10000
    """)
  expect findings_in(body).requests.map(request => request.policy) == ["MOT-1001"]
}

test "each request gets the date that's nearest to it" {
  expect found("Add Jo. This starts 1 March. Add Al. This starts 5 March.")
    == ["MOT-1001 add: jo on 2027-03-01", "MOT-1001 add: al on 2027-03-05"]
  expect found("Add Jo. This starts 1 March.\n\nAdd Al.")
    == ["MOT-1001 add: jo on 2027-03-01", "MOT-1001 add: al"]
  expect found("Add Jo and remove Al from 1 March")
    == ["MOT-1001 add: jo on 2027-03-01", "MOT-1001 remove: al on 2027-03-01"]
}
