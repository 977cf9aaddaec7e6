# Reviews

## 2027-01-07, after `--since`

I ran the built program on about 250 small mailboxes: wordings, dates, pairs of like requests,
replies, forwards, HTML, charsets, odd Date headers and odd books. I tried the register with
decisions, second runs, hand edits, a cut file, a link, and the book or the mailbox in its place,
and `--since` with bad dates and with the register. I found no bug in the register or in `--since`.
160,000 random messages gave no panic. 60,000 messages, a list of 5,000 vehicles and a thread 200
deep each took a second or less. I didn't try a kill, or two runs at once.

Below, the book has MOT-1001, MOT-1002, HOM-2001 and LIA-3001. Messages are plain text, a day apart
from 2027-01-04, and ⏎ is a line end. "No warning" means no Check line and nothing under TO LOOK AT.

### Bugs, worst first

**1. Different drivers, or different addresses, are listed as one, with no warning.**
- Input: #1 "Please add another driver to MOT-1001. His name is Tom Roe." and #2 "Please add another
  driver to MOT-1001. Her name is Jo Bolt."
- Right: two entries, or at least a Check line (rule 8 in NOTES.md). "Add a driver" does give two.
- Got: one entry, `add driver: another`, with #2 as Resent. Neither name is in the report or the
  register, and one `done` settles both, so Jo is never added.
- Likewise with "a temporary driver", "my son as a driver", "our new employee" and "Please add a
  second driver to MOT-1001.⏎Name: Tom Roe".
- Input: #1 "Please change our postal address on HOM-2001. It is now 4 High Street, Leeds." and #2
  the same with "9 Mill Lane, York".
- Right: two entries (rule 6, and README.md lets the new value "be stated in the next" sentence).
- Got: one entry, `change address: postal`, with #2 as Resent. Likewise with the address and its
  postcode as a paragraph below the request, and for "Please change the annual mileage on MOT-1001.
  We now do 12,000 miles." and "… 20,000 miles."

**2. A reply that withdraws or corrects a request passes as a mere quote.**
- Input: #1 "Please add AB12 CDE to MOT-1001 from 1 February." and #2 "Please don't go ahead with
  this." above a `>` quote of #1.
- Right: #2 is under TO LOOK AT. NOTES.md says that a refusal or a cancellation "is shown to the
  handler", as "Please cancel this." is.
- Got: the entry, with #2 as Quoted and no warning, so the withdrawn change gets made.
- Likewise with "Please hold off on this, the sale fell through." and "Sorry, wrong policy. It
  should be MOT-1002."

**3. A refusal or a complaint is listed as a request for that very change.**
- Input: "We dont want XY34 ZZZ removed from MOT-1001.", or "Why would you remove XY34 ZZZ from
  MOT-1001?"
- Right: no endorsement, and the sentence is shown (NOTES.md, Requests), as it is with "don't".
- Got: `remove vehicle: XY34ZZZ`, with no warning.
- Likewise with "I dont need you to add…", "Nobody wants … removed", and "don‘t", "don´t" or
  ``don`t`` before "want" or "need".

**4. A date in a signature, or the policy's own start, becomes the effective date.**
- Input: "Please add AB12 CDE to MOT-1001.⏎⏎Thanks⏎Ann⏎⏎--⏎Acme Ltd⏎Our spring sale starts 1 March!"
- Right: 2027-01-04, since the client asked for no date (SPEC.md, rule 3), or else a warning.
- Got: `2027-03-01, as asked`, with no warning, and the report doesn't print the sentence that gave
  it. The van is off cover for eight weeks.
- Likewise, "Please add AB12 CDE to MOT-1001. Our cover runs from 1 June 2026 to 31 May 2027." and
  "Please add AB12 CDE to MOT-1001.⏎⏎Policy start date: 01/06/2026" give `2026-06-01, as asked`.

**5. A change is listed on the one policy that the client ruled out.**
- Input: "Please add AB12 CDE to the fleet policy, not MOT-1001."
- Right: no endorsement on MOT-1001. It's reported as having an unclear policy, as "to MOT-1001, not
  MOT-1002" is.
- Got: `MOT-1001  add vehicle: AB12CDE`, with no warning. Likewise with "instead of MOT-1001" and
  "rather than MOT-1001".

**6. A request that's made again after it was undone isn't always marked.**
- Input: #1 "Please add Jo Roe as a driver on MOT-1001.", #2 "Please remove Jo Roe from MOT-1001."
  and #3 the same as #1.
- Right: "#3 may be a new request, as it follows the change in #2" (NOTES.md, Requests).
- Got: #3 is a plain Resent, with no warning, so the report reads as if Jo ends up off the policy.
- Likewise for adding AB12 CDE, then "Please replace AB12 CDE with XY34 ZZZ on MOT-1001.", and then
  adding AB12 CDE again.

**7. Text below a request is taken into its change, so a resend is listed twice.**
- Input: #1 "Please raise the limit on LIA-3001 to £2m⏎Ann" and #2 "Please raise the limit on
  LIA-3001 to £2m."
- Right: one entry, `raise limit: 2000000`, with #2 as Resent (rule 2).
- Got: that entry and `raise limit: 2000000 ann`, though with "May be the same as".
- Likewise, "Please add Jo Roe as a driver on MOT-1001⏎Ann Lee⏎Acme Ltd" is `add driver: jo roe ann
  lee acme limited`, and "Please add AB12 CDE to MOT-1001. 2 drivers will use it." is `add driver:
  AB12CDE 2 use`, with no vehicle added.

**8. An amount of money is taken for a policy.**
- Input: a book of 100000 and 500123, the subject "Policy 500123", and "Please raise the limit to
  £100000."
- Right: `500123  raise limit: 100000`.
- Got: `100000  raise limit`, on another client's policy. The only Check line says that it gives no
  details.

**9. An "On …, Ann wrote:" that's wrapped over three lines isn't a marker.**
- Input: the subject "Re: Van", and "Noted.⏎⏎On 4 Jan 2027 at 10:00, Ann
  Lee⏎`<ann@acme.example>`⏎wrote:⏎⏎Please add AB12 CDE to MOT-1001 from 1 February."
- Right: no endorsement (rule 1: "wherever its marker's line ends"). Over two lines it makes none.
- Got: an endorsement of the replier's own, with no warning.

### Known gaps that could hurt, for the owner to decide

README.md or NOTES.md names each of these. I tried them, and none gives a warning.
- **A second request is lost.** "Please add AB12 CDE to MOT-1001." followed by "Please do the same
  for MOT-1002." or "Jo will use it too." lists only the first. So does "add AB12 CDE, Jo Roe".
- **A wrong date is "as asked".** "As per your quote from 22 December, please add…" gives
  2026-12-22, ", I'm in Spain from 5 March" gives 5 March, and ", licence valid from 01/06/2015"
  gives 2015. "As discussed with Sam and Pat yesterday" backdates it a day, and "thanks Sam
  tomorrow" delays it one. "From tomorrow, 8 January", sent on the 4th, gives the 8th.
- **A condition is ignored.** "Do this when it arrives." and "If it's under £50, please add…" leave
  the request listed from the message's date.
- **`--since` hides a withdrawal.** #1 asks, #2 says "Please ignore my request…", and #3 quotes #1.
  If only #3 is new, the entry is printed as open, and there's no sign of #2.
- **A forward makes an endorsement** if its subject is "[EXT] Fwd: Van" and its copied header has
  only From and To.
- **HTML.** A registration with a line-through style is still added. An `<s>` that's never closed
  loses the requests after it.
- **A name loses a word.** "Per Olsen should be added" is `add: olsen`, and "Hi Tran should be
  added" is `add: tran`.
- **A mailbox that's cut at a line's end** loses a "from 1 March" on the next line, and the request
  gets the message's date.
