# Reviews

## 2027-01-07, after `--since`

I ran the built program on about 250 small mailboxes: wordings, dates, pairs of like requests,
replies, forwards, HTML, charsets, odd Date headers and odd books. I tried the register with
decisions, second runs, hand edits, a cut file, a link, and the book or the mailbox in its place,
and `--since` with bad dates and with the register. I found no bug in the register or in `--since`.
160,000 random messages gave no panic. 60,000 messages, a list of 5,000 vehicles and a thread 200
deep each took a second or less. I didn't try a kill, or two runs at once.

Below, the book has MOT-1001, MOT-1002, HOM-2001 and LIA-3001. Messages are plain text, a day apart
from 2027-01-04, and ⏎ is a line end. "No warning" means no Check line and nothing under TO LOOK AT.

### Bugs, worst first

**1. Different drivers, or different addresses, are listed as one, with no warning.**
- Input: #1 "Please add another driver to MOT-1001. His name is Tom Roe." and #2 "Please add another
  driver to MOT-1001. Her name is Jo Bolt."
- Right: two entries, or at least a Check line (rule 8 in NOTES.md). "Add a driver" does give two.
- Got: one entry, `add driver: another`, with #2 as Resent. Neither name is in the report or the
  register, and one `done` settles both, so Jo is never added.
- Likewise with "a temporary driver", "my son as a driver", "our new employee" and "Please add a
  second driver to MOT-1001.⏎Name: Tom Roe".
- Input: #1 "Please change our postal address on HOM-2001. It is now 4 High Street, Leeds." and #2
  the same with "9 Mill Lane, York".
- Right: two entries (rule 6, and README.md lets the new value "be stated in the next" sentence).
- Got: one entry, `change address: postal`, with #2 as Resent. Likewise with the address and its
  postcode as a paragraph below the request, and for "Please change the annual mileage on MOT-1001.
  We now do 12,000 miles." and "… 20,000 miles."

**2. A reply that withdraws or corrects a request passes as a mere quote.**
- Input: #1 "Please add AB12 CDE to MOT-1001 from 1 February." and #2 "Please don't go ahead with
  this." above a `>` quote of #1.
- Right: #2 is under TO LOOK AT. NOTES.md says that a refusal or a cancellation "is shown to the
  handler", as "Please cancel this." is.
- Got: the entry, with #2 as Quoted and no warning, so the withdrawn change gets made.
- Likewise with "Please hold off on this, the sale fell through." and "Sorry, wrong policy. It
  should be MOT-1002."

**3. A refusal or a complaint is listed as a request for that very change.**
- Input: "We dont want XY34 ZZZ removed from MOT-1001.", or "Why would you remove XY34 ZZZ from
  MOT-1001?"
- Right: no endorsement, and the sentence is shown (NOTES.md, Requests), as it is with "don't".
- Got: `remove vehicle: XY34ZZZ`, with no warning.
- Likewise with "I dont need you to add…", "Nobody wants … removed", and "don‘t", "don´t" or
  ``don`t`` before "want" or "need".

**4. A date in a signature, or the policy's own start, becomes the effective date.**
- Input: "Please add AB12 CDE to MOT-1001.⏎⏎Thanks⏎Ann⏎⏎--⏎Acme Ltd⏎Our spring sale starts 1 March!"
- Right: 2027-01-04, since the client asked for no date (SPEC.md, rule 3), or else a warning.
- Got: `2027-03-01, as asked`, with no warning, and the report doesn't print the sentence that gave
  it. The van is off cover for eight weeks.
- Likewise, "Please add AB12 CDE to MOT-1001. Our cover runs from 1 June 2026 to 31 May 2027." and
  "Please add AB12 CDE to MOT-1001.⏎⏎Policy start date: 01/06/2026" give `2026-06-01, as asked`.

**5. A change is listed on the one policy that the client ruled out.**
- Input: "Please add AB12 CDE to the fleet policy, not MOT-1001."
- Right: no endorsement on MOT-1001. It's reported as having an unclear policy, as "to MOT-1001, not
  MOT-1002" is.
- Got: `MOT-1001  add vehicle: AB12CDE`, with no warning. Likewise with "instead of MOT-1001" and
  "rather than MOT-1001".

**6. A request that's made again after it was undone isn't always marked.**
- Input: #1 "Please add Jo Roe as a driver on MOT-1001.", #2 "Please remove Jo Roe from MOT-1001."
  and #3 the same as #1.
- Right: "#3 may be a new request, as it follows the change in #2" (NOTES.md, Requests).
- Got: #3 is a plain Resent, with no warning, so the report reads as if Jo ends up off the policy.
- Likewise for adding AB12 CDE, then "Please replace AB12 CDE with XY34 ZZZ on MOT-1001.", and then
  adding AB12 CDE again.

**7. Text below a request is taken into its change, so a resend is listed twice.**
- Input: #1 "Please raise the limit on LIA-3001 to £2m⏎Ann" and #2 "Please raise the limit on
  LIA-3001 to £2m."
- Right: one entry, `raise limit: 2000000`, with #2 as Resent (rule 2).
- Got: that entry and `raise limit: 2000000 ann`, though with "May be the same as".
- Likewise, "Please add Jo Roe as a driver on MOT-1001⏎Ann Lee⏎Acme Ltd" is `add driver: jo roe ann
  lee acme limited`, and "Please add AB12 CDE to MOT-1001. 2 drivers will use it." is `add driver:
  AB12CDE 2 use`, with no vehicle added.

**8. An amount of money is taken for a policy.**
- Input: a book of 100000 and 500123, the subject "Policy 500123", and "Please raise the limit to
  £100000."
- Right: `500123  raise limit: 100000`.
- Got: `100000  raise limit`, on another client's policy. The only Check line says that it gives no
  details.

**9. An "On …, Ann wrote:" that's wrapped over three lines isn't a marker.**
- Input: the subject "Re: Van", and "Noted.⏎⏎On 4 Jan 2027 at 10:00, Ann
  Lee⏎`<ann@acme.example>`⏎wrote:⏎⏎Please add AB12 CDE to MOT-1001 from 1 February."
- Right: no endorsement (rule 1: "wherever its marker's line ends"). Over two lines it makes none.
- Got: an endorsement of the replier's own, with no warning.

### Known gaps that could hurt, for the owner to decide

README.md or NOTES.md names each of these. I tried them, and none gives a warning.
- **A second request is lost.** "Please add AB12 CDE to MOT-1001." followed by "Please do the same
  for MOT-1002." or "Jo will use it too." lists only the first. So does "add AB12 CDE, Jo Roe".
- **A wrong date is "as asked".** "As per your quote from 22 December, please add…" gives
  2026-12-22, ", I'm in Spain from 5 March" gives 5 March, and ", licence valid from 01/06/2015"
  gives 2015. "As discussed with Sam and Pat yesterday" backdates it a day, and "thanks Sam
  tomorrow" delays it one. "From tomorrow, 8 January", sent on the 4th, gives the 8th.
- **A condition is ignored.** "Do this when it arrives." and "If it's under £50, please add…" leave
  the request listed from the message's date.
- **`--since` hides a withdrawal.** #1 asks, #2 says "Please ignore my request…", and #3 quotes #1.
  If only #3 is new, the entry is printed as open, and there's no sign of #2.
- **A forward makes an endorsement** if its subject is "[EXT] Fwd: Van" and its copied header has
  only From and To.
- **HTML.** A registration with a line-through style is still added. An `<s>` that's never closed
  loses the requests after it.
- **A name loses a word.** "Per Olsen should be added" is `add: olsen`, and "Hi Tran should be
  added" is `add: tran`.
- **A mailbox that's cut at a line's end** loses a "from 1 March" on the next line, and the request
  gets the message's date.

## 2027-01-07, a second look

The code is as it was for the review above, and I've left out what that found. I ran the built
program on about 300 more small mailboxes: messages with several requests or dates, headings and
lists, makes and models, amounts, MIME parts, mbox separators, and a mailbox that's piped or joined
to itself. On a register of 24,000 rows, eight runs at once (ten times) lost no row, and 200 kills
each left the old file or the new one. Thirteen shapes of huge message or mailbox, such as tables of
8,000 rows and 6 MB of pasted base64, each took under a second. Nothing panicked.

The book, the messages, ⏎ and "no warning" are as above.

### Bugs, worst first

**1. A vehicle is taken off cover when the client asked to remove something else.**
- Input: "Please remove Jo Roe from MOT-1001 (AB12 CDE)."
- Right: Jo Roe is removed, as she is with "from the policy for AB12 CDE, MOT-1001", or the sentence
  is shown. The registration only says which car she drives.
- Got: `remove vehicle: AB12CDE`, with no warning, and no entry for Jo.
- Likewise with "Please take my son off policy MOT-1001, registration AB12 CDE.", "Please remove
  business use from MOT-1001 (AB12 CDE)." and "Please remove Jo Roe from MOT-1001. The registration
  is AB12 CDE." With "Please add my wife to MOT-1001 (AB12 CDE).", the car is added and she isn't.
- Input: "Please remove the van from MOT-1001, not AB12 CDE.", "Please remove all vehicles from
  MOT-1001, leaving AB12 CDE." or "Please remove the old van from MOT-1001. The new one is AB12 CDE."
- Right: AB12 CDE stays on cover, and the sentence is shown.
- Got: `remove vehicle: AB12CDE`, with no warning.

**2. One request is given another's date, "as asked".**
- Input: "Please add AB12 CDE and LM56 NOP to MOT-1001 today, and XY34 ZZZ from 1 March."
- Right: 2027-01-04 for the first two, or else unclear (SPEC.md, rule 3).
- Got: `2027-03-01, as asked` for all three, with no warning, so two vans have no cover for eight
  weeks. It's the same with "on 1 February" for "today".
- Likewise, each of these lists its first request from 1 March:
  - "Please add these drivers to MOT-1001:⏎- Jo Roe today⏎- Al Bolt from 1 March"
  - "Please add AB12 CDE to MOT-1001 today and from 1 March, remove XY34 ZZZ."
  - "Please add AB12 CDE to MOT-1001 now, and remove XY34 ZZZ from 1 March."
  - "Please add AB12 CDE to MOT-1001 today⏎From 1 March please remove XY34 ZZZ"

**3. A heading is applied to the request above it.**
- Input: "From 1 February:⏎Please add AB12 CDE to MOT-1001⏎From 1 March:⏎Please remove XY34 ZZZ from
  MOT-1001"
- Right: added on 1 February and removed on 1 March (rule 3), as they are if the requests have
  bullets.
- Got: the dates are swapped, and both are "as asked", with no warning.
- Likewise, "MOT-1001:⏎Please add AB12 CDE⏎MOT-1002:⏎Please remove XY34 ZZZ" gives `MOT-1002  add
  vehicle: AB12CDE`. That message is under TO LOOK AT, but only for the removal.

**4. A list under a refusal or a question about cost makes endorsements.**
- Input: "Please do not:⏎- remove XY34 ZZZ from MOT-1001", or "How much would it cost to:⏎- remove
  XY34 ZZZ from MOT-1001"
- Right: no endorsement, and the sentence is shown (NOTES.md, Requests), as it is on one line.
- Got: `remove vehicle: XY34ZZZ`, with no warning.
- Likewise with "Can you give me a quote for the following?" above a numbered list, and with the
  subject "Add AB12 CDE to MOT-1001" above "How much would this cost?"

**5. The date that the client ruled out, or didn't ask for, is "as asked".**
- Input: "Please add AB12 CDE to MOT-1001 today instead of 1 March.", or "… today rather than from
  1 March."
- Right: 2027-01-04, or else unclear (rule 3).
- Got: `2027-03-01, as asked`, with no warning.
- Likewise, "… immediately, as our new contract starts on 1 March." gives 1 March, "… on 1 March,
  not from 1 February." gives 1 February, and "… from 1 December this year." gives 2026-12-01.

**6. An amount is misread, and different amounts are listed as one.**
- Input: #1 "Please raise the limit on LIA-3001 to £1½m." and #2 the same with "£1m".
- Right: two entries (rule 6), and the first isn't for 1000000.
- Got: one entry, `raise limit: 1000000`, with #2 as Resent and no warning.
- Likewise, "£.5m" is one entry with "£5m", "€1,5m" with "€15m", "by -10%" with "by +10%", and an
  excess "for drivers <25" with one "for drivers >25". "€500.000" is listed as 500.

**7. A vehicle's model is taken for a registration.**
- Input: "Please add our Mercedes C220 CDI, reg AB12 CDE, to MOT-1001."
- Right: one endorsement, since there's one car.
- Got: `add vehicle: C220CDI` as well as `add vehicle: AB12CDE`, with no warning. Likewise with
  "Audi A180 AMG", "Volvo XC60 AWD" and "DAF LF45 van".
- Any word of three letters will do, so "a Mercedes E350 for the director" and "a second Mercedes
  E350 for Jo Roe" are one entry, `add vehicle: E350FOR`, with no warning. The second car is lost.

**8. A second removal isn't marked, though the vehicle was added again before it.**
- Input: #1 "Please add AB12 CDE to MOT-1001.", #2 "Please remove AB12 CDE from MOT-1001.", #3 the
  same as #1, and #4 the same as #2.
- Right: "#4 may be a new request, as it follows the change in #3" (NOTES.md, Requests).
- Got: #3 is marked, but #4 is a plain Resent. A handler who follows the Check lines leaves the van
  on cover.

**9. A date that's asked for is dropped, and the message's is used.**
- Input: "Please add AB12 CDE to MOT-1001. Please note it should start on 1 March (the quote we
  received had an error)."
- Right: 2027-03-01 (rule 3), or else the sentence is shown. It's no small print.
- Got: `2027-01-04, the date of the first message`, with no warning.
- Likewise with "Please remove AB12 CDE from MOT-1001 on 1 December 2025.", and with last year typed
  by mistake: "Please add AB12 CDE to MOT-1001 on 2 January 2026."

**10. A book whose lines end with a bare CR is misread.**
- Input: the book `MOT-1001␍MOT-1002␍`, as a spreadsheet's "CSV (Macintosh)" is saved, and "Please
  add AB12 CDE to MOT-1001."
- Right: the endorsement, or a refusal of the book, as there is of such a register.
- Got: "Names no policy on the book", and exit code 0.

### Known gaps that could hurt, for the owner to decide

These follow from rules in README.md or NOTES.md, and aren't in the list above. I tried them, and
none gives a warning, unless I say so.
- **A change goes on the wrong policy.** "Please change the address on HOM-2001 to 4 High Street and
  add AB12 CDE to our motor policy." adds the van to HOM-2001. "From our other policy" is taken for
  the one that's named, too.
- **Different cover for one vehicle is a plain Resent.** That's "until 12 January" and then "until
  30 January", "for one day" and then "permanently", "third party only" and then "fully
  comprehensive", and two values. "Remove AB12 CDE from the breakdown section" removes the vehicle.
- **A date that isn't known gives the message's.** That's "from 01 / 03 / 2027", "from 01.03",
  "w/e/f 1/3", "at the same time" after a dated request, and "It isn't needed until 1 March."
- **A reply's unmarked quote makes an endorsement** below "At 10:00 04/01/2027, you wrote:", or a
  German header with the subject "AW: Van".
- **Struck-out text is read** if the message has a plain version too, so a van that the client
  crossed out is removed.
- **A father and son may be one driver.** "John Roe" and "John Roe, born 12/05/2005" are one entry.
- **A correction on the day of a `done` is settled unseen.** A resend later on Last's own day that
  asks for another date gets its Check line, but under SETTLED.
