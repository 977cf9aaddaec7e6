# Notes

## Open questions
None.

## Rules that must always hold
1. Text in a quoted reply or a forwarded block never creates an endorsement, wherever its marker's
   line ends.
2. A request is listed once, with the earliest message that asked for it and every later message
   that repeated it. `--since` leaves it out only if all of those are old.
3. An endorsement takes effect on the date the client asked for, or on the date of its earliest
   message if none was given. A later repeat never moves it, and it's never taken from part of a
   longer timing phrase. Only a row of the register can give it another date.
4. No message is dropped. One that names no policy on the book is reported, and a request that makes
   no endorsement is still shown. With `--since`, an old message may only be counted.
5. Stripping quotes only removes a line that's marked as quoted or sits below a forward marker.
6. Two requests that change something to different values are never listed as one.
7. The last day of a period of cover is never listed as the day that it starts.
8. Two requests with different drivers' names or birth dates are never listed as one with no Check
   line.
9. Only the first cell of a row of the book is ever a policy.
10. No row of the register is ever lost, and no cell changes but an undecided row's Last, even if a
    run is cut short.
11. A decision never settles a request dated outside its First and Last.
12. Running again on the same mail gives the same report and register.
13. Adding one of README.md's courtesies to a request never changes what's listed as its change.
14. A name, an address or a value never loses a word for looking like a courtesy. Where the same
    words may be either, they stay, in spite of rule 13.
15. `--since` never changes what's written to the register.
16. A vehicle isn't listed as added or removed when its registration only says which car a driver
    uses.
17. Two drivers named in the sentence after their requests are never one entry without a Check line.
18. A request that's kept off the list, for its registration, its heading or its wording, is always
    shown.

## Other rules
**The book**
- A cell ends at a comma, a semicolon, a tab or a line end. Blank rows and `#` rows are skipped.
- A cell that begins with a double quote, after any spaces, runs to its closing one, over any line
  ends. A doubled quote doesn't close it. If nothing does, the book is refused, with the line where
  the cell began. In a `#` row, a quote that doesn't close at a cell's end is just text.
- A number has to have a digit. A first row without one is a heading, and any other is an error.
- Numbers match in any case, and with spaces, hyphens, slashes or nothing between their parts, but
  never inside a longer number.

**The mailbox**
- If the file doesn't end with a line end, its last message is marked as damaged, and is read as far
  as it goes.

**HTML**
- Text in an s, strike or del element isn't read, and a line that has no other leaves no gap.
- A paragraph that's all of a table's cell is read as just its text. A cell with more keeps its
  paragraphs.

**Quotes and forwards**
- A line is quoted if it begins with `>`, after any spaces, tabs, non-breaking spaces or spaces of
  no width, or is inside an HTML blockquote.
- The forward markers are the "Forwarded message", "Forwarded by", "Original Message" and "Ann
  wrote" banners with their dashes, "Begin forwarded message:", a From/Sent/Subject block in any
  order, a From/Sent/To block with no other text inside it, and an "On …, Ann wrote:" or a line of
  just "Ann wrote:" that isn't followed by a quote. A marker that's itself quoted doesn't count, and
  nor does a sentence that only mentions one.
- An "On …, Ann wrote:" is the mail program's, and isn't read. It's the sender's if it says "please"
  or asks for a change. If it's wrapped, its first line has to begin with a date and be no sentence.
- Text after a marker on its line counts as below it, and text before it is the sender's own. A
  non-breaking space in or after a marker counts as a space.
- After the sender's text on a line, "On …, Ann wrote:" is a marker only if it has an address, or
  follows a full stop and has a time or a year.
- An attached message is forwarded text. Past 20 levels of those, the message is marked as damaged.
- A message is flagged if it has a request of its own on a known policy, its subject begins with
  Fw:, Fwd:, WG: or TR: in any case, and it has no quoted line, marker or attached message. A
  subject such as "[EXT] Fwd:" or "TR :" doesn't count.

**Requests**
- A request asks to add, remove, change, raise, lower or replace something. A statement, a refusal,
  a question about cost or a cancellation makes no endorsement, and is shown to the handler.
- A sentence of the sender's with "driver", "drivers", "driving", "covered", "insured", "limit" or
  "excess" is shown, unless it's a request, gives one its details or its date, or is small print.
  Naming a request's policy, or its end date, isn't giving those. A subject that's a title isn't
  one.
- In a message that quotes or forwards a request, a sentence of the sender's with "not", "n't",
  "cannot", "dont", "no longer", "hold", "scrap", "postpone" or "wrong" is shown, unless it's a
  request or small print. The entry stays.
- A request that depends on the price is listed, with no warning: "If it's under £50, please add
  it".
- A list under a heading that asks the price or says not to is shown whole, with that heading, and
  makes no endorsement. It ends at the first line that's no item of the same kind, or part of one.
- Two requests in one sentence need no comma or "and" between them.
- A request is paperwork if that's what it changes ("raise an invoice for the van") or adds to ("add
  the van to the invoice"). One that also names something insured to change is an endorsement.
- Copying someone in ("add Jo in cc") is paperwork, unless the request says "driver".
- "Change looks fine" and "increase to the limit is fine" are statements, and not commands.
- Paperwork, and any other request that's kept off the list, is shown even if it's quoted or
  forwarded, unless some sender's own words already show it.
- Small print that names no policy or vehicle is passed over. That's a sentence about a "sender" or
  "recipient", unsubscribing, or mail received in error, unless it asks to change something other
  than the mail or the reader's own settings.
- Any sender can make a request, so the broker's own "please add" to an insurer counts as one.
- A subject counts as a request only if the body has none, and the message is no reply or forward.
  An automatic reply, a bounce, a receipt and a recall count as replies. A sender's own subject is
  shown if it asks for something that the body doesn't.
- Vehicles that are added or removed are told apart by their British registrations, and each is an
  endorsement. Other changes are the same if their words are, apart from the date, politeness and
  common synonyms. Two drivers in one clause are one endorsement.
- A registration in brackets, after the policy or in the next sentence is the vehicle that's added
  or removed only if what's asked for is unnamed, a kind of vehicle, or a common make or model.
  Otherwise it's a detail: `remove: jo roe AB12CDE`. So is one beside a person ("Jo Roe, AB12 CDE").
- A removal is shown, and not listed, if its only registration, or its list of them, follows "not",
  "leaving" or "the new one is".
- Several vehicles are listed only as far as there's nothing but description between them: words
  with a capital, colours and the like. If the list has more, as in "AB12 CDE, XY34 ZZZ stays on" or
  "AB12 CDE and Jo Roe", its sentence is shown.
- What something is changed to is part of the change, and isn't its timing, even if it's a length of
  time or a date. A new date is known by its day, or by its words if it names none ("the end of
  March"). In "change the renewal date from 1 March to 1 April", neither is the effective date.
- A request that gives no new value takes one that the next sentence states ("It should be 1
  April"), or an amount of money or a postcode from the sentence on either side.
- A request with no name, registration or new value takes a next sentence in its paragraph that
  begins "His name is", "Her name is", "Name:" or "It is now". A change with no new value does so
  even if it says whose or which vehicle's it is.
- Failing that, its resend "may be a different change" if the next sentence, even in the next
  paragraph, isn't the first request's or another earlier one's. The line quotes that sentence. A
  courtesy, a sign-off, a signature, small print and another request don't count. A quote is marked
  only if it's the first with its sentence, and an earlier request had one.
- Small words count where they're plainly part of a value: "Flat A", "Mr A Smith", "12 New Road",
  "Park Drive", "under 25" and "to £250 from £500".
- In a mixed-case sentence, a small word, a weekday or a month with a capital is part of a driver's
  name where it stands as one: "An Nguyen", "Sunday Okafor", "Minh Do as a driver". A weekday after
  "on", or after the name ("add Jo Friday"), is still timing. With no "driver" in the request, or as
  its sentence's first word, a small word counts only if it's a common name too.
- An amount with no currency sign is in pounds, so "$500" and "€500" are other values.
- Changes with the same details are told apart by a note before the colon, which doesn't depend on
  the rest of the mail: "(in $)", "(to van)", "(old value last)", or "(as a date)" for a new date
  such as "2 weeks time".
- "Change the start date to 1 March", with nothing else named, makes no endorsement, and is shown.
- A vague reminder above a quote of the full request, such as "could you add the van?", is a repeat.
  One that has the quote's words the other way round ("from Roe to Lee"), or asks for the quote's
  old value, is a new request.
- Endorsements are listed by policy, and then by their earliest message. Those of one message are
  in the order that the file first asks for them.
- Two requests are the same if they name the same change to the same policy. In doubt they're listed
  apart, since a handler can see a double in the list, but can't see a change that was merged away.
- A resend is marked as "may be a different change" if it and an earlier request of its entry give
  different birth dates or, with no registration, different kinds of vehicle (van, car, lorry or
  truck, motorbike or motorcycle). So is one with another small word where a name would be, as in
  "add an nguyen" and "add my nguyen". A quote is marked only if it's the first to give that.
- With no capitals to go by, "add an nguyen" and "add nguyen" are one driver, with no Check line.
- If one message has two such requests, the second is shown, unless it's only quoted and some
  message makes it.
- A birth date is one that's called so, or a date 15 or more years back that stands by itself ("Jo
  Roe (12/05/1990)"). A driver's request with none takes those in the sentences around it, as far as
  the next request on either side.
- A request that's only ever seen in a quote or a forward makes no endorsement, and is reported.
- A request that's made again after it was undone is still a repeat, and is marked for checking.
  A second raise, or any change with the same verb, doesn't undo one that asks for an earlier day.

**Courtesies**
- They're also left out of a sentence that gives a request its details, of a subject and of a quote.
  A sentence of nothing but courtesies gives no details.
- What follows them is read as if it began the sentence, so "Hi Sam - add Jo" is a request. A line
  that has a request after its courtesies begins a sentence, and is no sign-off.
- Timing is read in the whole sentence, so "as discussed yesterday" asks for no date. But a courtesy
  doesn't hide the timing before it: "on the 15th thanks" is unclear, as "on the 15th" is.
- A day after a courtesy's name is read where it stands, so "as discussed with Sam yesterday" and
  ", thanks Sam speak tomorrow" are remarks, and make the date unclear. So is ", thanks tomorrow".
- A name that goes with one has up to about four words, and no digit. Before a request it has to
  follow with no punctuation, so "Hi, Stock, please" keeps its heading. At a sentence's end a comma
  may come between: "Kind regards, Ann".
- A "please", "can you" or "could you" goes with a closing one: "and please send the certificate".
- A lone word stays if "him", "her" or the like may stand for it, or if the driver is only named in
  another sentence. One before a colon or a dash always stays.

**Policies**
- A request is for each policy that its own clause names. Failing that, it's for the one in its
  sentence, its paragraph, the sender's text and the subject, or the quoted text, in that order. If
  the first of those to name any names several, or one that's not on the book, it's reported.
- Any code that stands where a policy would, as in "add the van to FLT-7788", is taken for one
  that's not on the book, unless the clause names a policy too. Digits alone need the word "policy".
- A clause's policies have to be named together ("to MOT-1001 and MOT-1002"), or each after its own
  registrations. Otherwise it's reported, as "add Jo to MOT-1001 and Al to MOT-1002" is.

**Dates**
- A message's date is the day in its Date header, in the sender's zone, or else the mailbox's own
  date for it. A message with neither is reported, and its requests aren't read.
- Messages are ordered by the moment they were sent, and then by their place in the mailbox. A quote
  that's older than the request it matches isn't a repeat, and is reported.
- The earliest message decides the date. A repeat that asks for another, or is the first to give
  one, is marked for the handler to check.
- Where a sentence or a list gives its changes different days, each takes its own. One with none
  shares the next day if an "and" joins them ("A and B today"), and is otherwise unclear. So is one
  entry whose drivers or values have different days. A single day covers all of a sentence's
  changes.
- "Now" is the message's day, "as asked", only if its sentence or its list has another day.
- A date with no year is the next such day, unless there was one in the 90 days before the message.
  "Monday" and "next Monday" are both the first Monday after the message.
- A date is unclear if the weekday just before or after it doesn't fit: "Monday 2 February" in 2027,
  "2 February (Monday)", "tomorrow (Monday)".
- A number after a day that may or may not be its year makes the date unclear: "1 February, 2019
  model". A two-digit year that would be over ten years ahead is in the 1900s.
- Timing that isn't read in full as one day is listed as unclear: "from renewal", "31 February",
  "at month end", "a week on Monday", "after 1 March", "1 March or later", "from 1 Febuary",
  "1 February and 1 March respectively".
- So is a request that waits on something ("when it is sold"), unless it has a calendar date or a
  starting date too. "When you can" and "let me know when it's done" aren't timing.
- A remark begins at punctuation or at a word such as "and", "as" or "which". Words that only name
  more things ("and Al", "a Ford Transit") go on with the request. In doubt, it's a remark.
- A remark's date makes even "on 3 March" unclear, in every request of its sentence. For a request
  with no date of its own, so does a remark in the sentence that gives its details, and a starting
  date in a nearby sentence or the subject wins over either.
- In a remark, another sentence or the subject, "from" is no starting word after "away", "holiday",
  "on leave", "closed" or "out of the office", so its date is read as "I'm away on 5 March" is. That
  covers "holidays", "on annual leave", "out of office" and "away on business from 5 March" too.
- "Between 10 January and 24 January" starts on its first day, as "from … to …" does, but in a
  remark it's a remark's date. It's unclear if either end names no day ("between 1 March and
  Easter").
- A period or a list of days whose first has no month is unclear: "10th to 24th January". So is a
  day that may be a period's last: "Monday - 24 January", "until Lee leaves on 24 January". So is a
  period with a hyphen and no spaces: "10 January-24 January".
- Backdating is a starting word in any spelling, unless it's turned down ("no need to backdate it").
  It's unclear if it gives no day, or one that would be after the message ("backdate it to Friday").
  "Back to" a day is backdating, unless it's a new value or something else "goes back to" it.
- An end date is one after "until", "to", "through", "ends", "expires" or the like, even if it names
  no day ("until renewal"). "Until it's sold" counts only in the request's own sentence, and "until
  further notice" never does. A sentence that gives a removal its details counts as its own.
- A removal "today" or "on 10 January" has a starting date, so an end date doesn't make it unclear.
- A time of day, or how long cover lasts ("for two weeks from Monday"), leaves the date as it is.
- "Morning", "afternoon", "evening" or "night" after a day is no part of the change, unless it's in
  a new value or comes before "cover", "only" or a word such as "Lane". "This afternoon" and
  "tonight" are read as "now" is.

**The register**
- A row is for the entry with its Policy and Change, as printed, apart from spaces around them.
- A request's day is its message's date, so First needn't be the day of the first message if senders
  are in different zones. Quotes never count.
- The heading has to be exact, and may have more columns on the right. A file that has only blank
  rows is a new register. A row is blank if its first eight cells are, and may leave off Decision.
- A date is 2027-02-01, 01/02/2027 or 1/2/2027, and is always written the first way. Only Effective
  may be `unclear`, in any case. A row whose Last is before its First covers nothing.
- A file that isn't UTF-8, or has a year of two digits (01/02/27), is refused with its line.
- A request from before a row's First stays unsettled until the handler corrects First.
- A new file has a byte order mark and CRLF. An old one keeps its bytes, but for each Last that
  moves.
- A cell that a spreadsheet would run, or a policy that it would change (007123), is written after a
  `'`, which is left out when it's read.
- The register is saved before the report is printed. If it can't be opened or saved, the exit code
  is 3, and there's no report. Runs on one register take turns.
- When the first message is checked as a resend, its line comes just before those of the resends.
  Then come "The register has" or "First asked on", "isn't covered" and "May be the same as".

**Old mail**
- An entry with any new mail is printed whole, even if that's a quote, and even if it's settled.
- A message is old if its date, as the report prints it, is before the `--since` date. One with no
  date never is.
- An entry that's printed has the date, the messages and the Check lines that it has without
  `--since`, except that no Check line says that an old message is under TO LOOK AT.
- A new quote of an old request is a repeat, and not one that "no earlier message makes".

**Doubles**
- An entry is earlier than another if it would be listed above it, with nothing settled or old.
- The verb is a change's first word, and its words are those between spaces after its first colon.
