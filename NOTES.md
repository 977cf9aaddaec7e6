# Notes

## Open questions
None.

## Rules that must always hold
Those about a request hold as far as its English is read correctly. README.md lists the wording
that's known to be misread, under "Wrong answers with no warning".

1. Text that's marked as quoted, or that follows a known forward marker, never creates an
   endorsement, even on the marker's own line. Stripping quotes removes no other text.
2. A request is listed once, with the earliest message that asked for it and every later message
   that repeated it. `--since` leaves it out only if all of those are old.
3. An endorsement takes effect on the date that its earliest message was read as asking for, or on
   that message's own date if there's none. That's never part of a longer timing phrase, or the last
   day of a period of cover. A later repeat never moves it, and only a row of the register can.
4. Nothing is dropped. A message that names no policy on the book is reported, and a request that's
   found but makes no endorsement is shown, whether its registration, its heading or its wording
   keeps it off the list. With `--since`, an old message may only be counted.
5. Two requests that are read as changing something to different values are never listed as one.
6. Two requests that each give a driver's name, or each a birth date, in their own sentence or the
   next, are never one entry with no Check line if those differ.
7. A vehicle isn't listed as added or removed when its registration is set apart, and only says
   which car a driver uses.
8. One of README.md's courtesies at either end of a request never changes what's listed as its
   change, and a name, an address or a value that can be told from a courtesy never loses a word.
   Where the same words may be either, they stay.
9. Only the first cell of a row of the book is ever a policy.
10. No row of the register is ever lost, and no cell changes but an undecided row's Last, even if a
    run is cut short.
11. A decision never settles a request dated outside its First and Last.
12. Running again on the same mail gives the same report and register, and `--since` never changes
    what's written to the register.

## Other rules
**The book**
- A cell ends at a comma, a semicolon, a tab or a line end. Blank rows and `#` rows are skipped.
- A cell's opening double quote may follow spaces, and a doubled quote doesn't close it. If nothing
  does, the book is refused with the line where the cell began. In a `#` row, a quote that doesn't
  close at a cell's end is just text.
- A number has to have a digit. A first row without one is a heading, and any other is an error.
- Numbers match in any case, and with spaces, hyphens, slashes or nothing between their parts, but
  never inside a longer number.

**The mailbox**
- A message that's cut off, and so marked as damaged, is still read as far as it goes.

**HTML**
- A line that's all struck out leaves no gap.
- A paragraph that's all of a table's cell is read as just its text. A cell with more keeps its
  paragraphs.

**Quotes and forwards**
- Text inside an HTML blockquote is quoted.
- The forward markers are the "Forwarded message", "Forwarded by", "Original Message" and "Ann
  wrote" banners with their dashes, "Begin forwarded message:", a From/Sent/Subject block in any
  order, a From/Sent/To block with no other text inside it, and an "On …, Ann wrote:" or a line of
  just "Ann wrote:" that isn't followed by a quote. A marker that's itself quoted doesn't count, and
  nor does a sentence that only mentions one.
- An "On …, Ann wrote:" is the sender's own text if it says "please" or asks for a change. It may be
  wrapped over two lines, if the first begins with a date and is no sentence.
- Text after a marker on its line counts as below it, and text before it is the sender's own. A
  non-breaking space in or after a marker counts as a space.
- After the sender's text on a line, "On …, Ann wrote:" is a marker only if it has an address, or
  follows a full stop and has a time or a year.
- An attached message is forwarded text. Past 20 levels of those, the message is marked as damaged.
- The warning about a forward with no known marker needs a request on a known policy. Its subject's
  prefix may be in any case.

**Requests**
- A request asks to add, remove, change, raise, lower or replace something. A sentence that's
  recognized as a statement, a refusal or a question about such a change, or as a cancellation,
  makes no endorsement, and is shown.
- A sentence of the sender's with "driver", "drivers", "driving", "covered", "insured", "limit" or
  "excess" is shown, unless it's a request, or gives one its details or its date. Naming a request's
  policy or its end date isn't giving those. Small print isn't shown, and nor is a subject that's
  only a title.
- A sentence that may withdraw a request is shown above a forward, as it is above a quote.
- Two requests in one sentence need no comma or "and" between them.
- A request is paperwork if that's what it changes ("raise an invoice for the van") or adds to ("add
  the van to the invoice"). One that also names something insured to change is an endorsement.
- Copying someone in is no paperwork if the request says "driver".
- Paperwork, and any other request that's kept off the list, is shown even if it's quoted or
  forwarded, unless some sender's own words already show it.
- Small print that names no policy or vehicle is passed over. That's a sentence about a "sender", a
  "recipient" or unsubscribing, or with both "received" and "error", unless it asks to change
  something other than the mail or the reader's own settings.
- Any sender can make a request, so the broker's own "please add" to an insurer counts as one.
- A subject counts as a request only if the body has none, and the message is no reply or forward.
  An automatic reply, a bounce, a receipt and a recall count as replies. A sender's own subject is
  shown if it asks for something that the body doesn't.
- Vehicles that are added or removed are told apart by their British registrations, and each is an
  endorsement. Other changes are the same if their words are, apart from the date, politeness and
  common synonyms. Two drivers in one clause are one endorsement.
- A registration beside a person ("Jo Roe, AB12 CDE") is a detail, as one in brackets is.
- A whole list of registrations after "not", "leaving" or "the new one is" keeps a removal off the
  list, as a single one does.
- Several vehicles are listed only as far as there's nothing but description between them: words
  with a capital, colours and the like. If the list has more, as in "AB12 CDE, XY34 ZZZ stays on" or
  "AB12 CDE and Jo Roe", its sentence is shown.
- A new date is known by its day, however it's written. In "change the renewal date from 1 March to
  1 April", neither is the effective date.
- A request that gives no new value takes an amount of money or a postcode from the sentence on
  either side. It takes "It is now…" even if it says whose or which vehicle's value it is.
- A resend's next sentence is compared with the first request's and with each earlier resend's, and
  its Check line quotes that sentence. Small print, and a signature below a sign-off, don't count. A
  quote is marked only if it's the first with its sentence, and an earlier request had one.
- Small words count where they're plainly part of a value: "Flat A", "Mr A Smith", "12 New Road",
  "Park Drive", "under 25" and "to £250 from £500".
- A month with a capital may be part of a driver's name, as a weekday or a small word may. A weekday
  after "on" is still timing. With no "driver" in the request, or as its sentence's first word, a
  small word counts only if it's a common name too.
- An amount with no currency sign is in pounds, so "$500" and "€500" are other values.
- Changes with the same details are told apart by a note before the colon, which doesn't depend on
  the rest of the mail: "(in $)", "(to van)", "(old value last)", or "(as a date)" for a new date
  such as "2 weeks time".
- "Change the start date to 1 March", with nothing else named, makes no endorsement, and is shown.
- A vague reminder above a quote of the full request, such as "could you add the van?", is a repeat.
  One that has the quote's words the other way round ("from Roe to Lee"), or asks for the quote's
  old value, is a new request.
- Endorsements are listed by policy, and then by their earliest message. Those of one message are
  in the order that the file first asks for them.
- In doubt, two requests are listed apart, since a handler can see a double in the list, but can't
  see a change that was merged away.
- A resend's birth date, kind of vehicle or small word is compared with that of each earlier request
  or quote in its entry. A quote is marked only if it's the first to give its own. The kinds are
  van, car, lorry or truck, and motorbike or motorcycle, and only count with no registration.
- If one message has two requests that differ only in those ways, the second is shown, unless it's
  only quoted and some message makes it.
- A birth date is one that's called so, or a date 15 or more years back that stands by itself ("Jo
  Roe (12/05/1990)"). A driver's request with none takes those in the sentences around it, as far as
  the next request on either side.
- A second raise, or any change with the same verb, doesn't count as undoing one that asks for an
  earlier day.

**Courtesies**
- Courtesies are also left out of a sentence that gives a request its details, of a subject and of a
  quote. A sentence of nothing but courtesies gives no details.
- What follows them is read as if it began the sentence, so "Hi Sam - add Jo" is a request. A line
  that has a request after its courtesies begins a sentence, and is no sign-off.
- Timing is read in the whole sentence, so "as discussed yesterday" asks for no date. But a courtesy
  doesn't hide the timing before it: "on the 15th thanks" is unclear, as "on the 15th" is.
- A day after a closing courtesy with no name (", thanks tomorrow") is a remark's too.
- A name that goes with a courtesy has up to about four words, and no digit. Before a request it has
  to follow with no punctuation, so "Hi, Stock, please" keeps its heading. At a sentence's end a
  comma may come between: "Kind regards, Ann".
- A "please", "can you" or "could you" goes with a closing one: "and please send the certificate".
- A lone word stays if "him", "her" or the like may stand for it, or if the driver is only named in
  another sentence. One before a colon or a dash always stays.

**Policies**
- A request is for each policy that its own clause names. Failing that, it's for the one in its
  sentence, its paragraph, the sender's text and the subject, or the quoted text, in that order. If
  the first of those to name any names several, or one that's not on the book, it's reported.
- Any code that stands where a policy would, as in "add the van to FLT-7788", is taken for one
  that's not on the book, unless the clause names a policy too. Digits alone need the word "policy".
- A clause's policies have to be named together ("to MOT-1001 and MOT-1002"), or each after its own
  registrations. Otherwise it's reported, as "add Jo to MOT-1001 and Al to MOT-1002" is.

**Dates**
- A message's date is the day in its Date header, in the sender's zone, or else the mailbox's own
  date for it. A message with neither is reported, and its requests aren't read.
- Messages are ordered by the moment they were sent, and then by their place in the mailbox. A quote
  that's older than the request it matches isn't a repeat, and is reported.
- A repeat that's the first to give a date is marked for checking, as one that asks for another is.
- An entry whose values have different days is unclear, as one whose drivers have is.
- "Now" is the message's day, "as asked", only if its sentence or its list has another day.
- A date with no year is the next such day, unless there was one in the 90 days before the message.
  "Monday" and "next Monday" are both the first Monday after the message.
- The weekday that has to fit a date is one just before or after it: "Monday 2 February", "2
  February (Monday)", "tomorrow (Monday)".
- A number after a day that may or may not be its year makes the date unclear: "1 February, 2019
  model". A two-digit year that would be over ten years ahead is in the 1900s.
- These are unclear too: "from renewal", "31 February", "after 1 March", "1 March or later", "from 1
  Febuary" and "1 February and 1 March respectively".
- A request that waits on something ("when it is sold") is unclear, unless it has a calendar date or
  a starting date too. "When you can" and "let me know when it's done" aren't timing.
- A remark begins at punctuation or at a word such as "and", "as" or "which". Words that only name
  more things ("and Al", "a Ford Transit") go on with the request. In doubt, it's a remark.
- A remark's date makes even "on 3 March" unclear, in every request of its sentence. For a request
  with no date of its own, so does a remark in the sentence that gives its details, and a starting
  date in a nearby sentence or the subject wins over either.
- An absence counts in a remark, another sentence or the subject, and its date is then read as "I'm
  away on 5 March" is. "Holidays", "on annual leave", "out of office" and "away on business from 5
  March" are absences too.
- "Between 10 January and 24 January" in a remark is a remark's date. Elsewhere it's unclear if
  either end names no day ("between 1 March and Easter").
- A list of days whose first has no month is unclear, as such a period is. So is a day that may be a
  period's last ("Monday - 24 January", "until Lee leaves on 24 January"), and a period with a
  hyphen and no spaces ("10 January-24 January").
- Backdating counts in any spelling, unless it's turned down ("no need to backdate it"). It's
  unclear if it gives no day, or one that would be after the message ("backdate it to Friday").
  "Back to" isn't backdating if it leads to a new value, or if something else "goes back to" the
  day.
- An end date is one after "until", "to", "through", "ends", "expires" or the like, even if it names
  no day ("until renewal"). "Until it's sold" counts only in the request's own sentence, and "until
  further notice" never does. A sentence that gives a removal its details counts as its own.
- A removal "today" or "on 10 January" has a starting date, so an end date doesn't make it unclear.
- A time of day, or how long cover lasts ("for two weeks from Monday"), leaves the date as it is.
- "Morning", "afternoon", "evening" or "night" after a day is no part of the change, unless it's in
  a new value or comes before "cover", "only" or a word such as "Lane". "This afternoon" and
  "tonight" are read as "now" is.

**The register**
- Spaces around a row's Policy and Change don't count.
- A request's day is its message's date, so First needn't be the day of the first message if senders
  are in different zones.
- The heading has to be exact, as far as Decision. A file that has only blank rows is a new
  register. A row is blank if its first eight cells are, and may leave off Decision.
- A date is 2027-02-01, 01/02/2027 or 1/2/2027, and is always written the first way. Only Effective
  may be `unclear`, in any case. A row whose Last is before its First covers nothing.
- A file that isn't UTF-8, or has a year of two digits (01/02/27), is refused with its line.
- A new file has a byte order mark and CRLF. An old one keeps its bytes, but for each Last that
  moves.
- A policy that a spreadsheet would change (007123) is written after a `'`, as a formula is. That
  mark is left out when the cell is read.
- The register is saved before the report is printed, so there's no report if it can't be opened or
  saved. Runs on one register take turns.
- When the first message is checked as a resend, its line comes just before those of the resends.
  Then come "The register has" or "First asked on", "isn't covered" and "May be the same as".

**Old mail**
- An entry with any new mail is printed even if it's settled.
- No Check line says that an old message is under TO LOOK AT.
- A new quote of an old request is a repeat, and not one that "no earlier message makes".

**Doubles**
- An entry is earlier than another if it would be listed above it, with nothing settled or old.
- The verb is a change's first word, and its words are those between spaces after its first colon.
