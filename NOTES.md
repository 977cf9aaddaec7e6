# Notes

## Open questions
- **A repeat asks for another date than the earliest message did, or is the first to give one.
  Which counts?** The spec says "the date the client asked for", and also "never the date of a
  later repeat". The earliest message decides, and the repeat is marked for the handler to check.
- **When are two requests the same?** The spec doesn't say. They have to name the same change to
  the same policy. In doubt they're listed apart, since a handler can see a double in the list,
  but can't see a change that was merged away.
- **A request is only ever seen in a quote or a forward,** as when a colleague passes it on. By the
  spec it makes no endorsement, so its message is reported for the handler to read.

## Rules that must always hold
1. Text in a quoted reply or a forwarded block never creates an endorsement.
2. A request is listed once, with the earliest message that asked for it and every later message
   that repeated it.
3. An endorsement takes effect on the date the client asked for, or on the date of its earliest
   message if none was given. A later repeat never moves it.
4. No message is dropped. One that names no policy on the book is reported.
5. Stripping quotes only removes a line that's marked as quoted or sits below a forward marker.
