# Notes

## Open questions
- **Which stamp is the "first", if several are in the office's name?** We take the first in the
  header, which is the topmost. A server adds its stamp above whatever it was sent, so a sender can
  forge the lower ones, and taking the earliest would let anyone backdate a deed. The cost is that if
  the office's server stamps a message twice, as it may around a virus scan, the later time counts.
- **What does a filing sheet look like?** The spec gives no format. We read labeled lines, such as
  `Parcel: 12-345-678`, from plain text and HTML. A filing whose details are only in a PDF or a scan
  is held.
- **What is the county's parcel format?** Without it, we ignore case and separators, and nothing
  else. So `012-345` and `12-345` are different parcels, `12-345` and `123-45` are the same one, and
  two numbers with only a space or a slash between them are read as one.
- **May one filing convey several parcels?** The spec speaks of "the parcel number", so a message
  that names two different ones is held.
- **Can mail reach the mailbox without passing the office's server?** We assume not. On such a
  message, a forged stamp can't be told from a real one.

## Rules that must always hold
1. The queue is in the order in which the office's server received the filings. Neither a Date nor
   a forged stamp below the office's own ever moves a filing.
2. Two filings with the same stamp stay in the order of the export.
3. A message with no stamp from the office's server, or whose stamp can't be read, is never queued.
   It's always listed as held, with the reason.
4. Any two queued filings for the same parcel are in the same flagged group.
5. No message is lost or listed twice. Each is either queued or held.

## Other rules
- The office's stamp is a Received field that says `by` and a `--server` name, in any case. If that's
  only inside a comment, or the field's parentheses or quotes don't balance, the stamp is unreadable.
- A stamp's date needs a day, a month, a year, a time and a known zone, and nothing after them but a
  comment. An unreadable stamp is never replaced by a lower one.
- A label begins its line, apart from a bullet or a number, and ends at a colon, a tab or the end of
  an HTML cell. Its case and punctuation don't matter. Lines quoted with `>` are ignored.
- Both the plain and the HTML version of a body are read. A message that's attached to another isn't.
- A parcel number is digits, with any ASCII letters. Spaces, dashes, invisible characters and
  `. / _ : #` are separators, and full-width characters count as ASCII.
- A parcel line with no digit, such as `see the attached sheet`, is ignored. One with a digit and any
  other character or a word, such as `12-345 and 12-346`, holds the message. Such a line doesn't
  flag other filings with `see held`.
- Every different grantor that a message names is listed.
- A message is held as damaged if its parts are cut short or malformed, if its text's transfer
  encoding is broken, or if it has over 10,000 parts or 100 levels of them. A stray header line
  isn't damage.
- A held message gets one reason: its stamp first, then damage, its parcel and its grantor.
- Every message in the export counts, even a duplicate or one that's marked as deleted.
- Times are printed in UTC, and control characters as U+FFFD. In the queue and the groups, a parcel
  or a sender that's wider than 40 columns is shortened.
