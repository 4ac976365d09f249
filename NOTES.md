# Notes

## Open questions
- **Should `Parcel 12-345: also conveyed` flag a rival for 12-345?** We assume not. Its number is in
  its label and its value has no digit, so the line is ignored as a remark, and nothing is refused.
  A message that also has `Parcel: 12-344` is queued for 12-344 alone.

## Rules that must always hold
1. The queue is in the order in which the office's server received the filings. Neither a Date nor
   a forged stamp below the office's own ever moves a filing.
2. Two filings with the same stamp stay in the order of the export.
3. A message with no stamp from the office's server, or whose stamp can't be read, is never queued.
   It's always listed as held, with the reason.
4. Any two queued filings for the same parcel are in the same flagged group.
5. No message is lost or listed twice. Each is either queued or held.
6. What a message quotes, with `>` or in an HTML quotation, never changes whether it's queued, its
   parcel, its grantors or any filing's flags. README.md gives the two exceptions, under Limits.
7. Where a flowed message was wrapped never changes the report.
8. A queued filing says `see held` just when a held message names its parcel, or has its number in a
   refused value.
9. When formats are given, every queued filing's number fits one of them, and the formats never
   refuse a number that fits.

## Other rules
- If several stamps are in the office's name, the topmost counts, since a sender can forge the lower
  ones. So if the server stamps a message twice, as it may around a virus scan, the later time counts.
- All mail passes the office's server, so the topmost stamp in its name is taken to be real.
- The office's stamp is a Received field that says `by` and a `--server` name, in any case. If that's
  only inside a comment, or the field's parentheses or quotes don't balance, the stamp is unreadable.
- A stamp's date needs a day, a month, a year, a time and a known zone, and nothing after them but a
  comment. If two different dates follow semicolons after the office's name, even in a comment or
  quotes, the stamp is unreadable. An unreadable stamp is never replaced by a lower one.
- Only labeled lines in plain text or HTML are read. A filing whose details are only in a PDF or a
  scan is held.
- A label begins its line, apart from a bullet or a number, and ends at a colon, a tab or the end of
  an HTML cell. Its case and punctuation don't matter. Lines quoted with `>` are ignored.
- Tabs and HTML cells split a line into cells. After a parcel or a grantor that has an answer, a cell
  that begins with another label, or with `Grantee`, starts a new field. If the first has no answer,
  such a row is taken for headings, and is ignored.
- An answer that fills several cells is shown with ` | ` between them. If it's a parcel number, that
  holds the message.
- A label may have a count, as in `Parcel 1`. If a parcel's label has three digits or more, as in
  `APN 12-345: 2.5 ac`, a value with a digit holds the message, and any other is ignored.
- In HTML, a blockquote is a quotation if its type is `cite`, in any case, or if `gmail_quote` is one
  of its classes. It runs to its own end tag, past any blockquotes inside it, or else to the end of
  that body or attachment. It ends the line before it, and all that's inside it is ignored. Any other
  blockquote is read, and so is any other element, whatever its class.
- In HTML, text that's raised, lowered, struck out or hidden is still read. But if it begins inside a
  parcel number, or right at either end, the message is held, and `‸` shows where it begins.
- Plain text that's marked `format=flowed` is read as RFC 3676 says. A line that ends in a space goes
  on in the next, and with `delsp=yes` that space is dropped. A line that has `>` as its very first
  character, or is just the signature separator `-- `, is never joined to the sender's own lines.
  Other plain text is read line by line, even where a line ends in a space.
- Every plain or HTML version of a body is read. A message that's attached to another isn't.
- A parcel number is digits, with any ASCII letters. Spaces, dashes, invisible characters and
  `. / _ : #` are separators, and full-width characters count as ASCII. No other character does,
  so a raised `¹` or a `№` isn't part of a number.
- Parcel numbers ignore case and separators, and nothing else. So `012-345` and `12-345` are
  different parcels, `12-345` and `123-45` are the same one, and two numbers with only a space or a
  slash between them are read as one, which then has to fit any formats that were given.
- A number that fits no format is a refused value, so it isn't listed under `Parcel:`. A value that
  can't be read keeps that reason, whether or not its letters and digits would fit.
- A message that names two different parcels is held.
- A parcel line with no digit, such as `see the attached sheet`, is ignored. One with a digit and any
  other character or a word, such as `12-345 and 12-346`, is refused, and holds the message.
- A refused value is the text that a reason would quote, so it includes a label that has a long
  number in it. If a message has several, each is searched by itself, and the last gives the reason.
- A refused value has a number if the number's letters and digits come in a row in it, ignoring
  case, width and all other characters. So `112-34, 5` flags 12-345, and `12-34 (lot 5)` doesn't.
- Every different grantor that a message names is listed.
- A message is held as damaged if its parts are cut short or malformed, if its text's transfer
  encoding is broken, or if it has over 10,000 parts or 100 levels of them. A stray header line
  isn't damage. The last message is also damaged if the export ends in the middle of a line.
- A held message gets one reason: its stamp first, then damage, its parcel and its grantor.
- Every message in the export counts, even a duplicate or one that's marked as deleted.
- Times are printed in UTC, and control characters as U+FFFD. In the queue and the groups, a parcel
  or a sender that's wider than 40 columns is shortened.
