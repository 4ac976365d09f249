# Notes

## Rules that must always hold
1. The queue is in the order in which the filings arrived at the office's server. A Date never moves a
   filing, and no stamp or greeting that an outside sender writes makes theirs earlier. Neither a scan
   nor delivery by LMTP changes its time, however many it has and however long they take. The server's
   own machine is trusted.
2. Two filings that arrive in the same second stay in the order of the export, whichever comes back
   from its scan first.
3. A message with no stamp from the office's server, or whose stamp can't be read, is never queued.
   It's always listed as held, with the reason.
4. Any two queued filings that share a parcel are both in that parcel's flagged group.
5. Every message is listed just once: queued, held or set aside.
6. What a message quotes, with `>` or in an HTML quotation, never changes whether it's queued, its
   parcel, its grantors or any filing's flags. README.md gives the exceptions, under Limits.
7. Where a flowed message was wrapped never changes the report.
8. A queued filing says `see held` just when a held message names one of its parcels, or has such a
   number in a refused value.
9. When formats are given, every queued number fits one of them, even if the clerk typed it, and the
   formats never refuse a number that fits.
10. Corrections never change a message's time or the order of two filings that stay queued, and
    never take an undated message off the held list.
11. A parcel or a sender never takes more than 40 printed columns in the queue or the groups.

## Other rules
- The arrival is the topmost of the office's stamps that doesn't show the message coming from the
  server's own machine, or else the lowest. If it, or one of the office's above it, can't be read, the
  message is held. Nothing below it matters. So a backup server's mail is dated by the main one's stamp.
- A stamp shows that if it records the server's own address, and no outside one. Its own is 127.0.0.1
  or ::1, in any spelling. The forms are `from GREETING (NAME [ADDRESS])`,
  `from [ADDRESS] (HELO GREETING)`, `from NAME ([ADDRESS] HELO GREETING)` and
  `from NAME (HELO GREETING) (ADDRESS)`, also with `EHLO`, `LHLO` or `helo=`.
- Any other address before the last `by` ahead of a stamp's date is an outside one, whatever the
  stamp's form. Only a greeting in the first form is passed over, when ADDRESS is the server's own.
- A stamp of the office's with no outside address also comes from its own machine if it says
  `with LMTP` after the office's name. That has to be its only `with` there, outside comments and
  quotes and before any `for`, and it has to say `by` the office just once.
- A stamp that isn't in the office's name, such as the scanner's, is passed over even if it can't be
  read. But if one below the office's topmost shows an outside address, nothing below it counts.
- All mail passes the office's server, so the topmost stamp in its name is taken to be real.
- The office's stamp is a Received field that says `by` and a `--server` name, in any case. If that's
  only inside a comment, or the field's parentheses or quotes don't balance, the stamp is unreadable.
- A stamp's date needs a day, a month, a year, a time and a known zone, and nothing after them but a
  comment. If two different dates follow semicolons after the office's name, even in a comment or
  quotes, the stamp is unreadable. An unreadable stamp is never replaced by a lower one.
- Only labeled lines in plain text or HTML are read. A filing whose details are only in a PDF or a
  scan is held.
- A label begins its line or its cell, apart from a bullet or a number, and ends at a colon, a tab or
  the end of an HTML cell. Its case and punctuation don't matter. Lines quoted with `>` are ignored.
- Tabs and HTML cells split a line into cells. A cell that begins with a label, or with `Grantee`, ends
  the field before it. A parcel's label counts in any cell, and so does a grantor's that has a colon.
  A grantor's with none, or any label behind a `>`, only counts later in a row once a parcel or a
  grantor there has had an answer. So `Date | Grantor | Address` is mere headings.
- In HTML, where a parcel's or a grantor's label has nothing after it in its cell, and that cell and the
  next both have several lines, they read as a row for each line would. A blank line counts, unless
  it's at the end of the longer cell. A quoted line doesn't, and nor does a cell with no letter or
  digit. A further cell with as many lines, and with no colon or label, adds to the answers.
- If those two cells' counts of lines differ, all their text is one refused value. It gives the reason,
  ahead of the message's other refused values.
- An answer that fills several cells is shown with ` | ` between them. If it's a parcel number, that
  holds the message.
- A label may have a count, as in `Parcel 1`. If a parcel's label has three digits or more, as in
  `APN 12-345: 2.5 ac` or `Parcel 12-345: also conveyed`, it's refused and holds the message,
  whatever follows it. So is one that comes later in a row, as after a grantor.
- In HTML, a blockquote is a quotation if its type is `cite`, in any case, or if `gmail_quote` is one
  of its classes. It runs to its own end tag, past any blockquotes inside it, or else to the end of
  that body or attachment. It ends the line before it, and all that's inside it is ignored. Any other
  blockquote is read, and so is any other element, whatever its class.
- In HTML, text that's raised, lowered, struck out or hidden is still read. But if it begins inside a
  parcel number, or right at either end, the message is held, and `‸` shows where it begins.
- Plain text that's marked `format=flowed` is read as RFC 3676 says. A line that ends in a space goes
  on in the next, and with `delsp=yes` that space is dropped. A line that has `>` as its very first
  character, or is just the signature separator `-- `, is never joined to the sender's own lines.
  Other plain text is read line by line, even where a line ends in a space.
- Every plain or HTML version of a body is read. A message that's attached to another isn't.
- A parcel number is digits, with any ASCII letters. Spaces, dashes, invisible characters and
  `. / _ : #` are separators, and full-width characters count as ASCII. No other character does,
  so a raised `¹` or a `№` isn't part of a number.
- Parcel numbers ignore case and separators, and nothing else. So `012-345` and `12-345` are
  different parcels, `12-345` and `123-45` are the same one, and two numbers with only a space or a
  slash between them are read as one, which then has to fit any formats that were given.
- A number that fits no format is a refused value, so it isn't listed under `Parcel:`. A value that
  can't be read keeps that reason, whether or not its letters and digits would fit.
- A message that names two different parcels is held. Only a correction can give a filing several.
- A parcel line with no digit, such as `see the attached sheet`, is ignored. One with a digit and any
  other character or a word, such as `12-345 and 12-346`, is refused, and holds the message.
- A refused value is the text that a reason would quote, so it includes a label that has a long
  number in it. If a message has several, each is searched by itself, and the last gives the reason.
- A refused value has a number if the number's letters and digits come in a row in it, ignoring
  case, width and all other characters. So `112-34, 5` flags 12-345, and `12-34 (lot 5)` doesn't.
- Every different grantor that a message names is listed.
- A message is held as damaged if its parts are cut short or malformed, if its text's transfer
  encoding is broken, or if it has over 10,000 parts or 100 levels of them. A stray header line
  isn't damage. The last message is also damaged if the export ends in the middle of a line.
- A message is also damaged if a line in it doesn't begin with `>`, ends in a whole separator after
  other characters, and is followed by a header field. It's never split there, and that reason comes
  ahead of other damage. A separator is whole if it ends in a date in the usual form. One that's
  looser, such as `From jo@a.example`, only counts if the header after it has a Received field.
- Rules 6 and 7 outrank that. Such a line doesn't count in an HTML quotation that's closed, or if it's
  quoted with `>` after spaces or before a soft line break. In flowed text, it's the lines as typed
  that count. In a quotation that's never closed it does count, as a joined message would be lost there.
- So does rule 1: such a line doesn't count in a message's Date, unless its header has a second Date.
- A held message gets one reason: its stamp first, then damage, its parcel and its grantor.
- Every message in the export counts, even a duplicate or one that's marked as deleted.
- Times are printed in UTC, and control characters as U+FFFD. A parcel or a sender that's too wide
  as it's printed is shortened with `…`, even in a group's heading. Each of a filing's parcels is
  shortened by itself.
- A correction's label is followed at once by its colon, and has no other spelling, such as `APN`.
  Its `Message:` is only digits, and its `Received:` has to match the report's letter for letter.
- A correction's parcel is read as it would be in a message. So asterisks around it are dropped, and
  a tab can't be a separator. Its repeated parcels and grantors count once, as first spelled.
- If a corrections file has several mistakes, only one is reported.
- A filing with several parcels has a row in the group of each that has a rival, which shows that
  parcel alone. Groups with the same earliest filing are in the order of its entry. `also claimed by`
  and `May name` apply to each of its parcels, and `May name` gives a place only once.
