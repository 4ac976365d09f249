# Notes

README.md says how the program reads a message, and its Limits gives the known cases in which the
program falls short of a rule here. The files in src/ cite the numbered rules.

## Rules that must always hold
1. The queue is in the order in which the filings arrived at the office's server. A Date never moves a
   filing, and no stamp or greeting that an outside sender writes makes theirs earlier. Neither a scan
   nor delivery by LMTP changes its time, however many it has and however long they take. The server's
   own machine is trusted.
2. Two filings that arrive in the same second stay in the order of the export, whichever comes back
   from its scan first.
3. A message with no stamp from the office's server, or whose stamp can't be read, is never queued.
   It's always listed as held, with the reason, whatever the corrections say.
4. Any two queued filings that share a parcel are both in that parcel's flagged group.
5. Every message is listed just once: queued, held or set aside. That includes a duplicate, and one
   that's marked as deleted.
6. What a message quotes, with `>` or in an HTML quotation, never changes whether it's queued, its
   parcel, its grantors or any filing's flags.
7. Where a flowed message was wrapped never changes the report.
8. A queued filing says `see held` just when a held message names one of its parcels, or has such a
   number in a refused value.
9. When formats are given, every queued number fits one of them, even if the clerk typed it, and the
   formats never refuse a number that fits.
10. Corrections never change a message's time or the order of two filings that stay queued.
11. A parcel or a sender never takes more than 40 printed columns in the queue or the groups.

## Other rules

### Stamps
- The office's stamp is a Received field that says `by` and a `--server` name, in any case. If that's
  only inside a comment, or the field's parentheses or quotes don't balance, the stamp is unreadable.
  All mail passes the office's server, so the topmost stamp in its name is taken to be real.
- A stamp's date needs a day, a month, a year, a time and a known zone, and nothing after them but a
  comment. If two different dates follow semicolons after the office's name, even in a comment or
  quotes, the stamp is unreadable.
- A stamp records the server's own address in one of these forms: `from GREETING (NAME [ADDRESS])`,
  `from [ADDRESS] (HELO GREETING)`, `from NAME ([ADDRESS] HELO GREETING)` and
  `from NAME (HELO GREETING) (ADDRESS)`, also with `EHLO`, `LHLO` or `helo=`.
- Any other address before the last `by` ahead of a stamp's date is an outside one, whatever the
  stamp's form, and outweighs the server's own. Only a greeting in the first form is passed over, when
  ADDRESS is the server's own.
- `with LMTP` has to be a stamp's only `with` after the office's name, outside comments and quotes and
  before any `for`. The stamp has to say `by` the office just once.
- A stamp that isn't in the office's name, such as the scanner's, is passed over even if it can't be
  read. But if one below the office's topmost shows an outside address, nothing below it counts.

### Parts, quotations and flowed text
- Every plain or HTML version of a body is read. A message that's attached to another isn't.
- A quotation's type may be in any case, and `gmail_quote` may be one of several classes. It runs to its
  own end tag, past any blockquotes inside it, or else to the end of that body or attachment. It ends
  the line before it. Only such a blockquote is a quotation in HTML.
- In flowed text, a line that ends in a space goes on in the next, and with `delsp=yes` that space is
  dropped. A line that has `>` as its very first character, or is just the signature separator `-- `,
  is never joined to the sender's own lines.

### Labels
- A label begins its line or its cell, apart from a bullet or a number that has no letter. It ends at a
  colon, a tab or the end of an HTML cell. Its case and punctuation don't matter.
- Tabs and HTML cells split a line into cells. A cell that begins with a label, or with `Grantee`, ends
  the field before it. A grantor's label with no colon, or any label behind a `>`, only counts later in
  a row once a parcel or a grantor there has had an answer. So `Date | Grantor | Address` is mere
  headings.
- An answer that fills several cells is shown with ` | ` between them. If it's a parcel number, that
  holds the message.
- A label may have a count, as in `Parcel 1`. If a parcel's label has three digits or more and no
  further letter, as in `Parcel 12-345: also conveyed`, it's refused and holds the message, whatever
  follows it and wherever it is in a row.
- In HTML, two cells that are paired read as a row for each line would. A blank line counts, unless
  it's at the end of the longer cell. A quoted line doesn't, and nor does a cell with no letter or
  digit. A further cell with as many lines, and with no colon or label, adds to the answers.
- If those two cells' counts of lines differ, all their text is one refused value. It gives the reason,
  ahead of the message's other refused values.
- Every different grantor that a message names is listed.

### Parcel numbers
- A parcel number is digits, with any ASCII letters. Spaces, dashes, invisible characters and
  `. / _ : #` are separators, and full-width characters count as ASCII. No other character does,
  so a raised `¹` or a `№` isn't part of a number. Two numbers with only separators between them are
  read as one, and `12-345` and `123-45` are the same parcel.
- A parcel line with no digit, such as `see the attached sheet`, is ignored.
- In HTML, text that's raised, lowered, struck out or hidden is still read. But if it's noticed inside a
  parcel number, or right at either end, the message is held, and `‸` shows where it begins.
- A refused value is the text that a reason would quote, so it includes a label that has a long
  number in it. It isn't listed under `Parcel:`. If a message has several, each is searched by itself,
  and the last gives the reason.
- A value that can't be read keeps that reason, whether or not its letters and digits would fit a
  format.

### Damage
- A message is held as damaged if its parts are cut short or malformed, if its text's transfer
  encoding is broken, or if it has over 10,000 parts or 100 levels of them. A stray header line
  isn't damage. The last message is also damaged if the export ends in the middle of a line.
- Another message may begin inside one if a line in it ends in a whole separator after other
  characters, and is followed by a header field. That reason comes ahead of other damage. A separator
  is whole if it ends in a date in the usual form. One that's looser, such as `From jo@a.example`, only
  counts if the header after it has a Received field.
- Such a line doesn't count in an HTML quotation that's closed, or if it's quoted with `>`, even after
  spaces or before a soft line break. Nor does it in a message's only Date. Flowed text is judged as it
  was typed.

### Corrections
- A correction's label is followed at once by its colon, and has no other spelling, such as `APN`.
  Its `Message:` is only digits, and its `Received:` has to match the report's letter for letter.
- A correction's parcel is read as it would be in a message. So asterisks around it are dropped, and
  a tab can't be a separator. Its repeated parcels and grantors count once, as first spelled.
- If a corrections file has several mistakes, only one is reported.

### The report
- A held message gets one reason: its stamp first, then damage, its parcel and its grantor.
- Control characters are printed as U+FFFD. A parcel or a sender that's too wide as it's printed is
  shortened with `…`, even in a group's heading. Each of a filing's parcels is shortened by itself.
- A filing with several parcels has a row in the group of each that has a rival, which shows that
  parcel alone. `also claimed by` and `May name` apply to each of its parcels, and `May name` gives a
  place only once.
