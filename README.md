# deed-queue

A county recorder's office takes deeds by email. If two deeds claim the same parcel of land, the law
ranks them by when the office received them, so the order in which they're recorded can decide who owns
it. A message's Date can't settle that, because its sender can write any date there.

deed-queue reads an export of the filing mailbox, and prints the recording queue in the order in which
the office's own mail server received each filing. It groups the filings that name the same parcel, and
flags them for review. A message that it can't date or read is held, with the reason, and the clerk can
then correct it or set it aside.

## From an export to a corrected queue

Run these commands from the project's folder. They use the sample files in examples/.

**1. Build the program.**

    stet build -o tmp/deed-queue

**2. Export the mailbox as an mbox file, and print its queue.** Give the name of the office's mail
server, and the form of the county's parcel numbers.

    tmp/deed-queue --server mail.county.example --parcel-format 99-999-999 examples/filings.mbox

```text
RECORDING QUEUE: 3 filings
#  Received (UTC)       Message  Parcel      Review    From                         Grantor
1  2027-01-04 14:30:05        2  12 345 678  group 1   jo@parklaw.example           Ann M. Lee
2  2027-01-04 14:47:11        3  40-118-002  see held  sam@ruiz.example             Sam Ruiz
3  2027-01-04 15:12:40        1  12-345-678  group 1   closings@acme-title.example  Ann Lee

COMPETING CLAIMS, FLAGGED FOR REVIEW: 1 group
Group 1: parcel 12345678
  #1  2027-01-04 14:30:05  12 345 678  Ann M. Lee
  #3  2027-01-04 15:12:40  12-345-678  Ann Lee

HELD: 1 message
Message 4
  Reason:   no Received stamp from the office's server
  From:     kim@cho.example
  Subject:  Deed
  Parcel:   40-118-002 (also claimed by #2)
  Grantor:  Sam Ruiz
```

**3. Review the report.** `Message` is each filing's position in the export. Message 1 is last in the
queue although its Date says 1 January, because it arrived last. It names the same parcel as message 2,
so both say `group 1`. Message 4 has no stamp from the office's server, so it's held.

`see held` means that a held message names the same parcel, or has its number in a value that was
refused, such as `12-345 (lot 4)`. In the second case the held message has a row such as
`May name:  #1, #3`, with the first place in the queue of each such parcel. The number may be there
only by chance, as part of a longer one.

**4. Write the corrections in a text file.** Suppose the clerk reads the deeds, and finds that message
3 conveys two parcels and that message 1 is a duplicate. The file examples/corrections.txt says so:

```text
Message: 3
Received: 2027-01-04 14:47:11
Parcel: 40-118-002
Parcel: 12-345-678
Grantor: Sam Ruiz

Message: 1
Received: 2027-01-04 15:12:40
Set aside: duplicate of message 2
```

**5. Print the queue again, with the corrections.**

    tmp/deed-queue --server mail.county.example --parcel-format 99-999-999 \
      --corrections examples/corrections.txt examples/filings.mbox

```text
RECORDING QUEUE: 2 filings
#  Received (UTC)       Message  Parcel                  Review                        From                Grantor
1  2027-01-04 14:30:05        2  12 345 678              group 1                       jo@parklaw.example  Ann M. Lee
2  2027-01-04 14:47:11        3  40-118-002; 12-345-678  group 1, see held, corrected  sam@ruiz.example    Sam Ruiz

COMPETING CLAIMS, FLAGGED FOR REVIEW: 1 group
Group 1: parcel 12345678
  #1  2027-01-04 14:30:05  12 345 678  Ann M. Lee
  #2  2027-01-04 14:47:11  12-345-678  Sam Ruiz

HELD: 1 message
Message 4
  Reason:   no Received stamp from the office's server
  From:     kim@cho.example
  Subject:  Deed
  Parcel:   40-118-002 (also claimed by #2)
  Grantor:  Sam Ruiz

SET ASIDE: 1 message
Message 1
  Reason:    duplicate of message 2
  Received:  2027-01-04 15:12:40 UTC
  From:      closings@acme-title.example
  Subject:   Warranty deed, 14 Mill Road
```

Message 3 keeps its time, and now competes with message 2. Message 4 stays held, since no correction
can give a message a time.

## Options and exit codes

- `--server` is the name after `by` in the office's Received stamps. Repeat it for **every** server
  that takes mail from outside. Otherwise, mail that came through another one could be dated by a
  forged stamp.
- `--parcel-format` is the county's format for parcel numbers, with `9` for a digit and `A` for a
  letter. It needs a `9`, and may also have hyphens, dots and spaces, which are ignored. Repeat it if
  the county has several. A number fits if its letters and digits match one format, one for one,
  whatever its case, width or separators. Any other is refused, and its message is held.
- `--corrections` names a file of the clerk's entries. See Corrections, below.
- Add `--trust-content-length` if, and only if, Mutt or Dovecot wrote the export. They mark where a
  message ends with that field. With the wrong choice, a sender can fake a message or hide one.
- Give `-` as the mailbox to read standard input.

The exit code is 0 if the report was printed, even with held messages. It's 2 for a wrong command line,
an unreadable file or a mistake in the corrections, and 3 if the output couldn't be written.

## What's read from a message

A filing needs a line such as `Parcel: 12-345-678` and a line such as `Grantor: Ann Lee`. The parcel's
label may also be `Parcel Number`, `Parcel No.`, `Parcel ID` or `APN`, and each may end in `s` or `(s)`.
The lines can be in the body or in an attachment, as plain text or HTML. PDFs and scans aren't read.
Plain text that's marked `format=flowed` is read as its sender typed it, wherever their mail program
wrapped it.

In a table, the answer has to be beside its label, and not under it. A parcel's label counts at the
start of any cell, and so does a grantor's that has a colon. If a label has no answer in its own cell,
and that cell and the next both have several lines, they're paired line by line.

What a reply quotes is ignored. That's a line that begins with `>`, and in HTML a blockquote whose
type is `cite` or that has the class `gmail_quote`.

If two exports are joined, and the first lacks its last newline or the second has a byte order mark,
one message ends up inside another. A sender could fake that, so they aren't split. The outer one is
held, with `the message is damaged: another message may begin inside it`. Mend the export, or correct
the message if its sender only typed such a line.

Limits, below, gives the cases in which this reading goes wrong.

## Which stamp counts

A message is dated by its arrival, which is the first stamp that the office added. The server stamps
it again each time it comes back from the virus scanner, and when it's put in the mailbox, so there
may be several:

```text
Received: from mail.county.example
    by mail.county.example with LMTP; 4 Jan 2027 09:07:01 -0500      put in the mailbox
Received: from localhost (localhost [127.0.0.1])
    by mail.county.example (Postfix); 4 Jan 2027 09:07:00 -0500      back from the scan
Received: from mail.county.example ([127.0.0.1])
    by localhost (amavisd-new); 4 Jan 2027 09:00:02 -0500            the scanner's own
Received: from out.example (out.example [192.0.2.10])
    by mail.county.example (Postfix); 4 Jan 2027 09:00:00 -0500      the arrival
Received: from desk (desk [198.51.100.7])
    by mail.county.example (Postfix); 4 Jan 2027 08:00:00 -0500      forged by the sender
```

The office's stamps are read from the top down, for as long as each shows that the message came from
the server's own machine. One does if it has the address 127.0.0.1 or ::1, in any spelling, or has no
address and says `with LMTP` after the office's name. The first that doesn't is the arrival, and if
they all do, it's the lowest. **Nothing below the arrival counts, even in the office's name,** since
the sender could have written it. That goes by the address that the server recorded, and not by the
sender's greeting or a name such as `localhost`. The stamps' times play no part in the choice.

If the arrival's stamp, or one of the office's above it, can't be read, the message is held. The
arrival is its time everywhere in the report, and is the one that a correction has to give.

## Corrections

A deed whose sheet is a PDF, or that conveys several parcels, is held until the clerk corrects it.
Junk is held until it's set aside. Write an entry for each such message in a UTF-8 file, as in step 4.

An entry begins at `Message:`. It has one `Received:`, which is that message's time as the report
prints it, with or without ` UTC`. It also has either one `Set aside:`, or one or more each of
`Parcel:` and `Grantor:`. Those lines come in any order. A label's case, blank lines, spaces around
lines and values, CRLF and a leading byte order mark don't matter, and an empty file changes nothing.

- The entry's parcels and grantors replace all that was read, including refused values and damage.
  The message is queued by its own stamp, whether it was held or queued, and is marked `corrected`.
  It has one place in the queue, and is grouped and flagged for each of its parcels.
- A message that's set aside is neither queued nor held, and flags nothing.

No report is printed if the file has a mistake. The error names the file, and the line at fault or
its entry's first line. It's a mistake if:
- a line is none of the above, or its value has no letter or digit;
- an entry has lines missing or too many;
- a parcel has no digit, or would be refused in a message, as when it fits no `--parcel-format`;
- the message isn't in the export, or has two entries;
- `Received:` isn't that message's time, since positions can shift between exports. So an undated
  message can't have an entry.

## Limits

These are the known ways in which a report can be wrong. Most come with no warning. They're grouped by
what the clerk would see, and both the groups and the cases in each have the likeliest first.

### A rival with no flag

**A parcel is missed.** If it's the message's only one, the message is held with "no parcel number was
found". Otherwise the message is queued for its other parcel. Either way, a rival isn't flagged.
- A number in a PDF or a scan isn't read, and the queue doesn't show that a filing had such a file.
- A number with no label of its own isn't read, such as one on the line below `Parcel: 12-345`.
- Other labels are ignored, such as `Tax Parcel ID:` and `Parcel B:`. So is a line that's only
  `Parcel 12-345`, with no colon or tab after it, and a label whose colon is full-width.
- A label is ignored after a bullet or a list number that has a letter, such as `ii.`, `(b)` or Word's
  `o`, unless a tab comes between them.
- A number inside a label is ignored if it has a letter, as in `Parcel R-12-345: also conveyed`.
- An answer in the next cell is lost if it's in a `<pre>` or a table of its own, or if it's beside a
  label of two lines, such as `Parcel<br>Number`.
- A form's `<input value="12-345">` isn't read.
- All that follows an empty `<title/>` or `<style/>` in an SVG is lost.
- In a table whose lines aren't paired, a cell that ends with a line quoted by `>` hides the line that
  follows it in the next cell.
- Lines that end in CR alone, U+2028 or a vertical tab are read as one line. A part's first paragraph
  can be lost if its header has no blank line after it.

**A parcel is misread,** and the filing is queued under the wrong number. With `--parcel-format`, it's
held instead, unless the wrong number happens to fit.
- `No.12-345`, `APN#12-345`, `ID 12-345`, `012-345` and `12-345 / 12-346` are each a parcel of its own.
- `Parcels: 2` above a list gives the parcel `2`, and `Parcel 1: 2.5 ac` gives `2.5 ac`. A number
  that's wrapped after its hyphen gives `12-`, unless the text is flowed.
- Lines are only paired if both cells have several, and only as far as a table inside either cell.
  Otherwise the last line of one cell is read with the first of the next. So in `File no:<br>Parcel:`
  beside one line, the parcel gets that line.
- Lines that are made by an element's style, such as `display:block` or `white-space:pre-wrap`, run
  together. The next line can then join a number, or a label can be missed.
- Some raised, struck or hidden digits join the number. That happens if a class sets them apart, since
  style sheets aren't followed, or a style such as `top:-4pt`, `vertical-align:4px`, `font-size:0` or
  `opacity:0` does. It also happens if an end tag comes before them, as in `<sup><a></a>1</sup>`.
- Form fields are misread. A `<select>` gives its first option, whichever was chosen, and the lines of
  a `<textarea>` run together.
- An export that's cut at the end of a line can go unnoticed. In Base64 or quoted-printable text, that
  can be in the middle of a number, so `12-345` is queued as `12-3`.
- Text that's shown from right to left, by `<bdo dir=rtl>` or U+202E, is read in the order it was sent.

### A message that's wrongly queued or held

- A reply that copies a deed with no mark, as under "Original Message", can't be told from a forwarded
  filing. So it can be queued as a second deed, or held for naming two parcels.
- Where a label's cell and the next have different counts of lines, the answer isn't guessed. The
  message is held, even if the label is a grantor's, and any rival whose number is in those two cells
  says `see held`.
- A parcel line that's struck out along with its label still counts.
- A quotation isn't ignored if it spoils how its part is decoded. Broken transfer encoding holds the
  message wherever it is. In a part that names no charset, a quoted `<meta>` or a quoted byte that
  isn't UTF-8 can garble the sender's own accents and dashes, which can hold the message too.
- A quoted `>From ` line that the export didn't escape loses its `>`. In flowed text it can then
  swallow the sender's next line, even a parcel's, or be added to a grantor's name.
- A quoted separator line with a header field after it holds the message, as a joined export would, if
  its quotation is never closed or is marked by `&gt;` in HTML.

### A wrong grantor

- `Grantor: see the attached sheet` is queued, with those words as the grantor.
- The headings `Grantor | Address` give the grantor `Address`, and the names under them aren't read.
- Of `Ann Lee<br>Bob Lee` in the cell beside `Grantors`, only Ann Lee is listed.
- A name that's struck out is listed with no mark, so `<s>Bob Ray</s> Ann Lee` gives both names as one.

### A wrong time

Most of these depend on how the office's server writes its stamps, so check one real header first.

**A deed is dated late.**
- A stamp of the office's that has no address and doesn't say `with LMTP` is taken for the arrival.
  `with LMTPA` and `with LMTPS` aren't delivery by LMTP, and nor is a scanner's `with SpamAssassin`.
- Mail that a backup server passes to the main one is dated by the main one's stamp, even if both
  servers are named.
- A return from a scan that's written `from localhost [127.0.0.1]`, with no parentheses, is taken for
  the arrival, since a greeting could look like that.
- If a scanner leaves a stray header line above the arrival's stamp, and the header ends with a Date
  that's wrapped with no indent, the deed can be dated by its return. So in that one case, a Date
  does move a filing.

**A sender backdates a deed.**
- With the wrong choice of `--trust-content-length`, a sender can add a message with any time. They
  can even with the right choice, if the export keeps their own Content-Length below the true one.
- Whoever can send mail from the server's own machine can backdate it. Their forged stamp looks just
  like an arrival before a scan, unless a stamp above it shows an outside address.
- The server has to record each outsider's address. If it records none, a greeting such as
  `a ([127.0.0.1])` can't be told from a return. Nor can one if the server writes
  `from [ADDRESS] (GREETING)`, with no word such as `HELO`.

### A message on no list

- If an export is cut at the end of a line, nothing may show that the later messages are missing.
- With the wrong choice of `--trust-content-length`, a sender can swallow the next filing.
- A message inside another still goes unnoticed if:
  - its separator isn't one that the reader knows, such as `From MAILER-DAEMON` alone, or one with a
    date such as `1/4/2027`, even on a line of its own;
  - the line that it was joined to begins with `>`;
  - no header field follows its separator;
  - its separator has no date in the usual form, and its header has no Received field;
  - it was joined inside the other's Date field, and has no Date of its own; or
  - it was joined inside an HTML quotation, and has an end tag that closes that.

### A correction that goes wrong

- If `--corrections` is given twice, only the last file is read.
- The check on an entry's `Received:` can't tell apart two messages of the same second. If one takes
  the other's position in a later export, the entry is applied to the wrong one.
- A line such as `Grantor: Ann<tab>Parcel: 12-345` is accepted as one grantor's name.
- Every row of the queue is as wide as the longest list of parcels. One entry with 1,000 parcels
  among 100,000 filings makes a report of 2 GB.

## What's proved, and what's tested

What's proved holds for every possible input, and what's tested has only been tried on examples and on
generated inputs. The proofs cover what's done with the stamps, parcels and grantors that were found.
**Finding them in a message is only tested.** A parcel that's missed or misread can leave its rival with
no flag, and no warning. Limits, above, gives the known cases.

**The stamp.** These rules are proved, once the header has been split into fields, and each stamp has
been read:
- Date fields never change a message's time, wherever they are and whatever they say.
- The arrival's stamp gives the time. If it can't be read, the message has no time.
- Nothing below the arrival changes the time, unless the arrival's stamp was read as coming from the
  server's own machine.
- Scans and deliveries don't change the time, however many there are and however long they take.
  That's proved where each of the office's stamps above the arrival was read as coming from the
  server's own machine, and no other stamp there as coming from outside.
- If one of the office's stamps from a scan or a delivery can't be read, the message has no time.

Splitting the header, recognizing the office's stamps, reading their times, addresses and `with LMTP`,
and passing the time on to the queue are only tested. So it isn't proved that a sender can't fool that
reading. It's tested with generated greetings in many servers' forms, and Limits gives the exceptions.

**The queue.** These rules are proved, once each message's stamp, parcel and grantor have been found:
- The queue is in the order of the stamps, and equal stamps keep the order of the export.
- A message whose stamp is missing or unreadable is never queued, and is held for that reason.
- Each message is put on just one list, once: queued, held or set aside.
- A dated message that the clerk set aside is on that list. Any other is queued just when it has a
  time, a grantor and one parcel (or several, if it was corrected), with no damage or refused value.

**Groups and flags.** These rules are proved from the same point:
- A parcel with two or more queued filings has exactly one group, which has all of them and no
  others. So any two filings that share a parcel are both in its group. No other parcel has a group.
  The groups are in the order of their earliest filings, and then of that filing's parcels.
- Each group is listed under its number, with the places of its filings.
- The queue's table has a row for each filing, in order. The row says `group N` just when group N has
  that filing, and `corrected` just when the message was corrected.
- It says `see held` just when a held message names one of its parcels, or has such a number in a
  refused value. A value has a number if the number's letters and digits come in a row in it,
  ignoring case, width and all other characters.
- A held message's `May name` row is made from just the queued parcels that its refused values have.

The rest of printing is only tested: the times, parcels and names in each row, lining up the columns,
keeping a parcel or a sender to 40 of them, the held and set-aside lists, the places under `May name`,
and writing the report out.

**Corrections.** These rules are proved, once the file has been read into entries:
- They never change a message's time or the order of two filings that stay queued, and never take an
  undated message off the held list.
- They're accepted just when each names a dated message of the export, and gives its time as the
  report prints it.
- An entry changes only the message at the position that it gives. In a later export, that can be
  another message of the same second.
- A corrected message is queued, with just its entry's parcels and grantors.

Reading the file is only tested. That includes its other mistakes, counting repeats once, the line
that an error names, and passing the entries on to be applied.

**Parcel numbers.** These rules are proved, once a parcel line's value has been found:
- Two numbers are the same parcel just when they have the same letters and digits in the same order,
  whatever their case or width. So separators never tell two parcels apart, and one more letter or
  digit always does, even a leading zero.
- A value can be read just when it has a digit, has only letters, digits and separators, and has no
  word between its spaces. A word is three or more letters with no digit, or `no`, `or` or `to`.
- When formats are given, every queued number fits one of them, even one from a correction.
- A value that can be read, and that fits any formats given, counts as one of its message's parcels
  until the clerk corrects the message. The exception is one whose label was read as having a long
  number too, as in `APN 12-345: 2.5 ac`.
- Every other value with a digit is refused.

Which characters are spaces or invisible is taken from Unicode's tables. Telling where a value ends,
noticing raised or struck HTML in it, listing each parcel once, choosing the refused value that gives
the reason and rejecting a wrong format are only tested.

**Quotations and flowed text.** These rules are proved, once a part has been decoded:
- Adding, removing or changing lines that begin with `>` doesn't change the parcels or the grantors
  that are found. In flowed text, such a line still ends the one before it, so whether there's a
  quotation after a line that ends in a space can matter. What it says can't.
- Flowed text that was sent as RFC 3676 says is read as it was typed, wherever it was wrapped, with
  or without `delsp`.
- Once HTML has been split into tags and text, nothing is read from inside a quotation, up to its
  own end tag or else the end of the part. All that's outside quotations is passed on to be read.

Splitting HTML, telling which blockquotes are quotations, laying out the rest as lines, pairing a
table's lines, and choosing a message's parts and their formats are only tested. So are splitting the
export, noticing a message inside another, and decoding the messages, where a quotation can still make
a difference: see Limits.

The proofs are about runs that finish, so they don't rule out a crash. The whole report, with its
Review column, is also compared with a simple model on generated exports, with and without scans,
deliveries and corrections. Generated replies and flowed messages are compared, from their bytes, with
the lines that their senders typed. An export of 100,000 filings takes about a second, even with a
tenth of them refused or corrected, and half as long again if all were scanned. Searching the refused
values takes longer the more lengths the queued numbers have, which `--parcel-format` limits.

## For the next programmer

`stet test` runs the tests. Before a change lands, `stet prove --thorough` and
`stet test --thorough --scripts` have to pass. NOTES.md has the rules that must always hold, and the
finer ones that this page leaves out.

A subject's tests are in src/, in the .tests files that are named for its modules, and in any that the
last column lists.

| Subject | Modules | Further tests |
|-|-|-|
| The command line, and reading the export | main | test/run.sh, test/large.sh |
| A message's parts, and its damage | messages, parts | |
| A message inside another | joins | |
| The time | stamps, origins, received_field | arrival.tests |
| Turning HTML or flowed text into lines | html_text, layout, flowed | quotations.tests |
| Pairing a table's cells | table_rows | |
| Labels, and parcel numbers | details, parcels | |
| The order, and what's held | docket | |
| Groups and flags | groups, number_search | see_held.tests |
| Corrections | corrections | |
| Printing | report | report_model.tests |

The tests share the helpers in src/helpers/, and the longer proofs are in src/proofs/.
