# Reviews

Since these were written, bugs 1 and 3 of the first review and 1, 4 and 5 of the second have been
fixed. So have these gaps: delivery by LMTP, the IPv6 spellings, `(HELO localhost) (127.0.0.1)`, joined
exports, and a row whose first label has no answer. Of the second review's bug 3, a bullet that's
followed by a tab now works.

## 2027-01-07, of commit 1990169

Six bugs were found. Each gives a wrong report with exit code 0 and no warning.

**Tried,** with the built program: scanned and forged stamps in several servers' forms; odd dates and
zones; labels in plain text, tables and styled HTML; quotations, flowed text and charsets; exports
that are cut, doubled or in CRLF; good and bad corrections; and the gaps that README.md and NOTES.md
name. 180,000 random messages gave no panic, and each was listed just once. 100,000 rivals for one
parcel took 0.7 s, and 15 kinds of oversized input each took under half a second.

Unless it says otherwise, each input below is one message that arrived at 09:00, run with
`--server mail.county.example`. An HTML body is `text/html`, and begins `<p>Grantor: Ann</p>`. "The
rival" is a second message, which arrived at 09:02 with `Parcel: 12-345` and `Grantor: Rival`.

### Bugs, worst first

**1. A labeled parcel is lost if its table row begins with other text.**

    <table><tr><td>Property</td><td>Parcel: 12-345<br>Parcel: 40-118</td></tr></table>

- Right: held for naming two parcels, with `see held` on the rival (NOTES.md, and its rule 8). Each
  label has a line to itself on the page, with its answer beside it, as README.md asks.
- Got: queued for 40-118 alone, and the rival has no flag, even with `--parcel-format 99-999`.
- The same happens in plain text, with the lines `Parcel: 40-118`, `Grantor: Ann` and
  `Acres<tab>2.5<tab>Parcel<tab>12-345`. If such a row has the only parcel, as in
  `Date | 1/4/2027 | Parcel | 12-345`, the message is held with "no parcel number was found", and
  the rival still has no flag.

**2. A parcel's number in its label is ignored if the number has a letter.** Here the rival is for
R-12-345.

    Parcel: R-40-118
    Parcel R-12-345: also conveyed
    Grantor: Ann

- Right: held, with `see held` on the rival. NOTES.md says that a parcel's label with three digits or
  more "is refused and holds the message, whatever follows it", and that numbers may have letters.
  Without the `R-`, it is held.
- Got: queued for R-40-118 alone, and the rival has no flag, even with `--parcel-format A-99-999`.
  `Parcel 12-345-A: also conveyed` and `APN R12345: 2.5 ac` are ignored too.

**3. An outsider's forged stamp counts, if the real one gives the address straight after `from`.**
The sender greets the server as `[127.0.0.1]`, and writes the second line:

    Received: from [192.0.2.10] (HELO [127.0.0.1]) by mail.county.example; 4 Jan 2027 09:05:00 -0500
    Received: from desk (desk [198.51.100.7]) by mail.county.example; 4 Jan 2027 08:00:00 -0500

- Right: 14:05:00 UTC, behind the rival. The server recorded 192.0.2.10, and README.md says that
  nothing below the arrival counts, going by the recorded address (also rule 1 of NOTES.md).
- Got: 13:00:00 UTC, ahead of the rival. `from 192.0.2.10 (EHLO 127.0.0.1)` does the same.
- So does a stamp of `from [192.0.2.10] by webmail.county.example with HTTP`, between the office's
  stamp from 127.0.0.1 and the forged one. README.md and NOTES.md both say that a stamp which shows
  an outside address stops that.
- The first two need a server that writes its stamps that way. Postfix's form, which the ticket
  shows, wasn't fooled by any greeting that I tried, and nor was Exim's.

**4. Lines that an element's own style makes are run together.**

    <span style="display:block">Parcel: 12-345</span><span style="display:block">1/4/2027</span>

- Right: parcel 12-345, grouped with the rival. The page shows two lines, and README.md says that an
  element's own style is followed.
- Got: queued as parcel `12-3451/4/2027`, and the rival has no flag. With a format, it's held.
- `<div style="white-space:pre-wrap">` around the same two lines gives `12-345 1/4/2027`.
- A format doesn't help with this one, which is queued for 40-118 alone and flags nothing:

      <p>Parcel: 40-118</p><span style="display:block">Deed</span><span style="display:block">Parcel: 12-345</span>

**5. Some raised, struck or hidden digits are read into the number.**

    <p>Parcel: 12-345<sup><a id="r1"></a>1</sup>

- Right: held as `12-345‸1`, with `see held` on the rival, as NOTES.md says, and as happens with
  `<sup><a href="#f">1</a></sup>`.
- Got: queued as parcel `12-3451`, and the rival has no flag. With a format, it's held.
- The same happens when the `1` is in a span whose own style is `position:relative;top:-4.0pt`,
  `vertical-align:4px`, `font-size:0` or `opacity:0`.
- `Parcel: <s><b> </b>12-344</s>` is queued for the number that was struck out, even with a format.

**6. A column's heading is taken for the grantor.** This is the whole body:

    <p>Parcel: 12-345</p><table><tr><th>Grantor</th><th>Address</th></tr>
    <tr><td>Ann Lee</td><td>14 Mill Rd</td></tr></table>

- Right: held with "no grantor was found", since README.md says that an answer under its label isn't
  read. Queuing it for Ann Lee would do too.
- Got: queued, with the grantor `Address`.

### Gaps for the owner to decide

Each was seen, and could hurt someone. README.md or NOTES.md names it, unless it's marked *new*.

**A deed's place in the queue**
- **A scan still makes a deed late, if a stamp in the office's name has no address.** That goes
  against rule 11 of NOTES.md, and the ticket's first "must hold". Put a delivery stamp such as
  Dovecot's, `from mail.county.example by mail.county.example with LMTP` at 09:07:01, above the
  ticket's own example, and it's dated 09:07:01, behind the rival. A scanner's stamp of
  `from localhost by mail.county.example with SpamAssassin` does the same. If the office's mail has
  either, every scanned filing is affected, so check one real header.
- It's also late if the return's address is written another way: `[IPv6:0:0:0:0:0:0:0:1]`,
  `[IPv6:::ffff:127.0.0.1]`, `from localhost [127.0.0.1]` or `(HELO localhost) (127.0.0.1)`.
- A deed that a backup server took at 09:00 and passed on at 09:30 is dated 09:30, even if both
  servers are named.
- Whoever can send from the server's own machine can backdate a deed.
- With the wrong choice of `--trust-content-length`, a sender can swallow the next filing, which is
  then on no list, or can add a message with any time.

**A rival that isn't flagged**
- Beside `Parcel: 40-118`, a second parcel is ignored if it's on the next line with no label, in a
  bare `Parcel 12-345`, under another label (`Parcel B:` or `Tax Parcel ID:`), or in a PDF. An
  unescaped `>From ` line in flowed text can swallow it too. The queue doesn't show that a filing had
  an attachment that wasn't read.
- Without `--parcel-format`, each of these is a parcel of its own: `No.12-345`, `12-345 / 12-346`,
  `012-345`, and `12-345` followed by a digit that a class raises.
- *New:* `<bdo dir=rtl>543-21</bdo>` is queued as 543-21, though a page shows it as 12-345. So is
  `543-21` after U+202E.
- *New:* an export that's cut at the end of a line isn't noticed, even if that's inside a Base64 or
  quoted-printable number. `12-345` was queued as `12-3`.

**A filing that's wrongly queued or held**
- A reply that copies a deed under "Original Message" is queued as a rival. So is a message whose
  whole parcel line is struck out.
- A quoted byte that isn't UTF-8 can hold a good filing, in a part that names no charset.

**Corrections**
- If two messages of the same second change places in a later export, an entry sets the wrong one
  aside.
- If `--corrections` is given twice, the first file is dropped with no warning.
- One entry with 1,000 parcels among 10,000 filings makes a report of 120 MB.

## 2027-01-07, a second review, of commit 8a319c2

Seven more bugs were found, each with exit code 0 and no warning. The code hasn't changed since the
review above, so its six still stand. The inputs here have the same setting and the same rival.

**Tried,** with the built program, where that review didn't look: cells with several lines or with
blocks inside them; lists, SVG and form fields; other line endings, and sheets in UTF-16 and rarer
charsets; stray header lines; text after a stamp's date; odd separator lines and joined exports;
`--trust-content-length` on exports that need it; links, folders and the report as input; and odd
corrections. 29 kinds of awkward input of up to 21 MB each took under a second, with no panic.

### Bugs, worst first

**1. Where two cells each have several lines, a label gets another line's answer.**

    <table><tr><td>File no:<br>Parcel:</td><td>27-004<br>12-345</td></tr></table>

- Right: parcel 12-345, grouped with the rival. That's the answer beside the label on the page, which
  is where README.md asks for it. Holding it, with `see held` on the rival, would do too.
- Got: queued for parcel `27-004`, and the rival has no flag, even with `--parcel-format 99-999`.
- With `Grantee:<br>Grantor:` beside `Bob Ray<br>Ann Lee`, the grantee is printed as the grantor.

**2. An answer in the next cell is lost if a table or a `<pre>` wraps it.**

    <table><tr><td>Parcel:</td><td>40-118</td></tr>
    <tr><td>Parcel:</td><td><table><tr><td>12-345</td></tr></table></td></tr></table>

- Right: held for naming two parcels, with `see held` on the rival (NOTES.md, and its rule 8). The
  label begins its row, and the answer is beside it. Mail often nests tables just for layout.
- Got: queued for 40-118 alone, and the rival has no flag, even with a format.
- The same happens with `<td><pre>12-345</pre></td>`, and when the label's cell has two lines, as in
  `Parcel<br>Number` or `Parcel:<br><small>as on the tax bill</small>`. If it's the only parcel, the
  message is held with "no parcel number was found", and the rival still has no flag.

**3. A label is ignored if its bullet or its list number is a letter.**

    Parcel: 40-118
    o<tab>Parcel: 12-345
    Grantor: Ann

- Right: held, with `see held` on the rival, as happens with `•` or `2.`. NOTES.md allows "a bullet
  or a number" before a label, and `o` is the bullet of Word's second level.
- Got: queued for 40-118 alone, and the rival has no flag, even with a format. The same happens with
  that bullet in Word's HTML, and with `ii.`, `(b)` or `B.`.

**4. One sender can make the report gigabytes long.** The body is UTF-8, and has `Grantor: Ann`, and
`Parcel: 12-345` followed by 300,000 of the invisible U+202C. That's a 900 KB message, and it's among
10,000 ordinary filings.

- Right: a report of under 1 MB. NOTES.md says that a parcel or a sender that's wider than 40 columns
  is shortened.
- Got: the parcel isn't shortened, and every row of the queue is padded to its width. The report was
  3.0 GB, and the run took 5.7 GB of memory, even with a format. Both grow with the message's size.
- Vertical tabs inside the number do the same, and so do control characters in the From address. With
  900 of U+0001 there, every row was over 900 columns wide.

**5. A scan makes a deed late, if the word `by` comes after the date in one of its stamps.** This
is above the arrival's stamp:

    Received: from localhost (localhost [127.0.0.1])
     by mail.county.example (8.18.1/8.18.1) with ESMTP id 1 for <deeds@county.example>;
     Mon, 4 Jan 2027 09:07:00 -0500 (EST) (envelope-from by@title.example)

- Right: 14:00:00 UTC, ahead of the rival, as it is for `jo@title.example`. The stamp shows 127.0.0.1
  and no other address (the ticket's first "must hold", and rule 11 of NOTES.md).
- Got: 14:07:00 UTC, behind the rival.
- The same happens to the ticket's own example if the scanner's stamp ends in `(scanned by ClamAV)`.
  Both need a server or a scanner that writes after the date, which the ticket's don't.

**6. All that follows an empty `<title/>` or `<style/>` in an SVG is lost.** Icons often have one.

    <p>Parcel: 40-118</p><svg><title/><path d="M0 0h9"/></svg><p>Parcel: 12-345</p>

- Right: held, with `see held` on the rival, as happens with `<title>x</title>`. In SVG such a tag
  closes itself, so the page goes on.
- Got: queued for 40-118 alone, and the rival has no flag, even with a format. If the SVG is a logo
  at the top, the message is held with "no parcel number was found", and flags nothing.

**7. A sheet that's a filled-in HTML form is misread.**

    <table><tr><td>Parcel:</td>
    <td><select><option>40-118</option><option selected>12-345</option></select></td></tr></table>

- Right: parcel 12-345, which is all that the page shows, or else held.
- Got: queued for 40-118, and the rival has no flag, even with a format.
- The lines of a `<textarea>` are run together. So `Parcel: 12-345` above `1/4/2027` is queued as
  `12-345 1/4/2027`, and below `Deed` it's lost.

### Gaps for the owner to decide

Each was seen, and isn't in the list above. Those marked *new* aren't in README.md or NOTES.md.

**A filing that's on no list** (rule 5 of NOTES.md)
- *New:* a message becomes part of the one before it, if its separator line isn't recognized. Two
  rivals then make one filing with both grantors and the first one's stamp, and no flag. That happens
  when exports are joined, and the first was cut or lacks its last newline, or the second has a byte
  order mark. It also happens with `From MAILER-DAEMON` alone, or a date there such as `1/4/2027`.

**A deed's place in the queue**
- A stray header line isn't damage. But if a scanner leaves one above the arrival's stamp, and the
  sender's Date is wrapped with no indent, the deed is dated by its return: 09:07 in place of 09:00.
  So there a Date does move a filing. It takes both faults, and a later Content-Type prevents it.
- *New:* even where `--trust-content-length` is the right choice, a sender can add a message with any
  time, if the export keeps their own Content-Length below the true one.

**A rival that isn't flagged**
- A row whose first label has no answer is taken for headings, even if the rest has a number. So
  `Parcel 2 | APN: 12-345` and `Grantor 2: ____ | Parcel 2: 12-345` are ignored.
- *New:* beside `Parcel: 40-118`, a second is ignored in `<input value="12-345">`, after a full-width
  colon, or in a sheet whose lines end in CR alone, U+2028 or a vertical tab. So is one in a part's
  first paragraph, if the part's header has no blank line after it.
- *New:* without a format, `Parcels: 2` above a list of numbers is queued as parcel 2, and
  `Parcel 1: 2.5 ac` as `2.5 ac`. A number that's wrapped after its hyphen is queued as `12-`.
- *New:* a correction's line of `Grantor: Ann<tab>Parcel: 12-345` is accepted as one grantor's name.

**The grantor**
- *New:* of `Ann Lee<br>Bob Lee` in the cell beside `Grantors`, only Ann Lee is listed.
- *New:* `Grantor: see the attached sheet` is queued, with those words as the grantor.
- A name that's struck out is listed with no mark: `<s>Bob Ray</s> Ann Lee` gives `Bob Ray Ann Lee`.
