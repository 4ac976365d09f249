# Notes

## Open questions
- **Which stamp is the "first", if several are in the office's name?** We take the first in the
  header, which is the topmost. A server adds its stamp above whatever it was sent, so a sender can
  forge the lower ones, and taking the earliest would let anyone backdate a deed. The cost is that if
  the office's server stamps a message twice, as it may around a virus scan, the later time counts.
- **What does a filing sheet look like?** The spec gives no format. We read labeled lines, such as
  `Parcel: 12-345-678`, from plain text and HTML. A filing whose details are only in a PDF or a scan
  is held.
- **What is the county's parcel format?** Without it, we ignore case and separators, and nothing
  else. So `012-345` and `12-345` are different parcels, `12-345` and `123-45` are the same one, and
  two numbers with only a space or a slash between them are read as one.
- **May one filing convey several parcels?** The spec speaks of "the parcel number", so a message
  that names two different ones is held.

## Rules that must always hold
1. The queue is in the order in which the office's server received the filings. Nothing that a sender
   writes, be it a Date or a forged stamp below the office's own, moves a filing.
2. Two filings with the same stamp stay in the order of the export.
3. A message with no stamp from the office's server, or whose stamp can't be read, is never queued.
   It's always listed as held, with the reason.
4. Any two queued filings for the same parcel are in the same flagged group.
5. No message is lost or listed twice. Each is either queued or held.
