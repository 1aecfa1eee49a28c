# Notes

## Open questions about the spec

- **Do other programs add mail too?** A tally can't see that without the scan that the spec rules
  out. We assume that mail arrives through `deliver`. Mail that another program adds is charged at
  the next recount, and until then deliveries can take the mailbox over its limit by that much.
- **Does "doubt means try later" hold up a message that fits anyway?** We decided not. A doubtful
  entry is charged in full, so a message that fits beside it is accepted.
- **What is a mailbox?** We chose a Maildir++ on a local disk.

## Rules that must always hold

1. Deliveries never take my mailbox over its byte or message limit, however many run at once and
   whichever of them crash.
2. My mail is bounced only if it really doesn't fit beside what's in my folders. Any doubt or
   failure means try later.
3. A message that was accepted is in my mailbox, whole, even after a power cut. One that was bounced
   isn't.
4. A message that's moved between folders during a recount is counted exactly once.
5. A recount loses no delivery or deletion that runs beside it, and gives back the room that crashed
   ones held.
6. The reasons that a recount gives add up to the drift that it found.
7. An ordinary delivery doesn't list my folders.
