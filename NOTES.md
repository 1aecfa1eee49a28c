# Notes

## Open questions about the spec

None.

## Rules that must always hold

1. Saves and deliveries together never take my mailbox over its byte or message limit, or further over
   one, however many run at once and whichever of them crash. Mail that another program adds may be
   uncharged until the next recount, and the limit is exceeded only by as much of that mail as is still
   there.
2. My mail is bounced only if it really doesn't fit beside what's in my folders. Any doubt or
   failure means try later.
3. A message that was accepted is in my mailbox, whole, even after a power cut, and even if its folder
   had to be made. One that was bounced isn't.
4. A message that's moved between folders during a recount is counted exactly once.
5. A recount loses no delivery, save or deletion that runs beside it, and gives back the room that
   crashed ones held.
6. The reasons that a recount gives add up to the drift that it found.
7. A message that fits a sound, short tally, with what it frees, is delivered or saved without listing
   my folders.
8. A deletion never frees the room that another message takes up, and if it frees none, that never gets
   mail bounced that fits.
9. Replacing a message leaves exactly one whole version in my folders, whenever it's stopped, and the
   new one once it's accepted. No recount adds a replaced version or one that was never placed, even in a
   copy of my mailbox. The one exception is a race with another program and a kill at once, which
   README.md describes.
10. No save or recount overwrites or destroys a message, except the one that I asked to replace. That
    goes for one that's parked in `tmp` too.
11. A save is taken for a repeat only if its very bytes are already at its PATH, and it then takes no
    more of my quota.

## Other rules

- A mailbox is a Maildir++ on a local disk. On NFS, a recount wouldn't see other machines' moves.
- A move is a rename, a swap, or a link and then an unlink, from one `cur` or `new` to another. A
  copy is a second message until the first is removed, and a file that's parked in `tmp` isn't
  counted. So the limit can be exceeded by a parked message, and an unfinished copy can get mail
  bounced.
- A doubtful entry is charged in full, and a message that fits beside it is accepted.
- A message is a regular file in `cur` or `new`, of the inbox or of a folder whose name begins with a
  dot. Trash counts. Hidden files and symbolic links don't, and nor does a linked folder.
- A message's size is its file's size, whatever its name says. A limit of 0 allows nothing, and `K`,
  `M` and `G` are powers of 1,024.
- Hard links to one file are one message. Deleting one gives a credit only if it was the last link.
- Messages are taken never to change. One that's edited in place is noticed by the next recount, but
  doesn't end a verification. So if it's cut shorter, mail that now fits can be bounced until then.
- A recount verifies the tally for later bounces only if the folders had been still for 2 s.
- A message that fits only if running deliveries fail gets try later. A delivery holds its room for
  as long as it lives, even if its sender stalls.
- A delivery whose room is lost to lowered limits or a rebuilt tally gets try later.
- A delivery that's killed after placing its message leaves it there, so a retry makes a second copy.
- The tally is compacted after 1,000 finished entries, by the command that finds it so. A repeat
  leaves that, and a missing or damaged tally, to the next one.
- One recount runs at a time. It starts again if a folder is made, renamed or removed, or if the
  kernel drops events. It fails with try later after five starts, or if inotify has no room for it.
- A recount that another command starts writes any drift to standard error. Names in a
  report are percent-encoded.
- A drift names a message as it was charged, and a new name is no drift. But one that was also
  edited, or whose `--size` delivery died before confirming it, shows as one gone and one added.
- What a damaged tally's lost lines had recorded shows in the drift as other programs' doing, below
  the line that reports the damage.
- A power cut can bring back a file that a recount removed from `tmp`, until the next recount.
- A deletion works on a full disk or with a damaged tally. A later recount finds its room.
- A counted message that's deleted with no credit shows in the next recount's drift as removed by
  another program or by a deletion that was cut short.
- A deletion waits for a recount that's writing its index, and deliveries wait behind it. If that
  takes longer than `--wait`, it removes nothing and answers try later.
- A new file can be taken for a counted one that another program removed, if it has that one's inode
  and was born within a clock tick of its last change. On a disk with no birth times, it needs the
  inode, size and modification time. Deleting it gives back the removed one's room, once.
- New files and folders are private to their owner.
- A message that a power cut brings back, because another program hadn't synced its move, counts as
  mail that that program added.
- `deliver --help` exits with 0, which a mail server takes for accept.
- What's said here of a delivery goes for a save too, and a drift's reasons call both deliveries. But
  a retry of a save that was killed after placing its message is a repeat, and makes no second copy.
- A repeat is accepted whoever put the message at PATH, even while the input was read, and leaves that
  file as it is. It syncs the file and its folders, and waits for the tally's lock as any save does.
- A save that may be a repeat holds no room while it reads its input, but does copy that to `tmp`. So
  on a full disk it gets try later, even if it would have been a repeat or a clash.
- If the same message was at PATH and is moved or deleted during the input, it's an ordinary save. If a
  different one was, that's still 73. So is a message that can't be opened for lack of permission.
- For a repeat, OLD has gone if no message has that name, even if it was only moved elsewhere.
- A save that finds PATH taken late, and then vacant when it comes to compare, gets try later.
- A save's PATH that's too long for the disk gets 73, and such an OLD gets 66.
- If PATH is OLD and a different message takes its place during the input, the answer is 66. If what's
  there at the start is no message, such as a folder, it's 73.
- Another hard link to OLD at PATH gets 73. If it's a repeat, it's accepted and both names stay.
- On a disk that can't swap two names, `--replace` answers try later, unless it's a repeat.
- A save makes whichever of its folder's `cur`, `new` and `tmp` are missing, just before it places the
  message.
- A missing `tmp` is made even for a message that's then bounced, or if the limits are damaged. A recount
  makes a missing `new` only to give back a message that a save took by mistake.
- A replacement holds only the bytes by which it's larger than OLD, and `status` shows those. A second
  one of the same OLD isn't held up by the first, and whichever finishes first is accepted. The other is
  too if it's then a repeat.
- If OLD gains or loses a link while the input is read, or is first counted then, the save is judged
  again. If another program moves or changes the new version on its way from OLD to PATH, the answer
  is try later.
- A power cut during a replacement can leave the new version under both names, as one message.
- An OLD that's replaced with no credit, as when it has a link outside the folders, shows in the next
  recount's drift as a deletion with no credit does.
- A replacement that's killed before it's confirmed is settled only by a recount. Deleting or
  replacing its message before then gives nothing back.
