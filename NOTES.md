# Notes

## Open questions about the spec

1. **May a message be edited in place?** We assume not, as Maildir does. If one is cut shorter while
   the tally is verified, mail that now fits is bounced, until a folder changes or `recount` is run.
   That breaks rule 2. The alternative is to look at every message before every bounce.
2. **Is a move by way of `tmp`, or by copying, still a move?** We assume not. A recount leaves out a
   message that's parked in `tmp`, so the limit can be exceeded by that much. It counts both halves of
   an unfinished copy, so mail can be bounced that fits once the first is removed. The alternative is
   to charge for `tmp` and to match copies by name, which would also charge unfinished mail and let
   real copies go free.
3. **Should a stalled sender lose its room?** With `--size` it keeps it for as long as it lives, and
   mail that needs that room gets try later. The alternative is a time limit, which the spec doesn't
   give.
4. **Should `deliver --help` exit with 0?** It does, and a mail server takes 0 for accept. So one that
   passes a mailbox named `-h` or `--help` loses that mail. The alternative is to exit with 75.
5. **Do disks that can save folders' changes out of order matter?** On one, a power cut can bring back
   a message uncharged, until the next recount. It takes an unsynced move out of the folders, or an
   unsynced removal of one of its links before we delete the last. The alternative is to sync the whole
   disk at each recount and deletion.

## Rules that must always hold

1. Deliveries never take my mailbox over its byte or message limit, however many run at once and
   whichever of them crash. Mail that another program adds may be uncharged until the next recount,
   and the limit is exceeded only by as much of that mail as is still there.
2. My mail is bounced only if it really doesn't fit beside what's in my folders. Any doubt or
   failure means try later.
3. A message that was accepted is in my mailbox, whole, even after a power cut. One that was bounced
   isn't.
4. A message that's moved between folders during a recount is counted exactly once.
5. A recount loses no delivery or deletion that runs beside it, and gives back the room that crashed
   ones held.
6. The reasons that a recount gives add up to the drift that it found.
7. A message that fits a sound, short tally is delivered without listing my folders.
8. Deleting one message never frees the room that another one takes up.
9. A deletion that's given no credit never gets mail bounced that fits.

## Other rules

- A mailbox is a Maildir++ on a local disk. On NFS, a recount wouldn't see other machines' moves.
- A move is a rename, a swap, or a link and then an unlink, from one `cur` or `new` to another. A
  copy is a second message until the first is removed, and a file that's parked in `tmp` isn't
  counted.
- A doubtful entry is charged in full, and a message that fits beside it is accepted.
- A message is a regular file in `cur` or `new`, of the inbox or of a folder whose name begins with a
  dot. Trash counts. Hidden files and symbolic links don't, and nor does a linked folder.
- A message's size is its file's size, whatever its name says. A limit of 0 allows nothing, and `K`,
  `M` and `G` are powers of 1,024.
- Hard links to one file are one message. Deleting one gives a credit only if it was the last link.
- Messages are taken never to change. One that's edited in place is noticed by the next recount, but
  doesn't end a verification.
- A recount verifies the tally for later bounces only if the folders had been still for 2 s.
- A message that fits only if running deliveries fail gets try later. A delivery holds its room for
  as long as it lives, even if its sender stalls.
- A delivery whose room is lost to lowered limits or a rebuilt tally gets try later.
- A delivery that's killed after placing its message leaves it there, so a retry makes a second copy.
- The tally is compacted after 1,000 finished entries, by the command that finds it so.
- One recount runs at a time. It starts again if a folder is made, renamed or removed, or if the
  kernel drops events. It fails with try later after five starts, or if inotify has no room for it.
- A recount that a delivery or a deletion starts writes any drift to standard error. Names in a
  report are percent-encoded.
- A drift names a message as it was charged, and a new name is no drift. But one that was also
  edited, or whose `--size` delivery died before confirming it, shows as one gone and one added.
- What a damaged tally's lost lines had recorded shows in the drift as other programs' doing, below
  the line that reports the damage.
- A recount removes dead deliveries' files from `tmp`, and no other program's.
- A deletion works on a full disk or with a damaged tally. A later recount finds its room.
- A counted message that's deleted with no credit shows in the next recount's drift as removed by
  another program or by a deletion that was cut short.
- A deletion waits for a recount that's writing its index, and deliveries wait behind it. If that
  takes longer than `--wait`, it removes nothing and answers try later.
- A new file can be taken for a counted one that another program removed, if it has that one's inode
  and was born within a clock tick of its last change. On a disk with no birth times, it needs the
  inode, size and modification time. Deleting it gives back the removed one's room, once.
- New files and folders are private to their owner.
- A message that a power cut brings back, because another program hadn't synced its move, counts as
  mail that that program added.
