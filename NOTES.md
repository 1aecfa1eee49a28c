# Notes

## Open questions about the spec

- Should a name that's too long for the disk mean "no such message" to `delete`? Today it gets 75 there,
  though a retry can't help, and 66 as a save's OLD. `maildir.Lookup` decides both.
- Rule 9 names one exception. Should it also name the move by link and unlink that README.md lists under
  Limits, which can leave just the old version after an accepted replacement?

## Rules that must always hold

1. Saves and deliveries together never take my mailbox over its byte or message limit, or further over
   one, however many run at once and whichever of them crash. Mail that another program adds may be
   uncharged until the next recount, and the limit is exceeded only by as much of that mail as is still
   there.
2. My mail is bounced only if it really doesn't fit beside what's in my folders. Any doubt or
   failure means try later.
3. A message that was accepted is in my mailbox, whole, even after a power cut, and even if its folder
   had to be made. One that was bounced isn't.
4. A message that's moved between folders during a recount is counted exactly once.
5. A recount loses no delivery, save or deletion that runs beside it, and gives back the room that
   crashed ones held.
6. The reasons that a recount gives add up to the drift that it found.
7. A message that fits a sound, short tally, with what it frees, is delivered or saved without listing
   my folders.
8. A deletion never frees the room that another message takes up, and if it frees none, that never gets
   mail bounced that fits.
9. Replacing a message leaves exactly one whole version in my folders, whenever it's stopped, and the
   new one once it's accepted. No recount adds a replaced version or one that was never placed, even in a
   copy of my mailbox. The one exception is a race with another program and a kill at once, which
   README.md describes.
10. No save or recount overwrites or destroys a message, except the one that I asked to replace. That
    goes for one that's parked in `tmp` too.
11. A save is taken for a repeat only if its very bytes are already at its PATH, and it then takes no
    more of my quota.

## Other rules

**What counts**

- A message is a regular file in `cur` or `new`, of the inbox or of a folder whose name begins with a
  dot. Trash counts. Hidden files and symbolic links don't, and nor does a linked folder.
- A message's size is its file's size, whatever its name says. A limit of 0 allows nothing, and `K`,
  `M` and `G` are powers of 1,024.
- Hard links to one file are one message. Deleting one gives a credit only if it was the last link.
- A move is a rename, a swap, or a link and then an unlink, from one `cur` or `new` to another. A copy is
  a second message until the first is removed.
- A message that a power cut brings back, because another program hadn't synced its move, counts as
  mail that that program added.
- New files and folders are private to their owner.

**Deliveries and saves**

- A mailbox that's missing or has no limits gets try later, and nothing is made. Otherwise a missing `tmp`
  is made even for a message that's then bounced, or if the limits are damaged. The other folders that a
  message needs are made just before it's placed, and a save makes all of its folder's `cur`, `new` and `tmp`.
- A command holds its room for as long as it lives, even if its sender stalls. A dead one's room is
  `doubtful` in `status`. It's charged in full, and a message that fits beside it is accepted.
- A command whose room is lost to lowered limits or a rebuilt tally gets try later.
- A delivery that's killed after placing its message leaves it there, so a retry makes a second copy.
- At the start of a save, 73 comes before 66, and both before the quota's answer. A PATH that's too long
  for the disk gets 73.

**Replacements**

- An empty input with no `--size` changes no message and holds no room. Its try later comes after 73, 66
  and a repeat's accept, and before the quota's answer. `--size 0` saves an empty message.
- An OLD that the tally hasn't counted, or whose deletion would give nothing back, frees nothing until a
  recount. The save starts one if it needs that room.
- If OLD is moved, deleted or replaced before the new version is placed, the answer is 66, unless the save
  is then a repeat. That goes for an OLD at PATH too, but if what's there at the start is no message, such
  as a folder, it's 73.
- Another hard link to OLD at PATH gets 73. If it's a repeat, it's accepted and both names stay.
- On a disk that can't swap two names, the answer is try later, unless it's a repeat.
- A replacement holds only the bytes by which it's larger than OLD, and `status` shows those. A second
  one of the same OLD isn't held up by the first, and whichever finishes first is accepted. The other is
  too if it's then a repeat.
- If OLD gains or loses a link while the input is read, or is first counted then, the save is judged
  again. If another program moves or changes the new version on its way from OLD to PATH, the answer
  is try later.
- A power cut during a replacement can leave the new version under both names, as one message.
- If the race and the kill that README.md describes come at once, the new version stays at OLD.

**Repeats**

- A repeat is accepted whoever put the message at PATH, even while the input was read, and leaves that
  file as it is. It syncs the file and its folders, and waits for the tally's lock as any save does.
- A save that may be a repeat holds no room while it reads its input, but does copy that to `tmp`. So
  on a full disk it gets try later, even if it would have been a repeat or a clash.
- If `--size` isn't the size of what's at PATH, a 73 comes before the input is read. Otherwise all of the
  input is read first, and with `--size`, input of another length gets try later.
- Only PATH is looked at, and a symbolic link is never a repeat. If the same message has been moved or
  deleted, even during the input, it's an ordinary save. If a different one was there at the start, that's
  still 73. So is a message that can't be opened for lack of permission.
- A repeat is accepted if OLD is the very file that's at PATH, or if no message has OLD's name, even if it
  was only moved elsewhere.
- A save that finds PATH taken late, and then vacant when it comes to compare, gets try later.
- A repeat is missed if PATH is OLD and is rewritten in place during the input, and `--size` wasn't OLD's
  size at the start. It's accepted as a replacement.

**Deletions**

- Deleting a message that has been edited gives back what was charged for it. Deleting one that the tally
  never counted leaves the tally as it was.
- A deletion works on a full disk. It gives nothing back until the next recount then, or when:
  - the tally is missing or damaged;
  - the message was last counted by a recount whose `quota/index` is missing, damaged or was never written;
  - the message replaced another, and its save was killed before confirming it;
  - the file's device or inode number has changed, as after a restore, or the clock was set back between
    its creation and its count;
  - the disk keeps no birth times, or Linux is older than 5.8, and the file's size or modification time has
    changed since it was charged.
- A deletion waits for a recount that's writing its index, and deliveries wait behind it. If that
  takes longer than `--wait`, it removes nothing and answers try later.
- A new file can be taken for a counted one that another program removed, if it has that one's inode
  and was born within a clock tick of its last change. On a disk with no birth times, it needs the
  inode, size and modification time. Deleting it gives back the removed one's room, once.

**Recounts**

- The tally is long after 1,000 finished entries, and the command that finds it so recounts. A missing or
  damaged tally is recounted by the next delivery or save. A repeat leaves all of those to the next command.
- A recount verifies the tally for later bounces only if the folders had been still for 2 s. A message
  that's edited in place doesn't end a verification, but is noticed by the next recount.
- One recount runs at a time. It starts again if a folder is made, renamed or removed, or if the
  kernel drops events. It fails with try later after five starts, if inotify has no room for it, or if
  messages are renamed too fast for it to catch up.
- If two files arrive at one name in a row while a recount has the tally's lock, it may miss the second,
  as if that had come just after.
- A recount removes a dead save's `.aside.` file if it's a spare version. A message that was taken by
  mistake goes in the inbox, and only then does a recount make a missing `new`.
- An `.aside.` file stays if its seal is lost, as a power cut could do on a disk that reorders changes to a
  folder, or if the seal's owner, mode or links change on a disk that keeps no birth times.
- A power cut can bring back a file that a recount removed from `tmp`, until the next recount.

**Drift**

- A recount that another command starts writes any drift to standard error. Names in a report are
  percent-encoded, and its reasons call a save a delivery too.
- A drift names a message as it was charged, and a new name is no drift. But one that was also
  edited, or whose `--size` delivery died before confirming it, shows as one gone and one added.
- A drift can take two messages of one name in different folders for one that has changed size.
- What a damaged tally's lost lines had recorded shows as other programs' doing, below the line that
  reports the damage.
- A counted message that's deleted or replaced with no credit, as when it has a link outside the folders,
  shows as removed by another program or by a deletion that was cut short.
