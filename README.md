# mailquota

Keeps a Maildir++ mailbox within a byte limit and a message limit while deliveries, deletions, moves
and a recount run together, without scanning the folders for every message. It needs Linux and a
local disk. Run it as the mailbox's owner.

Build it with `stet release -o out/mailquota`, and put `out` on your PATH.

    $ mailquota limit box --bytes 20 --messages 100
    $ echo 'Subject: hello' | mailquota deliver box
    accept new/1799331757.R427a3efdf605462b40ffb895.mailquota
    $ echo 'Subject: again' | mailquota deliver box
    over quota
    $ echo hi > box/cur/stray
    $ mailquota recount box
    counted: 18 bytes in 2 messages
    drift: +3 bytes, +1 message
      +3 bytes, +1 message: stray was added by another program
    $ mailquota delete box cur/stray
    $ mailquota status box
    limit: 20 bytes in 100 messages
    stored: 15 bytes in 1 message

| Exit code | Meaning |
|-|-|
| 0 | Accept, or done |
| 75 | Try later. This is every failure, and for `deliver` even a wrong command line |
| 77 | Over quota |
| 66 | `delete` found no such message |
| 2 | A wrong command line for any other command |

`deliver --size BYTES` answers before it reads a message that doesn't fit, and notices one that was
cut short. `--wait TIME` sets how long to wait for each lock, which is 10s by default. There's no
command to move a message: any program may just rename it.

## What a deletion gives back

Deleting a message that was delivered or recounted gives back at once just what was charged for it,
even if it has been moved, renamed or edited since. Deleting one that the tally never counted, such
as another program's draft or copy, leaves the tally as it was.

Sometimes it can't be told whether a message was counted. It's deleted all the same, and its room
comes back at the next recount. That's so when:

- The tally is missing or damaged.
- The message was last counted by a recount, and `quota/index` is missing or damaged, or that recount
  was stopped or ran out of disk space before writing it.
- The message was last counted by a version of mailquota that kept no index.
- The file's device or inode number has changed, as after a restore from a backup, or the clock was
  set back between its creation and its count.
- The disk keeps no birth times, or Linux is older than 5.8, and the file's size or modification time
  has changed since it was charged.

The next recount comes when you run `recount`, when a message doesn't seem to fit, when a delivery
finds the tally missing or damaged, or after 1,000 finished entries. So that room is always found
before any mail is bounced.

Run `recount` once on each mailbox after upgrading from a version with no index. Those credited every
deletion, and may have left the tally too low.

## How it works

- **A delivery** appends a reservation to `quota/tally`, syncs the message in `tmp`, renames it into
  `new`, and appends a confirmation. It keeps its file locked, so a reservation whose file isn't
  locked belongs to a dead process. That entry is doubtful, and stays charged until a recount.
- **A deletion** looks up the file's charge in the tally and in `quota/index`, removes the message,
  and then appends a credit. It knows a file by its inode and its birth time, and not by its name.
- **A recount** lists the folders while inotify reports what changes, and locks the tally only for
  the last few changes. Then it writes the index of the files that it counted. Commands start one
  themselves when the tally is missing, damaged or long, or when a message doesn't seem to fit.
- **A bounce** needs a verified tally: one that was recounted under the same lock, or whose folders
  haven't changed since it was.

On one test machine, a delivery to a mailbox of a million messages took 3 ms. A recount of it took
about 5 s and 550 MB, and held other deliveries up for about 0.1 s, even with 80,000 renames a second.
A deletion there took 5 ms, or up to about 0.2 s more while a recount wrote its 44 MB index.

## What's proved

- A message is given room exactly when it fits beside all that the tally has as stored or reserved.
  It's placed only while the tally holds that room and is within both limits.
- Each entry changes the tally by exactly its own size, and leaves other reservations alone.
- A delivery answers over quota only if it took the tally as verified, and the message wouldn't fit
  even with no reservations. That message is never placed.
- A tally is taken as verified only in a turn that's marked as having recounted, or if the folders'
  fingerprint is the recorded one.
- A delivery answers accept only after the message was synced, renamed and its folder synced. Once
  it has tried to place the message, it doesn't release the room. Any failure gives try later.
- A credit comes only after the message was removed and its folder synced.
- A deletion records only the charge that it found. That's the size in a reservation, a confirmation
  or the index's answer, for the same device and inode. If the file's birth time is known, the charge
  isn't for a file that was last seen to change before then.
- No charge is found for a file whose latest entry is a credit. One is always found if that entry is
  a confirmation, or if it has no entry and the index gave it, provided that it's taken for the same
  file.

## What's only tested

The proofs are about one process and the tally that it read. These are tested, on a simulated machine
with kills, power cuts, disk faults and a second command at each file operation, and with real
processes:

- That the rule is given the message's real size and the current tally and limits.
- That the locks keep processes apart, and that the tally never has less than the folders hold.
- That the index gives just the files that were counted, that a moved or edited file is taken for the
  same one, and that a deletion looks up the file that it removes and credits the charge it finds.
- That a deletion with no credit gets no mail bounced that fits.
- That a recount is exact, and counts a moved message once.
- That the fingerprint changes whenever the folders do.
- That a tally reads back as it was written, and that damage is noticed.
- That each drift is traced to the right message and cause.
- That a delivery that fits lists no folder.
