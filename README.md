# mailquota

Keeps a Maildir++ mailbox within a byte limit and a message limit while deliveries, saves, deletions,
moves and a recount run together, without scanning the folders for every message. It needs Linux and a
local disk. Run it as the mailbox's owner.

Build it with `stet release -o out/mailquota`, and put `out` on your PATH.

    $ mailquota limit box --bytes 20 --messages 100
    $ echo 'Subject: hello' | mailquota deliver box
    accept new/1799331757.R427a3efdf605462b40ffb895.mailquota
    $ echo 'Subject: again' | mailquota deliver box
    over quota
    $ echo hi > box/cur/stray
    $ mailquota recount box
    counted: 18 bytes in 2 messages
    drift: +3 bytes, +1 message
      +3 bytes, +1 message: stray was added by another program
    $ mailquota delete box cur/stray
    $ mailquota status box
    limit: 20 bytes in 100 messages
    stored: 15 bytes in 1 message
    $ echo 'Hi' | mailquota save box .Drafts/cur/d1:2,D
    accept .Drafts/cur/d1:2,D
    $ echo 'Hi B' | mailquota save box .Sent/cur/s1:2,S --replace .Drafts/cur/d1:2,D
    accept .Sent/cur/s1:2,S

| Exit code | Meaning |
|-|-|
| 0 | Accept, or done |
| 75 | Try later. This is every failure that the program can catch, and for `deliver` even a wrong command line |
| 77 | Over quota |
| 73 | `save` was given a path that something else has, or where a message wouldn't be counted |
| 66 | `delete` or `save --replace` found no such message |
| 2 | A wrong command line for any other command |
| 102 | It ran out of memory or threads, and couldn't answer 75: see below |

`deliver --size BYTES` answers before it reads a message that doesn't fit, and notices one that was
cut short. `--wait TIME` sets how long to wait for each lock, which is 10s by default. There's no
command to move a message: any program may just rename it.

`deliver` and `save` make the folders that they need, as after a restore that drops empty ones. A mailbox
that's missing or has no limits gets try later, and nothing is made.

## Setting up a mail server

Have it run this:

    sh -c 'trap "exit 75" EXIT; mailquota deliver "$@"; c=$?; case $c in 0|77) trap - EXIT; exit $c; esac' sh /var/mail/ann

It turns every exit code but 0 and 77 into 75, even if the shell can't start the program. **Without it, a
busy server can bounce mail that fits.** mailquota can't choose its exit code when it's too short of memory
or threads to get started, as under `ulimit -v 65536`. Stet's runtime then ends it with 102. Nor can it when
a signal kills it. Callers of the other commands should take such an ending for try later too.

**Give the mailbox's full path.** A bare name such as `-h` or `--help` is read as an option. That exits
with 0, which the server takes for accept, and the mail is lost.

## Saving drafts and sent mail

`save MAILBOX PATH` stores standard input at PATH, within the same quota and with the same answers,
`--size` and `--wait` as `deliver`. It makes a missing folder, and never overwrites what's at PATH.

With `--replace OLD`, the new message takes the place of OLD, which may be at PATH or in any folder.

- It's judged as if OLD had been deleted. One that's no larger is accepted even over the limits.
- An OLD with another hard link frees nothing. One that the tally hasn't counted frees nothing until a
  recount, which the save starts if it needs that room.
- If OLD is moved, deleted or replaced before the new one is placed, the answer is 66, unless the save
  is then a repeat.
- After try later, a kill or a power cut, either version may be left, and the new one may be at OLD.
- The disk has to be able to swap two names, as ext4, XFS, Btrfs and tmpfs can.

At the start, 73 comes before 66, and both before the quota's answer. After any of 73, 66 and 77, no
message has changed.

**Give `--size` whenever you can.** Without it, input that's cut short, as when the webmail dies, can't
be told from a whole message. It's accepted, and replaces OLD. Only an empty input is noticed: with
`--replace` and no `--size`, it gets `try later: the input is empty`, changes no message and holds no room.
That comes after 73, 66 and a repeat's accept, and before the quota's answer. `--size 0` saves an empty
message.

**One case can leave two versions.** Linux can't replace a name only if it's still a given file, so a
save swaps, looks at what it got, and swaps back if that's not OLD. Suppose that another program puts
its own message at OLD just before the swap, and the save is killed just after. That message waits in
`tmp` until the next recount puts it in the inbox. The new version stays at OLD, and if the old one was
moved elsewhere, both remain.

### Sending a save again

If you don't know how a save ended, send it again. It's a *repeat* if the message at PATH has exactly
the bytes of its input, whoever put it there and even if it came while the input was read. The answer is
`accept PATH`.

- The file stays as it is, and is synced. A repeat needs no room and isn't charged, so it's accepted
  even over the limits. It does need disk space for a copy of its input in `tmp`.
- With `--replace OLD`, it's accepted if OLD has gone, or is the very file that's at PATH. While another
  message is at OLD, the answer is still 73, since there would be two versions.
- If `--size` isn't the size of what's at PATH, a 73 comes before the input is read. Otherwise all of
  the input is read first, and with `--size`, input of another length gets try later.
- A symbolic link is never a repeat.
- Only PATH is looked at. If the message has since been moved, it's an ordinary save.

## What a deletion gives back

Deleting a message that was delivered, saved or recounted gives back at once just what was charged for it,
even if it has been moved, renamed or edited since. Deleting one that the tally never counted, such
as another program's draft or copy, leaves the tally as it was.

Sometimes it can't be told whether a message was counted. It's deleted all the same, and its room
comes back at the next recount. That's so when:

- The tally is missing or damaged.
- The message was last counted by a recount, and `quota/index` is missing or damaged, or that recount
  was stopped or ran out of disk space before writing it.
- The message was last counted by a version of mailquota that kept no index.
- The message replaced another, and its save was killed before confirming it.
- The file's device or inode number has changed, as after a restore from a backup, or the clock was
  set back between its creation and its count.
- The disk keeps no birth times, or Linux is older than 5.8, and the file's size or modification time
  has changed since it was charged.

The next recount comes when you run `recount`, when a message doesn't seem to fit, when a delivery or a
save that's no repeat finds the tally missing or damaged, or after 1,000 finished entries. So that room
is always found before any mail is bounced.

Run `recount` once on each mailbox after upgrading from a version with no index. Those credited every
deletion, and may have left the tally too low.

## What a recount does in `tmp`

It removes the files of dead deliveries and saves. Their names begin with `.draft.`, `.aside.` or `.seal.`,
which no message's can, so use `ls -A` to see them. A message that's parked in `tmp` stays there,
uncounted, and so does any other program's file.

A save that's killed can leave an `.aside.` file. That's a spare version, which is removed, or rarely a
message that was taken by mistake, which goes in the inbox. **In a copy of the mailbox,** as after a
migration or a restore, a recount can't tell which. It leaves the file in `tmp`, uncounted, for you to look
at and remove. To avoid that, run `recount` before you copy.

A copy is known by the empty `.seal.` file that's made just before. So an `.aside.` file also stays if its
seal is lost, as a power cut could do on a disk that reorders changes to a folder, or if the seal's owner,
mode or links change on a disk that keeps no birth times.

Earlier versions gave a draft its message's name, which ends in `.mailquota`. Such a leftover can't be
told from a parked message, so it stays too, until you remove it. What their saves set aside has inode
numbers after that name. The first recount deals with it as with an `.aside.` file if the tally has that
save, and the file's birth time shows that it's no copy. Otherwise it stays.

## How it works

- **A delivery** appends a reservation to `quota/tally`, syncs the message in `tmp`, renames it into
  `new`, and appends a confirmation. It keeps its file locked, so a reservation whose file isn't
  locked belongs to a dead process. That entry is doubtful, and stays charged until a recount.
- **A save** does the same, with a rename that can't overwrite. **A replacement** reserves only what it
  adds to OLD, which stays charged. It swaps its file with OLD in one step, checks that it got the right
  one, and renames the new one to PATH. Then it confirms that, and removes and credits the old one.
- **A repeat** compares its input with the file at PATH, and then takes the tally's lock to check that
  the file is still there, since a save that can't sync its message takes it back.
- **A deletion** looks up the file's charge in the tally and in `quota/index`, removes the message,
  and then appends a credit. It knows a file by its inode and its birth time, and not by its name.
- **A recount** lists the folders while inotify reports what changes, and locks the tally only for
  the last few changes. Then it writes the index of the files that it counted. Commands start one
  themselves when the tally is missing, damaged or long, or when a message doesn't seem to fit.
- **A bounce** needs a verified tally: one that was recounted under the same lock, or whose folders
  haven't changed since it was.

On one test machine, a delivery to a mailbox of a million messages took 3 ms. A recount of it took
about 5 s and 500 MB, and held other deliveries up for about 0.1 s, or 0.3 s with 20,000 renames a
second. Much faster renaming can make a recount give up with try later. A deletion took 5 ms, or up to
about 0.2 s more while a recount wrote its 44 MB index. A save took about a tenth longer than a delivery,
and a replacement about 40% longer. A repeat took about 60% as long as a save, or 1 to 3 s for 2 GB.

An earlier version takes a tally that has a replacement in it for damaged, and recounts.

## What's proved

Each proof is about one process, and the answers that the system gave it. None is about two processes
at once, or about what a crash leaves on the disk. So it's only tested that commands running together
stay within the limits. The rules below share two more gaps:

- The proofs say when a command may accept or refuse. It's only tested that it then gives that answer,
  and not try later.
- Where a rule says that "a folder" or "a file" was synced, it's only tested that it's the right one.

Below, a *turn* is one holding of the tally's lock. A *sound* tally is one that's there and shows no
damage. The *fingerprint* sums up when each folder last changed.

**Deliveries**

- A message is given room exactly when it fits beside all that a sound tally has as stored or reserved.
  It's placed only while the tally holds that room and is within both limits, as they were read under
  the lock.
- The size that's judged, reserved and confirmed for a placed message is that of the bytes that were
  written to its file. Those are all of the input, each piece once and in order.
- Each entry changes the tally by exactly its own size, and leaves other reservations alone. A
  replacement's reservation holds only what it adds to OLD. An entry is refused only if it can't follow
  the earlier ones, as when it confirms what nobody reserved.
- A delivery answers over quota only if it took the tally as verified, and the message wouldn't fit
  even with no reservations. That message is never placed.
- A tally is taken as verified only if it stores just what a recount found. Either that count was
  brought up to date in the same turn, or the folders' fingerprint, taken in this turn, is the one that
  was recorded with it. That the fingerprint changes with the folders is only tested.
- A delivery answers accept only after the message was written, synced and renamed, and a folder was
  synced. Once it has tried to place the message, it doesn't release the room. A delivery that fails
  answers try later.
- A delivery lists no folder unless it found the tally missing, damaged or long, or the message didn't
  seem to fit.

**Saves**

- A message is given room and placed as a delivery's is, but may count on the room that OLD frees. One
  that's no larger than what it frees needn't be within the limits.
- A replacement counts on OLD's room only if OLD was found in that turn to have one link and to be
  charged at its size. It's accepted on that basis only if OLD still had one link after the swap.
- With no `--size`, an empty replacement is never given room, bounced or placed.
- Unless it's a repeat, a save answers accept only after its message was written, synced and placed, and
  a folder was synced. A replacement has also made its swap and checked for OLD's file, and it syncs a
  folder before it moves the message on to PATH. That it uses the right names is only tested.
- It answers over quota only on a tally that it took as verified, and after a recount if OLD's charge
  was in doubt. It has then made no folder and placed nothing.
- It answers 73 only if it took PATH to be taken or unusable, and 66 only if it took OLD to be missing.
  A save that fails in any other way answers try later. That it judges PATH and OLD rightly is only
  tested.
- Outside a recount, it uses no rename that can overwrite, but for the swap. It removes files only
  when it clears up after itself, and keeps one that it took from a folder unless it had marked that file
  for removal. That it clears up only in `tmp`, and marks only OLD and the new version, is only tested.
- It credits only the charge that was found for OLD, after removing OLD and finding no link to it left.
- It lists no folder unless it found the tally missing, damaged or long, or the message didn't seem to
  fit.

**Repeats**

- Two files are found equal exactly when they hold the same bytes, if neither changes meanwhile.
- A save is taken for a repeat only after all of its input was written, and that file was found equal to
  the one opened at PATH. In a turn after that, PATH still had the inode, size and times that were read
  before the comparison. A file and a folder were synced.
- A save that's taken for a repeat isn't refused, and has placed and confirmed nothing. That a save looks
  for a repeat whenever it should, and refuses one whose OLD is still there, is only tested.
- A save that's found to be a repeat before it asks for room adds nothing to the tally and lists no
  folder. One that's found later has tried to release its room.

**Recounts**

A recount's *scan* looks up names and collects Linux's events. From those, its *census* works out what's
in the folders. It has *settled* once no name is left to look up and no move is half seen.

- A settled census has each message once, at its size, and no other, however messages were moved,
  swapped, added or removed meanwhile. This assumes that it was given every name, and events that tell of
  every change in order, as `src/folders.stet` sets out. That the scan does give it those is only tested.
- If two files arrive at one name in a row, Linux may report only the first. The census allows for that
  up to the recount's turn. One that's hidden during the turn is missed, as if it had come just after.
- The census doesn't settle just after a file is seen to leave a folder, since it may yet arrive in
  another. To wait out such moves, the scan reads that folder before it collects more events, and does
  the same after looking names up. It goes no further if Linux says that it dropped any events.
- A recount replaces the tally only with the total of a settled census that was brought up to date in
  that turn. It drops a sound tally's reservation only if it took that delivery to have ended.
- When it clears up `tmp`, it removes or moves only files there whose names no message can have. The one
  exception is a file that it took for what an earlier version's save set aside. That it judges those
  rightly is only tested.
- A drift is what was found, less what the tally had stored or held for dead deliveries. Its reasons
  add up to it, and none of it is left untraced unless the last recount's list of messages couldn't be
  read. Which message and cause each reason names is only tested.

**Deletions**

- A deletion succeeds only if the message was removed and a folder was synced.
- A credit comes only after the message was removed and a folder was synced, and only if the file then
  had no other link.
- A deletion credits only a charge that the tally or the index has for the device and inode of the file
  that it opened. If the file's birth time is known, that's never the charge of a file that was last seen
  to change before this one was made.
- A charge that's found is credited once, and the tally then charges just that much less. The
  exceptions are a file with another link, a step that fails, and a tally that has less than that.
- No charge is found for a file whose latest entry is a credit. One is always found if that entry is
  a confirmation, or if the file has no entry and the index gave one. Either has to be taken for the same
  file, and not an earlier one with its inode.

**The tally's file**

- Any entry is appended as one line, whose text reads back as that entry. So does the first line, if
  its ID and fingerprint are single words and the fingerprint isn't `-`. A reader that has got as far as
  the writer accepts the next line's checksum. Reading a whole file, line after line, is only tested.

## What's checked as it runs

- The checksum of each line of the tally, the limits and the list of messages, and of each record of
  the index that a lookup reads. A tally that has lost whole lines from its end still passes, and can
  be too low until the next recount.
- That each entry can follow the ones above it.
- That the last recount's list of messages adds up to what that recount counted. The proof about a
  drift's reasons rests on this.

## What's only tested

These are tested on a simulated machine, with kills, power cuts, disk faults and a second command at
each file operation, and most of them with real processes too:

- That the locks keep processes apart, and tell a dead delivery from a running one.
- That the right folders are synced, and that the tally never has less than the folders hold.
- That a replacement leaves exactly one whole version, and harms no message that another program moves,
  links or puts in its way. The one exception, above, takes such a race and a kill at once.
- That sending a save again leaves one copy, wherever the first was stopped, and that identical saves at
  once are charged once.
- That a refused save changes no message and holds no room, and that an accepted one is no drift.
- That a scan lists every folder, passes on every event and starts again when the folders change, so
  that a whole recount is exact. That reading a folder waits out a rename there is assumed of Linux.
- That a recount removes dead deliveries' files, and leaves other programs' hidden files.
- That a recount of a copy adds no version to the folders, wherever a replacement was stopped.
- That missing folders are made, and that a message that's accepted into one survives a power cut.
- That the fingerprint changes whenever the folders do.
- That the index gives just the files that were counted.
- That a moved or edited file is taken for the same one, and a new one with an old one's inode isn't.
  For this the simulated disk is made to reuse inodes and keep birth times. It reuses them only between
  commands.
- That a deletion with no credit gets no mail bounced that fits.
- That a whole tally reads back as it was written, and that a torn or changed line is noticed.
- That each drift is traced to the right message and cause, and printed.

These are tested only on a real disk: that new files are private, that symbolic links aren't followed,
that a message that's being taken back isn't taken for a repeat, that a name that's too long is refused,
that a recount finds an arrival that Linux has hidden, that the fingerprint tells apart two folders with
the same change time, and that the command line for mail servers exits only with 0, 75 or 77.
