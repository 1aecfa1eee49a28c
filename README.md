# mailquota

mailquota keeps a Maildir++ mailbox within a byte limit and a message limit. A mail server runs it to
deliver a message, and a webmail runs it to save or delete one. Many of them can run at once, and each
delivery or save is answered with accept, try later or over quota. It needs Linux and a local disk.

So that it needn't scan the folders for every message, it keeps a *tally*, which is a file that says how
much is stored and how much is reserved for messages on their way in. The tally can go wrong if a command
crashes, or if another program adds or removes mail. A *recount* counts the folders and corrects the tally
while the other commands keep working. The difference that it finds is the *drift*, and it gives the
reasons for that.

## What you can rely on

- Deliveries and saves together never take a mailbox over a limit, or further over one, even if some of
  them crash. Mail that another program adds isn't charged until the next recount.
- Mail is bounced only if a count of the folders shows that it doesn't fit. Doubt means try later.
- An accepted message is on the disk, whole, even after a power cut.
- A message that's moved between folders during a recount is counted exactly once.
- A replacement leaves one whole version of the message, and harms no other message.

These have the exceptions under [Limits](#limits). Each is tested, and parts of each are
[proved](#whats-proved).

## Try it

Build it with `stet release -o out/mailquota`, and put `out` on your PATH. Run it as the mailbox's owner.
This example starts in an empty folder. The name of the delivered message is different each time.

    $ mailquota limit box --bytes 20 --messages 100
    $ echo 'Subject: hello' | mailquota deliver box
    accept new/1799331757.R427a3efdf605462b40ffb895.mailquota
    $ echo 'Subject: again' | mailquota deliver box
    over quota
    $ echo hi > box/cur/stray
    $ mailquota recount box
    counted: 18 bytes in 2 messages
    drift: +3 bytes, +1 message
      +3 bytes, +1 message: stray was added by another program
    $ mailquota delete box cur/stray
    $ mailquota status box
    limit: 20 bytes in 100 messages
    stored: 15 bytes in 1 message
    $ echo 'Hi' | mailquota save box .Drafts/cur/d1:2,D
    accept .Drafts/cur/d1:2,D
    $ echo 'Hi B' | mailquota save box .Sent/cur/s1:2,S --replace .Drafts/cur/d1:2,D
    accept .Sent/cur/s1:2,S

| Exit code | Meaning |
|-|-|
| 0 | The message was accepted, or the command is done. |
| 75 | Try later. This is every failure that it can catch, and for `deliver` even a wrong command line. |
| 77 | The message is over quota. |
| 73 | `save` was given a path that something else has, or where a message wouldn't be counted. |
| 66 | `delete` or `save --replace` found no such message. |
| 2 | The command line is wrong, for any command but `deliver`. |
| 102 | It ran out of memory or threads. Take this, or death by a signal, for try later. |

With `--size BYTES`, a delivery or a save answers before it reads a message that doesn't fit, and notices
one that was cut short. `--wait TIME` sets how long to wait for each lock, which is 10s by default. There's
no command to move a message, since any program may just rename it.

## Setting up a mail server

Have the server run this, with the message on standard input:

    sh -c 'trap "exit 75" EXIT; mailquota deliver "$@"; c=$?; case $c in 0|77) trap - EXIT; exit $c; esac' sh /var/mail/ann

It turns every exit code but 0 and 77 into 75. **Without it, a busy server can bounce mail that fits,**
since mailquota can't choose its exit code when it's killed or can't get started.

**Give the mailbox's full path.** A bare name such as `-h` is read as an option. That exits with 0, which
the server takes for accept, and the mail is lost.

## Saving drafts and sent mail

`save MAILBOX PATH` stores standard input at PATH, within the same quota as `deliver`. It makes a missing
folder, and never overwrites what's at PATH.

With `--replace OLD`, the new message takes the place of OLD, which may be at PATH or in any folder. It's
judged as if OLD had been deleted, so one that's no larger is accepted even over the limits. But an OLD
with another hard link frees nothing. After 73, 66 or 77, no message has changed. After try later or a
crash, either version may be left, and the new one may be at OLD.

**Give `--size` whenever you can.** Without it, input that's cut short can't be told from a whole message,
and replaces OLD. Only an empty replacement is noticed, and gets try later.

If you don't know how a save ended, send it again. It's a *repeat* if the message at PATH has exactly the
bytes of the input. A repeat is accepted even over the limits, and isn't charged again. It gets 73 while
another message is still at OLD, since there would be two versions.

## Deleting and recounting

`delete` gives back at once just what the tally had charged for the message, even if that has been moved
or renamed. If it can't tell what was charged, it still deletes the message, and the room comes back at the
next recount.

You needn't run `recount` yourself. A delivery or a save starts one when the tally is missing, damaged or
long, or when the room that a dead command reserved is in its way. It also does before it bounces a message,
unless the folders haven't changed since the last one. But if a message would fit were it not for the room
that running deliveries hold, it gets try later with no recount, even if the tally is too high.

A recount also removes the files that dead commands left in `tmp`. Their names begin with `.draft.`,
`.aside.` or `.seal.`. It leaves other programs' files there, and doesn't count them.

On one test machine, a delivery to a mailbox of a million messages took 3 ms. A recount of it took about
5 s and 500 MB, and held up other deliveries for about 0.1 s.

## Limits

- A large mailbox stops taking mail if there's too little memory for its recount.
- Stop deliveries before you swap a mailbox for a copy. One that's running can leave its message in the
  old mailbox, or stall for minutes.
- Run `recount` before you copy a mailbox. In a copy, a recount leaves a killed save's `.aside.` file in
  `tmp` for you to look at, since it can't tell a spare version from a message that was taken by mistake.
- Read standard error, since a long drift can block a command until you do. Don't show it to senders,
  since it names messages.
- With no `--size`, the quota doesn't bound what's written to `tmp`.
- A `cur` that's a symbolic link isn't counted, so mail there can exceed the limits. So can a message
  that's parked in `tmp` during a recount and then brought back.
- A tally that has lost whole lines from its end, as in a partial restore, can be too low until the next
  recount.
- Mail that fits can be bounced after another program cuts a message shorter in place, or while it moves
  one by copying.
- An unreadable message can't be deleted or replaced, and an unreadable folder fails every recount.
- `--replace` needs a disk that can swap two names, as ext4, XFS, Btrfs and tmpfs can.
- Another program's move by link and unlink can undo an accepted replacement that comes between the two.
- Two versions can be left if another program puts its own message at OLD just before a save swaps it out,
  and the save is killed just after. The next recount puts that program's message in the inbox.

## Earlier versions

- Run `recount` once on each mailbox after upgrading from a version that kept no `quota/index`. Those
  credited every deletion, and may have left the tally too low.
- Earlier versions left files in `tmp` whose names end in `.mailquota`. Those look like parked messages, so
  they stay until you remove them. If such a name has inode numbers after it, a recount clears the file,
  provided that the tally has its save and its birth time shows that it's no copy.
- An earlier version takes a tally that has a replacement in it for damaged, and recounts.

## What's proved

The compiler proves these for every input. Each proof is about one process, and the answers that the
system gave it. The claims beside the code in `src/` have the exact terms.

- **Room.** A message is given room exactly when it fits beside all that an undamaged tally has as
  stored or reserved. It's placed only while the tally holds that room. A replacement may count on OLD's
  room, but only if OLD was found to have one link, and to be charged at its size. It needs no room if it's
  no larger than that.
- **Accept.** Unless it's a repeat, a message is accepted only after all of its input was written, and it
  was synced and placed, and a folder was synced.
- **Over quota.** A message is bounced only if it wouldn't fit even with no reservations, by a tally that
  stores just what a recount found. Either that count was brought up to date under the same lock, or the
  folders' change times still matched it. A bounced message is never placed.
- **Failures.** A delivery that catches a failure answers try later. So does a save, unless it took PATH to
  be taken or unusable, or OLD to be missing.
- **Repeats.** A save is taken for a repeat only if its input was found equal to the file at PATH, and
  that file looked unchanged afterwards. It has then placed and confirmed nothing.
- **Deletions.** A deletion or a replacement credits only the charge that was found for its file, and only
  after that file was removed and had no link left.
- **Recounts.** A recount's total has each message once, however messages were moved meanwhile. This
  assumes that the count was given every name, and every change in order, as `src/folders.stet` sets out.
- **Drift.** A drift's reasons add up to it. None of it is left untraced unless the last recount's list of
  messages can't be read. That the list adds up to that recount's total is checked whenever it's read.
- **Speed.** A delivery or a save lists no folder unless the tally was missing, damaged or long, or had no
  room for the message.

As it runs, it also checks the checksum of each line that it reads from the tally, and that each entry can
follow the ones above it.

## What's only tested

No proof is about two processes at once, or about what a crash leaves on the disk. The tests cover those
on a simulated machine, with kills, power cuts, disk faults and a second command at each file operation.
Scripts try the built program on a real disk too, though with no power cuts. These are only tested:

- Commands that run together stay within the limits, and tell a dead delivery from a running one.
- A command that may accept or refuse does so, and doesn't just answer try later.
- The right files and folders are synced, so that an accepted message survives a power cut.
- A save judges PATH and OLD rightly, and a replacement leaves one whole version and harms no other message.
- Sending a save again leaves one copy, wherever the first was stopped.
- A recount lists every folder and hears of every change, and a change shows in the folders' change times.
- A recount clears dead commands' files from `tmp`, and each drift names the right message and cause.
- A moved file is taken for the same one, and a new file with an old one's inode isn't.
- A whole tally reads back as it was written, and a torn or changed line is noticed.
- The command line for mail servers exits only with 0, 75 or 77.

NOTES.md has the finer rules. To run the proofs and the tests, use `stet prove` and `stet test --scripts`.
