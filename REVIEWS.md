# Reviews

## 2027-01-07, of 25d10d8

### Bugs

**1. A recount destroys an accepted message that another program has parked in `tmp`.**

    mailquota limit box --bytes 1000 --messages 10
    echo precious | mailquota deliver box      # accept new/NAME
    mv box/new/* box/tmp/
    mailquota recount box

- Right: the file stays in `tmp`, uncounted. NOTES.md allows for a parked message, and says that a
  recount removes dead deliveries' files from `tmp` "and no other program's". This delivery had finished.
- Seen: the only copy is deleted. The recount exits with 0, and says that the message "was removed with no
  credit, by another program or by a deletion that was cut short".
- Nobody has to run `recount`. With `--bytes 12`, `echo second | mailquota deliver box` does the same.
- A message that's on its way from another mailbox is lost too: link it into this one's `tmp` under its
  own name, unlink the original, and recount. So is another program's `tmp/notes.mailquota`. The file
  survives with `:2,S` after its name, or in a subfolder's `tmp`.

**2. Minor: a save doesn't make the inbox's missing `tmp`.**

    mailquota limit box --bytes 1000 --messages 10
    rmdir box/tmp                              # as after a restore that drops empty folders
    echo hi | mailquota save box cur/a

- Right: `accept cur/a`. NOTES.md says that a save makes whichever of its folder's `cur`, `new` and `tmp`
  are missing.
- Seen: try later (75), "no such file or folder", until `limit` is run again. Nothing is lost.

### Gaps for the owner to decide

Each was seen, and could hurt a user. README.md or NOTES.md names or implies all but the second and third.

1. **Without `--size`, a sender that dies replaces a good draft with a piece of one.** `printf the |
   mailquota save box cur/d --replace cur/d` is accepted, and so is an empty input. The old version is
   gone. Should `--replace` need `--size`?
2. **A tally that's cut at the end of a line passes as sound.** With a limit of 10 bytes, deliver 9, keep
   only the tally's first line, and deliver 9 more. Both are accepted. The next recount blames another
   program. It takes outside damage, such as a partial restore, since every entry is synced.
3. **The quota doesn't bound `tmp`.** With no `--size`, 300 MB was written there for a 10-byte mailbox.
   Each save that's killed leaves its input there until a recount, and `status` doesn't show it.
4. **A repeat gets 73 while another message is at OLD** (the open question in NOTES.md). If the webmail
   then picks another name, as the ticket says it does, Sent has two copies and the newer draft is gone.
5. **A resent save makes a second copy if just the first one's flags have changed,** as from `d:2,D` to
   `d:2,DS`. So does resending a delivery that was killed after placing its message.
6. **A hard-link backup gets smaller drafts refused.** With a limit of 10 bytes, a 9-byte draft that has a
   link outside the mailbox can't be replaced by a 2-byte one (77).
7. **Mail that fits can be bounced** after another program cuts a message shorter in place, or while it
   moves one by copying.
8. **The limit can be passed** by a message that's parked in `tmp` and brought back, and without bound if
   the inbox's `cur` is a symbolic link. Nothing warns of that link.
9. **A stalled sender holds its `--size` room** for as long as it lives, and other mail gets try later.
10. **A race and a kill during a replacement** left both versions, and moved the other program's message
    to the inbox under a new name, as README.md says.
11. **A repeat on a full disk gets try later,** and **`deliver -h` exits with 0** and delivers nothing.

### Tried, with nothing else found

- Every byte and many odd characters in the names of messages, folders and mailboxes. Names that are too
  long, symbolic links, pipes, extreme file times, odd limits, and one mailbox inside another.
- Closed or unreadable input, closed or full output, signals, a file size limit, and piping the program
  or a message into itself.
- 4,605 runs with a kill or an I/O error at one system call of a save, replacement, repeat, clash,
  delivery, deletion or recount. Each save but the clash was then sent again, and the mailbox recounted.
- 24,000 random steps against a separate model, with links, moves and other programs' changes. Then
  31,000 commands from ten callers at once: the limits held whenever checked, and there was no drift.
- Recounts of 5,000 folders, and of 300,000 messages while they were moved or one was written. Each took
  about a second. A 200 MB repeat, and the same with one bit changed at the ends and at 64 KiB.
- Not tried: real power cuts, files that the user may not read, and disks other than ext4 and tmpfs.

## 2027-01-07, second review, of 15dd790

The code is the same as above. This review looked where that one didn't.

### Bugs

**3. After a killed replacement, moving the mailbox by copying brings the replaced draft back.**

    mailquota limit box --bytes 12 --messages 10
    echo 'old draft' | mailquota save box cur/d
    echo 'new draft' | strace -o /dev/null -e inject=unlinkat:signal=KILL \
        mailquota save box cur/d --replace cur/d                  # killed after placing it
    echo 'new draft' | mailquota save box cur/d --replace cur/d   # accept cur/d
    cp -a box moved                                               # as in a migration or a restore
    mailquota recount moved

- Right: 10 bytes in 1 message, as a recount of `box` gives. Rule 10 in NOTES.md promises one version,
  and its only exception needs a race with another program. Nothing raced here.
- Seen: 20 bytes in 2 messages, with a limit of 12. The old draft is in `new` as unread mail, and the
  recount says that it "was added by another program".
- Nobody has to run `recount`. `echo x | mailquota deliver moved` does the same, and is then bounced
  (77). `box` accepts that message.
- If the kill comes just before the swap, the draft that was never accepted turns up in `new` instead.

**4. A delivery that's short of memory or threads as it starts exits with 102, and not 75.**

    mailquota limit box --bytes 1000 --messages 10
    (ulimit -v 65536; echo hi | mailquota deliver box)
    echo hi | strace -o /dev/null -f -e inject=clone:error=EAGAIN mailquota deliver box

- The last line stands in for a busy server that has reached its limit on processes.
- Right: try later (75). README.md says that's "every failure", and so does rule 2.
- Seen: 102, with nothing delivered. A mail server that retries only on 75 bounces mail that fits. It's
  the same if the system's table of open files is full (injected), and for `save`.
- The message is the runtime's, so the program may not be able to help it. README.md gives no warning.
- Also, `recount` exits with 102 if it runs out of memory, and `status >/dev/full` with 101.

**5. Minor: a delivery stalls for five minutes if its mailbox is replaced.**

    mailquota limit box --bytes 5 --messages 10; mailquota recount box
    (sleep 2; echo too long) | mailquota deliver box --wait 1s &
    sleep 1; mv box box.old; cp -a box.old box; wait

- Right: an answer within seconds. The mailbox is empty, and nobody holds a lock.
- Seen: try later after 303 s, since "the folders changed too fast for a recount".

**6. Minor: mail gets try later for room that's really free.**

    mailquota limit box --bytes 20 --messages 10
    echo 123456789 | mailquota deliver box; rm box/new/*
    (sleep 2; echo 1234567) | mailquota deliver box --size 8 &
    sleep 0.5; echo 1234 | mailquota deliver box

- Right: accept, since 8 and 5 bytes fit in 20. README.md says that a recount comes "when a message
  doesn't seem to fit". NOTES.md holds up a message that fits "only if running deliveries fail".
- Seen: no recount, and "try later: the room is reserved for other deliveries".

### More gaps for the owner to decide

Each was seen, and could hurt a user.

12. **Under a memory limit, a large mailbox stops taking mail once its tally is long.** With 200,000
    messages and 128 MB of address space, 500 deliveries were accepted. All of the next 20 got try later,
    though they fitted, and each left a doubtful entry. A delivery's recount failed with 384 MB too.
13. **Mail is accepted into a mailbox that has been set aside.** In bug 5, a message that fits gets
    accept, and is only in `box.old`. Should README.md say to stop deliveries before a restore?
14. **A move by link and unlink can undo an accepted replacement.** Link `new/d` to `cur/d:2,S`, save
    `new/d --replace new/d`, and unlink `new/d`. Only the old draft is left.
15. **A long drift can hang a save or a delivery.** After another program removed 1,000 messages, a save
    wrote 111 KB to standard error, and gave no answer until that pipe was read. A bounce can come with such
    a report too, so a mail server that quotes the output would show the sender the messages' names.
16. **A file that the owner can't read can't be deleted or replaced** (75), though it's charged. One
    unreadable folder, such as `.snapshot`, fails every recount. A `save` by root makes such a folder.
17. **A drift confuses messages of one name in different folders.** Remove `.Drafts/cur/1` and add a
    longer `cur/1`, and the only reason given is "1 has changed size". The total is right.
18. **A repeat is missed if PATH is OLD, and is rewritten in place during the input.** With a `--size`
    that wasn't OLD's at the start, the save is accepted, but PATH gets a new inode and modification time.

### Tried, with nothing else found

- 5,956 runs with SIGTERM, or an error such as EINTR, ENOMEM, EACCES, EDQUOT or ENOLCK, at one system
  call. None lost, tore or doubled a message, or left the tally too low. Also disks that can't swap names
  or that refuse a rename across them, by injected errors, and low limits on open files.
- Unreadable messages, folders and quota files, a lease on a message, and a hard-linked copy of a mailbox.
- Syncs and a swap that took 130 s, and input that paused for 320 s. Input from a socket that's reset, a
  non-blocking pipe and a file that's partly read. Eighteen ways to spell the mailbox's path.
- Up to 600 deliveries at once, which filled the limit exactly. Thirty bounces at once from 200,000
  messages took 2.4 s.
- 2,340 recounts while folders were renamed and messages were moved by link and unlink. Of those, 22 got
  try later, and the rest were exact.
- Not tried: real power cuts, changes of the clock, and real disks other than ext4.
