# Reviews

## 2027-01-07, of 25d10d8

### Bugs

**1. A recount destroys an accepted message that another program has parked in `tmp`.**

    mailquota limit box --bytes 1000 --messages 10
    echo precious | mailquota deliver box      # accept new/NAME
    mv box/new/* box/tmp/
    mailquota recount box

- Right: the file stays in `tmp`, uncounted. NOTES.md allows for a parked message, and says that a
  recount removes dead deliveries' files from `tmp` "and no other program's". This delivery had finished.
- Seen: the only copy is deleted. The recount exits with 0, and says that the message "was removed with no
  credit, by another program or by a deletion that was cut short".
- Nobody has to run `recount`. With `--bytes 12`, `echo second | mailquota deliver box` does the same.
- A message that's on its way from another mailbox is lost too: link it into this one's `tmp` under its
  own name, unlink the original, and recount. So is another program's `tmp/notes.mailquota`. The file
  survives with `:2,S` after its name, or in a subfolder's `tmp`.

**2. Minor: a save doesn't make the inbox's missing `tmp`.**

    mailquota limit box --bytes 1000 --messages 10
    rmdir box/tmp                              # as after a restore that drops empty folders
    echo hi | mailquota save box cur/a

- Right: `accept cur/a`. NOTES.md says that a save makes whichever of its folder's `cur`, `new` and `tmp`
  are missing.
- Seen: try later (75), "no such file or folder", until `limit` is run again. Nothing is lost.

### Gaps for the owner to decide

Each was seen, and could hurt a user. README.md or NOTES.md names or implies all but the second and third.

1. **Without `--size`, a sender that dies replaces a good draft with a piece of one.** `printf the |
   mailquota save box cur/d --replace cur/d` is accepted, and so is an empty input. The old version is
   gone. Should `--replace` need `--size`?
2. **A tally that's cut at the end of a line passes as sound.** With a limit of 10 bytes, deliver 9, keep
   only the tally's first line, and deliver 9 more. Both are accepted. The next recount blames another
   program. It takes outside damage, such as a partial restore, since every entry is synced.
3. **The quota doesn't bound `tmp`.** With no `--size`, 300 MB was written there for a 10-byte mailbox.
   Each save that's killed leaves its input there until a recount, and `status` doesn't show it.
4. **A repeat gets 73 while another message is at OLD** (the open question in NOTES.md). If the webmail
   then picks another name, as the ticket says it does, Sent has two copies and the newer draft is gone.
5. **A resent save makes a second copy if just the first one's flags have changed,** as from `d:2,D` to
   `d:2,DS`. So does resending a delivery that was killed after placing its message.
6. **A hard-link backup gets smaller drafts refused.** With a limit of 10 bytes, a 9-byte draft that has a
   link outside the mailbox can't be replaced by a 2-byte one (77).
7. **Mail that fits can be bounced** after another program cuts a message shorter in place, or while it
   moves one by copying.
8. **The limit can be passed** by a message that's parked in `tmp` and brought back, and without bound if
   the inbox's `cur` is a symbolic link. Nothing warns of that link.
9. **A stalled sender holds its `--size` room** for as long as it lives, and other mail gets try later.
10. **A race and a kill during a replacement** left both versions, and moved the other program's message
    to the inbox under a new name, as README.md says.
11. **A repeat on a full disk gets try later,** and **`deliver -h` exits with 0** and delivers nothing.

### Tried, with nothing else found

- Every byte and many odd characters in the names of messages, folders and mailboxes. Names that are too
  long, symbolic links, pipes, extreme file times, odd limits, and one mailbox inside another.
- Closed or unreadable input, closed or full output, signals, a file size limit, and piping the program
  or a message into itself.
- 4,605 runs with a kill or an I/O error at one system call of a save, replacement, repeat, clash,
  delivery, deletion or recount. Each save but the clash was then sent again, and the mailbox recounted.
- 24,000 random steps against a separate model, with links, moves and other programs' changes. Then
  31,000 commands from ten callers at once: the limits held whenever checked, and there was no drift.
- Recounts of 5,000 folders, and of 300,000 messages while they were moved or one was written. Each took
  about a second. A 200 MB repeat, and the same with one bit changed at the ends and at 64 KiB.
- Not tried: real power cuts, files that the user may not read, and disks other than ext4 and tmpfs.
