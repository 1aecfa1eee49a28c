#!/bin/sh
# Tests the output and exit codes of the built program, $PROGRAM. It runs in an empty folder.
set -eu
umask 022

# Runs mailquota, saves what it prints in the files out and err, and checks its exit code.
expect_exit() {
  expected_code=$1
  shift
  code=0
  "$PROGRAM" "$@" > out 2> err || code=$?
  if [ "$code" != "$expected_code" ]; then
    echo "$*: expected exit code $expected_code, but got $code: $(cat out err)"
    exit 1
  fi
}

expect_text() {
  grep -qF -- "$2" "$1" || { echo "expected '$2' in $1, but got: $(cat "$1")"; exit 1; }
}

expect_exit 0 --help
expect_text out usage

expect_exit 0 limit box --bytes 100 --messages 4
expect_exit 0 status box
expect_text out 'limit: 100 bytes in 4 messages'

head -c 60 /dev/urandom > message
expect_exit 0 deliver box < message
placed=$(sed 's/^accept //' out)
cmp message "box/$placed"
expect_exit 77 deliver box --size 60 < message
expect_text out 'over quota'

# All that it has made is private to its owner.
if find box -perm /077 | grep .; then exit 1; fi

# While the tally is locked, the answer is try later.
code=0
flock box/quota "$PROGRAM" --wait 100ms deliver box < /dev/null > out 2> err || code=$?
[ "$code" = 75 ]
expect_text out 'try later'

expect_exit 0 delete box "$placed"
expect_exit 66 delete box "$placed"

# A name that's too long for the disk is a failure to delete, but just a missing OLD to a save.
too_long=cur/$(printf '%0256d' 0)
expect_exit 75 delete box "$too_long"
expect_exit 66 save box cur/a --replace "$too_long" < message

# A name needn't be UTF-8, and a link, a pipe or a file in a linked folder isn't a message.
odd=$(printf 'cur/caf\351 1:2,S')
printf 12345 > "box/$odd"
ln -s ../../message box/cur/link
mkfifo box/cur/pipe
mkdir -p elsewhere/cur
cp message elsewhere/cur/a
ln -s ../elsewhere box/.Linked
expect_exit 0 recount box
expect_text out 'counted: 5 bytes in 1 message'
expect_text out 'was added by another program'
expect_exit 66 delete box cur/link
expect_exit 66 delete box cur/pipe
expect_exit 66 delete box .Linked/cur/a
expect_exit 0 delete box "$odd"
expect_exit 0 recount box
expect_text out 'drift: none'
