#!/usr/bin/env python3
"""Saves and replaces messages on a real disk, with real processes."""
import collections
import itertools
import os
import random
import shutil
import subprocess
import threading
import time

from helpers import PROGRAM, can_trace, in_parallel, keeps_birth_times, make_mailbox, run, save, wait_until


def messages(box):
    found = {}
    for folder, _, names in os.walk(box):
        for name in names if folder.endswith(("/cur", "/new")) else []:
            with open(f"{folder}/{name}", "rb") as file:
                found[os.path.relpath(file.name, box)] = file.read()
    return found


def has_no_drift(box):
    return run("recount", box).stdout.endswith(b"drift: none\n")


def test_odd_paths(box):
    make_mailbox(box, 100, counted=True)
    os.makedirs("elsewhere/cur")
    os.makedirs(f"{box}/.Half")
    os.symlink("../elsewhere", f"{box}/.Linked")
    os.symlink("../../elsewhere/cur", f"{box}/.Half/cur")
    os.symlink("nowhere", f"{box}/.Dangling")
    os.symlink("nowhere", f"{box}/cur/link")
    os.mkfifo(f"{box}/cur/pipe")
    too_long = "n" * 256
    for path in [".Linked/cur/a", ".Linked/new/a", ".Half/cur/a", ".Dangling/cur/a", "cur/link",
                 "cur/pipe", f"cur/{too_long}", f".{too_long}/cur/a"]:
        assert save(box, path, b"x") == 73, path
        assert save(box, path, b"x", "--replace", path) == 73, path
        assert save(box, "cur/a", b"x", "--replace", path) == 66, path
    assert os.listdir("elsewhere") == ["cur"] and not os.listdir("elsewhere/cur")

    odd, longest = b".Caf\xe9/cur/\xe9 1,S=1:2,D", "cur/" + "n" * 255
    assert run("save", box, odd, message=b"x").stdout == b"accept " + odd + b"\n"
    assert save(box, f".New/cur/{too_long}", b"y", "--replace", odd) == 73
    assert not os.path.exists(f"{box}/.New")
    assert save(box, longest, b"y", "--replace", odd) == 0
    for path in [b".Caf\xe9", b".Caf\xe9/tmp", longest.encode()]:
        assert os.stat(box.encode() + b"/" + path).st_mode & 0o077 == 0
    assert has_no_drift(box) and not os.listdir(f"{box}/tmp")


def test_a_link_outside_the_mailbox_frees_nothing(box):
    make_mailbox(box, 100, counted=True)
    assert save(box, "cur/a", b"x" * 60) == 0
    os.link(f"{box}/cur/a", "backup")
    assert save(box, "cur/a", b"y" * 41, "--replace", "cur/a") == 77
    assert save(box, "cur/a", b"y" * 40, "--replace", "cur/a") == 0
    assert os.path.getsize("backup") == 60


def test_a_rush_of_saves_and_deliveries_fills_the_mailbox_exactly(box):
    make_mailbox(box, 10 * 2**20, counted=True)

    def send(index):
        if index % 2:
            return run("deliver", box, message=b"x" * 2**20).returncode
        return save(box, f".Sent/cur/m{index}", b"x" * 2**20)

    codes = collections.Counter(in_parallel(send, 40))
    assert codes[0] == len(messages(box)) == 10 and set(codes) <= {0, 75, 77}, codes
    assert has_no_drift(box)


def test_drafts_are_saved_over_and_over_in_a_full_mailbox_beside_recounts(box):
    make_mailbox(box, 800, 8, counted=True)
    for index in range(8):
        assert save(box, f".Drafts/cur/d{index}.0", b"x" * 100) == 0

    def work(index):
        for version in range(30):
            if index < 8:
                old, new = (f".Drafts/cur/d{index}.{step // 2}" for step in (version, version + 1))
                assert save(box, new, b"%100d" % version, "--replace", old) == 0
            else:
                assert has_no_drift(box)

    in_parallel(work, 9)
    assert messages(box) == {f".Drafts/cur/d{index}.15": b"%100d" % 29 for index in range(8)}
    assert has_no_drift(box) and not os.listdir(f"{box}/tmp")


def test_one_of_many_replacements_is_accepted(box):
    make_mailbox(box, 100, counted=True)
    assert save(box, "cur/old", b"x" * 100) == 0
    codes = in_parallel(lambda index: save(box, f"cur/m{index}", b"y", "--replace", "cur/old"), 16)
    assert messages(box) == {f"cur/m{codes.index(0)}": b"y"} and codes.count(0) == 1, codes
    assert has_no_drift(box)


def test_a_killed_replacement_leaves_one_version(box):
    make_mailbox(box, 2000, 1, counted=True)
    assert save(box, "cur/first", b"x" * 1000) == 0
    for index in range(200):
        [(old, before)] = messages(box).items()
        new = b"%d " % index * random.randrange(1, 500)
        command = [PROGRAM, "save", box, random.choice([old, f".A/cur/{index}"]), "--replace", old]
        quiet = subprocess.DEVNULL
        process = subprocess.Popen(command, stdin=subprocess.PIPE, stdout=quiet, stderr=quiet)
        killer = threading.Timer(random.random() * 0.02, process.kill)
        killer.start()
        process.communicate(new)
        killer.join()
        [after] = messages(box).values()
        assert process.returncode in (0, -9) and (after == new or (after == before and process.returncode))
    assert run("recount", box).returncode == 0 and not os.listdir(f"{box}/tmp")


def test_a_repeat_leaves_a_large_message_as_it_is(box):
    message = random.randbytes(64 * 2**20 + 1)
    make_mailbox(box, len(message), 1, counted=True)
    assert save(box, "cur/a", message) == 0
    before = os.stat(f"{box}/cur/a")
    for options in [[], ["--size", str(len(message))], ["--replace", "cur/a"], ["--replace", "cur/gone"]]:
        assert save(box, "cur/a", message, *options) == 0
    assert save(box, "cur/a", message[:-1] + bytes([message[-1] ^ 1])) == 73
    after = os.stat(f"{box}/cur/a")
    assert (after.st_ino, after.st_mtime_ns) == (before.st_ino, before.st_mtime_ns)
    assert has_no_drift(box) and not os.listdir(f"{box}/tmp")


def test_no_link_is_followed_to_find_a_repeat(box):
    make_mailbox(box, 100, counted=True)
    assert save(box, ".Real/cur/a", b"x") == 0
    os.symlink(".Real", f"{box}/.Linked")
    os.symlink("../.Real/cur/a", f"{box}/cur/link")
    for path in [".Linked/cur/a", "cur/link"]:
        assert save(box, path, b"x") == save(box, path, b"x", "--replace", path) == 73, path
    for old in [".Linked/cur/a", "cur/link", "cur/" + "n" * 256, "." + "n" * 256 + "/cur/a"]:
        assert save(box, ".Real/cur/a", b"x", "--replace", old) == 0, old


def test_identical_replacements_at_once_are_all_accepted(box):
    make_mailbox(box, 100, 1, counted=True)
    assert save(box, "cur/m0", b"x" * 100) == 0
    for version in range(20):
        old, new = (f"cur/m{step // 2}" for step in (version, version + 1))
        message = b"%100d" % version
        codes = in_parallel(lambda i: save(box, new, message, "--replace", old, *["--size", "100"] * (i % 2)), 16)
        assert codes == [0] * 16 and messages(box) == {new: message}, codes
    assert has_no_drift(box) and not os.listdir(f"{box}/tmp")


def test_a_message_that_is_taken_back_is_not_repeated(box):
    """The first save places it, and then can't sync its folder."""
    make_mailbox(box, 100, counted=True)
    fault = ["-P", os.path.abspath(f"{box}/cur"), "-e", "inject=fsync,fdatasync:error=EIO:delay_enter=1s:when=1"]
    command = ["strace", "-f", "-o", "trace", *fault, PROGRAM, "save", box, "cur/a"]
    quiet = subprocess.DEVNULL
    with subprocess.Popen(command, stdin=quiet, stdout=quiet, stderr=quiet) as first:
        wait_until(lambda: os.path.exists(f"{box}/cur/a"))
        assert save(box, "cur/a", b"") == 0
    assert first.returncode == 75 and messages(box) == {"cur/a": b""}


def test_a_message_that_a_killed_save_took_by_mistake_comes_back(box):
    """It's put at the old one's path just before the swap, and the save dies just after."""
    make_mailbox(box, 100, counted=True)
    assert save(box, "cur/a", b"old") == 0
    delay = "inject=renameat2:delay_enter=2s:delay_exit=60s:when=2"
    command = ["strace", "-f", "-o", "trace", "-e", delay, PROGRAM, "save", box, "cur/a", "--size", "0"]
    tracer = subprocess.Popen([*command, "--replace", "cur/a"], stdin=subprocess.DEVNULL, start_new_session=True)
    try:
        wait_until(lambda: any("," in name for name in os.listdir(f"{box}/tmp")))
        with open("other", "wb") as file:
            file.write(b"other")
        os.rename("other", f"{box}/cur/a")
        wait_until(lambda: os.path.getsize(f"{box}/cur/a") == 0)
    finally:
        os.killpg(tracer.pid, 9)
        tracer.wait()

    # A copy can't tell it from the old version, and so neither removes it nor puts it in a folder.
    shutil.copytree(box, "unsure")
    assert run("recount", "unsure").returncode == 0 and messages("unsure") == {"cur/a": b""}
    assert [entry.stat().st_size for entry in os.scandir("unsure/tmp")] == [len(b"other")]

    # None of this makes the mailbox a copy.
    os.rename(box, "renamed")
    os.remove("renamed/quota/tally")
    make_mailbox("renamed", 200, counted=True)
    os.rename("renamed", box)
    assert sorted(messages(box).values()) == [b"", b"other"] and not os.listdir(f"{box}/tmp")


def save_until_killed(box, path, message, fault):
    command = ["strace", "-o", "trace", "-e", f"inject={fault}:signal=KILL", PROGRAM, "save", box, path]
    return subprocess.run([*command, "--replace", "cur/d"], input=message, capture_output=True).returncode


def test_a_replaced_draft_does_not_come_back_in_a_copy(box):
    make_mailbox(box, 12, 10, counted=True)
    assert save(box, "cur/d", b"old draft\n") == 0
    assert save_until_killed(box, "cur/d", b"new draft\n", "unlinkat") == -9
    assert save(box, "cur/d", b"new draft\n", "--replace", "cur/d") == 0
    subprocess.run(["cp", "-a", box, "moved"], check=True)
    for each in ["moved", box]:
        assert run("recount", each).stdout.startswith(b"counted: 10 bytes in 1 message\n")
        assert messages(each) == {"cur/d": b"new draft\n"}
        assert run("deliver", each, message=b"x\n").returncode == 0
    assert not os.listdir(f"{box}/tmp")


def test_a_restore_keeps_one_version_wherever_a_replacement_was_killed(box):
    """A real disk gives the restored files the inodes that it has just freed."""
    restores = ["rm -r $0; tar xf backup.tar", "rm -r $0; tar xmf backup.tar", "tar xf backup.tar"]
    for call in ["renameat2", "unlinkat"]:
        for restore in restores:
            for count in itertools.count(1):
                shutil.rmtree(box, ignore_errors=True)
                make_mailbox(box, 12, 10, counted=True)
                assert save(box, "cur/d", b"old draft\n") == 0
                code = save_until_killed(box, ".Sent/cur/s", b"new draft\n", f"{call}:when={count}")
                before = messages(box)
                subprocess.run(["sh", "-ec", f"tar cf backup.tar $0; {restore}", box], check=True)
                assert run("recount", box).returncode == 0 and messages(box) == before and len(before) == 1
                if code != -9:
                    assert code == 0 and count > 1
                    break


def test_what_an_earlier_version_set_aside_is_cleared_unless_it_is_a_copy(box):
    for is_spare in [True, False]:
        here, copy = f"{box}-{is_spare}", f"{box}-{is_spare}-copy"
        make_mailbox(here, 100, counted=True)
        assert save(here, "cur/d", b"old") == 0 and save_until_killed(here, "cur/d", b"new", "unlinkat") == -9
        aside, seal = (f"{here}/tmp/{name}" for name in sorted(os.listdir(f"{here}/tmp")))
        name = f"{seal.split('.seal.')[1]},1,{os.stat(aside).st_ino if is_spare else 2}"
        os.rename(aside, f"{here}/tmp/{name}")
        os.remove(seal)

        time.sleep(0.05)  # The disk's clock has to tick.
        shutil.copytree(here, copy)
        assert run("recount", copy).returncode == run("recount", here).returncode == 0
        assert messages(copy) == {"cur/d": b"new"} and os.listdir(f"{copy}/tmp") == [name]
        if keeps_birth_times():
            assert sorted(messages(here).values()) == ([b"new"] if is_spare else [b"new", b"old"])
        assert os.listdir(f"{here}/tmp") == ([] if keeps_birth_times() else [name])


if __name__ == "__main__":
    test_odd_paths("odd")
    test_a_link_outside_the_mailbox_frees_nothing("linked")
    test_a_rush_of_saves_and_deliveries_fills_the_mailbox_exactly("rush")
    test_drafts_are_saved_over_and_over_in_a_full_mailbox_beside_recounts("drafts")
    test_one_of_many_replacements_is_accepted("rivals")
    test_a_killed_replacement_leaves_one_version("killed")
    test_a_repeat_leaves_a_large_message_as_it_is("large")
    test_no_link_is_followed_to_find_a_repeat("links")
    test_identical_replacements_at_once_are_all_accepted("twins")
    if can_trace():
        test_a_message_that_is_taken_back_is_not_repeated("withdrawn")
        test_a_message_that_a_killed_save_took_by_mistake_comes_back("mistaken")
        test_a_replaced_draft_does_not_come_back_in_a_copy("migrated")
        test_a_restore_keeps_one_version_wherever_a_replacement_was_killed("restored")
        test_what_an_earlier_version_set_aside_is_cleared_unless_it_is_a_copy("upgraded")
