#!/usr/bin/env python3
"""Deletes messages on a real disk, with its own reuse of inodes and its own birth times."""
import concurrent.futures
import os
import shutil
import subprocess
import time

PROGRAM = os.environ["PROGRAM"]


def run(*args, message=b""):
    command = [PROGRAM, "--wait", "60s", *args]
    result = subprocess.run(command, input=message, capture_output=True, timeout=200)
    assert result.returncode == 0, result
    return result.stdout.decode().splitlines()


def stored(box):
    return run("status", box)[1].removeprefix("stored: ")


def save(box, path, size):
    with open(f"{box}/{path}", "wb") as file:
        file.truncate(size)


def deliver(box, size):
    return run("deliver", box, message=b"x" * size)[0].removeprefix("accept ")


def make_mailbox(box, is_recounted):
    """Returns the path of a message of 30 bytes, which is beside one of 60."""
    run("limit", box, "--bytes", "100", "--messages", "10")
    os.makedirs(f"{box}/.Trash/cur")
    deliver(box, 60)
    path = deliver(box, 30)
    if is_recounted:
        run("recount", box)
    time.sleep(0.05)  # The disk's clock has to tick, or later files would seem as old as these.
    return path


def test_a_new_file_inherits_no_charge_with_its_inode(box, is_recounted):
    path = make_mailbox(box, is_recounted)
    shutil.copy2(f"{box}/{path}", f"{box}/.Trash/cur/copy")
    os.remove(f"{box}/{path}")
    shutil.copy2(f"{box}/.Trash/cur/copy", f"{box}/{path}")
    run("delete", box, path)
    assert stored(box) == "90 bytes in 2 messages"


def test_a_changed_message_gives_back_its_charge(box, is_recounted, size):
    path = make_mailbox(box, is_recounted)
    os.truncate(f"{box}/{path}", size)
    os.utime(f"{box}/{path}", (0, 0))
    os.rename(f"{box}/{path}", f"{box}/.Trash/cur/other:2,S")
    run("delete", box, ".Trash/cur/other:2,S")
    assert stored(box) == "60 bytes in 1 message"


def test_drafts_make_no_room(box):
    run("limit", box, "--bytes", "10M", "--messages", "100")
    codes = []
    for _ in range(30):
        result = subprocess.run([PROGRAM, "deliver", box], input=b"x" * 2**20, capture_output=True)
        codes.append(result.returncode)
        save(box, "cur/draft:2,DS", 2**20)
        run("delete", box, "cur/draft:2,DS")
    assert codes == [0] * 10 + [77] * 20, codes
    assert run("recount", box) == [f"counted: {10 * 2**20} bytes in 10 messages", "drift: none"]


def test_deletions_beside_recounts_of_a_large_mailbox(box):
    run("limit", box, "--bytes", "1G", "--messages", "1000000")
    count = 50_000
    for index in range(count):
        save(box, f"cur/m{index}", 7)
    run("recount", box)

    def delete_two(index):
        save(box, f"new/m{index}", 7)
        run("delete", box, f"new/m{index}")
        run("delete", box, f"cur/m{index}")

    with concurrent.futures.ThreadPoolExecutor(4) as pool:
        recounts = pool.submit(lambda: [run("recount", box) for _ in range(4)])
        list(pool.map(delete_two, range(0, count, 100)))
        assert not any("no credit" in line for report in recounts.result() for line in report)
    assert stored(box) == f"{7 * (count - 500)} bytes in {count - 500} messages"


def keeps_birth_times():
    return subprocess.check_output(["stat", "-c", "%W", "."]).strip() not in (b"0", b"-")


if __name__ == "__main__":
    test_drafts_make_no_room("drafts")
    test_deletions_beside_recounts_of_a_large_mailbox("large")
    if keeps_birth_times():
        for is_recounted in (False, True):
            test_a_new_file_inherits_no_charge_with_its_inode(f"reused{is_recounted}", is_recounted)
            for size in (10, 30, 80):
                test_a_changed_message_gives_back_its_charge(f"{size}{is_recounted}", is_recounted, size)
    else:
        print("This disk keeps no birth times, so their tests were skipped.")
