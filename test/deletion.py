#!/usr/bin/env python3
"""Deletes messages on a real disk, with its own reuse of inodes and its own birth times."""
import concurrent.futures
import os
import shutil
import time

from helpers import keeps_birth_times, make_mailbox, output_of, plant, run


def stored(box):
    return output_of("status", box)[1].removeprefix("stored: ")


def deliver(box, size):
    return output_of("deliver", box, message=b"x" * size)[0].removeprefix("accept ")


def deliver_two_messages(box, is_recounted):
    """Returns the path of a message of 30 bytes, which is beside one of 60."""
    make_mailbox(box, 100, 10, [".Trash/cur"])
    deliver(box, 60)
    path = deliver(box, 30)
    if is_recounted:
        output_of("recount", box)
    time.sleep(0.05)  # The disk's clock has to tick, or later files would seem as old as these.
    return path


def test_a_new_file_inherits_no_charge_with_its_inode(box, is_recounted):
    path = deliver_two_messages(box, is_recounted)
    shutil.copy2(f"{box}/{path}", f"{box}/.Trash/cur/copy")
    os.remove(f"{box}/{path}")
    shutil.copy2(f"{box}/.Trash/cur/copy", f"{box}/{path}")
    output_of("delete", box, path)
    assert stored(box) == "90 bytes in 2 messages"


def test_a_changed_message_gives_back_its_charge(box, is_recounted, size):
    path = deliver_two_messages(box, is_recounted)
    os.truncate(f"{box}/{path}", size)
    os.utime(f"{box}/{path}", (0, 0))
    os.rename(f"{box}/{path}", f"{box}/.Trash/cur/other:2,S")
    output_of("delete", box, ".Trash/cur/other:2,S")
    assert stored(box) == "60 bytes in 1 message"


def test_drafts_make_no_room(box):
    make_mailbox(box, "10M", 100)
    codes = []
    for _ in range(30):
        codes.append(run("deliver", box, message=b"x" * 2**20).returncode)
        plant(box, "cur/draft:2,DS", 2**20)
        output_of("delete", box, "cur/draft:2,DS")
    assert codes == [0] * 10 + [77] * 20, codes
    assert output_of("recount", box) == [f"counted: {10 * 2**20} bytes in 10 messages", "drift: none"]


def test_deletions_beside_recounts_of_a_large_mailbox(box):
    make_mailbox(box, "1G", 10**6)
    count = 50_000
    for index in range(count):
        plant(box, f"cur/m{index}", 7)
    output_of("recount", box)

    def delete_two(index):
        plant(box, f"new/m{index}", 7)
        output_of("delete", box, f"new/m{index}")
        output_of("delete", box, f"cur/m{index}")

    with concurrent.futures.ThreadPoolExecutor(4) as pool:
        recounts = pool.submit(lambda: [output_of("recount", box) for _ in range(4)])
        list(pool.map(delete_two, range(0, count, 100)))
        assert not any("no credit" in line for report in recounts.result() for line in report)
    assert stored(box) == f"{7 * (count - 500)} bytes in {count - 500} messages"


if __name__ == "__main__":
    test_drafts_make_no_room("drafts")
    test_deletions_beside_recounts_of_a_large_mailbox("large")
    if keeps_birth_times():
        for is_recounted in (False, True):
            test_a_new_file_inherits_no_charge_with_its_inode(f"reused{is_recounted}", is_recounted)
            for size in (10, 30, 80):
                test_a_changed_message_gives_back_its_charge(f"{size}{is_recounted}", is_recounted, size)
    else:
        print("This disk keeps no birth times, so their tests were skipped.")
