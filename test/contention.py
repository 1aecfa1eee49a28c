#!/usr/bin/env python3
"""Runs the built program against itself, and against other processes that move messages."""
import collections
import ctypes
import fcntl
import multiprocessing
import os
import random
import subprocess
import time

from helpers import PROGRAM, in_parallel, make_mailbox, output_of, plant, run

FOLDERS = ["cur", "new", ".A/cur", ".M/cur", ".Z/new"]


def sizes(box):
    return [entry.stat().st_size for folder in FOLDERS for entry in os.scandir(f"{box}/{folder}")]


def recount_that_waits_for(box, change):
    """Makes the change after a recount's scan, while that's kept waiting for its turn."""
    quota = os.open(f"{box}/quota", os.O_RDONLY)
    fcntl.flock(quota, fcntl.LOCK_EX)
    process = subprocess.Popen([PROGRAM, "--wait", "60s", "recount", box], stdout=subprocess.PIPE)
    try:
        time.sleep(2)
        change()
    finally:
        os.close(quota)
        output = process.communicate(timeout=200)[0].decode()
    return output


def test_a_rush_fills_the_mailbox_exactly(box, max_bytes, max_messages):
    make_mailbox(box, max_bytes, max_messages, FOLDERS)
    results = in_parallel(lambda _: run("deliver", box, message=b"x" * 100), 120)
    codes = collections.Counter(result.returncode for result in results)
    assert codes[0] == 50 and set(codes) <= {0, 75, 77}, codes
    assert sizes(box) == [100] * 50 and not os.listdir(f"{box}/tmp")
    assert output_of("recount", box) == ["counted: 5000 bytes in 50 messages", "drift: none"]


def keep_moving(box, names, stop):
    folder_of = dict.fromkeys(names, "cur")
    deadline = time.monotonic() + 120
    while not stop.is_set() and time.monotonic() < deadline:
        name = random.choice(names)
        to = random.choice([folder for folder in FOLDERS if folder != folder_of[name]])
        old, new = f"{box}/{folder_of[name]}/{name}", f"{box}/{to}/{name}"
        if random.random() < 0.1:
            os.link(old, new)
            os.unlink(old)
        else:
            os.rename(old, new)
        folder_of[name] = to
        time.sleep(0.0001)


def test_moved_messages_are_counted_once(box):
    make_mailbox(box, 10**9, 10**6, FOLDERS)
    names = [f"m{size}" for size in range(3000)]
    for size, name in enumerate(names):
        plant(box, f"cur/{name}", size)
    counted = f"counted: {sum(range(3000))} bytes in 3000 messages"
    assert output_of("recount", box)[0] == counted

    def deliver_and_delete(index):
        if index % 3 == 0:
            assert output_of("recount", box)[1:] == ["drift: none"]
            return
        result = run("deliver", box, message=b"x" * index)
        assert result.returncode == 0 and not result.stderr, result
        result = run("delete", box, result.stdout.split()[1].decode())
        assert result.returncode == 0 and not result.stderr, result

    stop = multiprocessing.Event()
    movers = [
        multiprocessing.Process(target=keep_moving, args=(box, names[i::2], stop)) for i in range(2)
    ]
    for mover in movers:
        mover.start()
    try:
        for _ in range(40):
            assert output_of("recount", box) == [counted, "drift: none"]
        in_parallel(deliver_and_delete, 90)
        assert output_of("recount", box) == [counted, "drift: none"]
    finally:
        stop.set()
        for mover in movers:
            mover.join()
    assert all(mover.exitcode == 0 for mover in movers)


def keep_swapping(paths, stop):
    renameat2, here, exchange = ctypes.CDLL(None).renameat2, -100, 2
    deadline = time.monotonic() + 120
    while not stop.is_set() and time.monotonic() < deadline:
        first, second = random.sample(paths, 2)
        assert renameat2(here, first.encode(), here, second.encode(), exchange) == 0
        time.sleep(0.001)


def test_swapped_messages_are_counted_once(box):
    make_mailbox(box, 10**9, 10**6, FOLDERS)
    paths = [f"{box}/{FOLDERS[size % len(FOLDERS)]}/m{size}" for size in range(3000)]
    for size, path in enumerate(paths):
        with open(path, "wb") as file:
            file.truncate(size)
    counted = f"counted: {sum(range(3000))} bytes in 3000 messages"
    assert output_of("recount", box)[0] == counted

    stop = multiprocessing.Event()
    swapper = multiprocessing.Process(target=keep_swapping, args=(paths, stop))
    swapper.start()
    try:
        for _ in range(40):
            assert output_of("recount", box) == [counted, "drift: none"]
    finally:
        stop.set()
        swapper.join()
    assert swapper.exitcode == 0


def test_a_message_that_is_moved_and_then_replaced_has_its_new_size(box):
    """Linux merges the two arrivals at one name into one event. The simulated disk doesn't."""
    make_mailbox(box, 100, 10, FOLDERS)
    for path, size in [("new/a", 90), ("tmp/a", 5)]:
        plant(box, path, size)

    def move_and_replace():
        os.rename(f"{box}/new/a", f"{box}/cur/a")
        os.rename(f"{box}/tmp/a", f"{box}/cur/a")

    output = recount_that_waits_for(box, move_and_replace)
    assert output.startswith("counted: 5 bytes in 1 message\n"), output


def test_a_large_recount_survives_lost_events(box):
    make_mailbox(box, 10**9, 10**6, FOLDERS)
    count = 100_000
    for index in range(count):
        plant(box, f"cur/m{index}", 7)

    def overflow_the_queue():
        for index in range(20_000):
            os.rename(f"{box}/cur/m{index}", f"{box}/.A/cur/m{index}")
        os.remove(f"{box}/cur/m{count - 1}")

    output = recount_that_waits_for(box, overflow_the_queue)
    assert output.startswith(f"counted: {7 * (count - 1)} bytes in {count - 1} messages\n"), output


def test_a_folder_that_is_replaced_by_one_just_as_old_ends_a_verification(box):
    make_mailbox(box, 100, 10, FOLDERS)
    os.makedirs(f"{box}/spare/cur")
    plant(box, "spare/cur/a", 90)

    # A rename usually gives both folders the same change time.
    for _ in range(1000):
        os.rename(f"{box}/spare/cur/a", f"{box}/.A/cur/a")
        if os.stat(f"{box}/spare/cur").st_ctime_ns == os.stat(f"{box}/.A/cur").st_ctime_ns:
            break
        os.rename(f"{box}/.A/cur/a", f"{box}/spare/cur/a")
    else:
        raise AssertionError("the folders never had the same change time")

    time.sleep(2.2)
    assert run("deliver", box, message=b"x" * 11).returncode == 77
    os.rename(f"{box}/.A", f"{box}/away")
    os.rename(f"{box}/spare", f"{box}/.A")
    assert run("deliver", box, message=b"x" * 11).returncode == 0


def test_killed_processes_cost_no_room(box):
    make_mailbox(box, 6000, 1000, FOLDERS)
    with open("message", "wb") as file:
        file.write(b"x" * 100)

    def start_and_kill(index):
        command = [PROGRAM, "recount" if index % 10 == 0 else "deliver", box]
        with open("message", "rb") as message:
            quiet = subprocess.DEVNULL
            process = subprocess.Popen(command, stdin=message, stdout=quiet, stderr=quiet)
        time.sleep(random.random() * 0.03)
        process.kill()
        process.wait()

    in_parallel(start_and_kill, 300)
    assert sum(sizes(box)) <= 6000
    while (code := run("deliver", box, message=b"x" * 100).returncode) == 0:
        pass
    assert code == 77 and sizes(box) == [100] * 60


if __name__ == "__main__":
    test_a_rush_fills_the_mailbox_exactly("bytes", 5099, 1000)
    test_a_rush_fills_the_mailbox_exactly("messages", 10**6, 50)
    test_moved_messages_are_counted_once("moved")
    test_swapped_messages_are_counted_once("swapped")
    test_a_message_that_is_moved_and_then_replaced_has_its_new_size("replaced")
    test_a_large_recount_survives_lost_events("large")
    test_a_folder_that_is_replaced_by_one_just_as_old_ends_a_verification("same-age")
    test_killed_processes_cost_no_room("killed")
