"""What the scripts share. Each runs in an empty folder, and $PROGRAM is the built program."""
import concurrent.futures
import os
import subprocess
import time

PROGRAM = os.environ["PROGRAM"]


def run(*args, message=b""):
    command = [PROGRAM, "--wait", "60s", *args]
    return subprocess.run(command, input=message, capture_output=True, timeout=200)


def output_of(*args, message=b""):
    """Returns the lines that a command prints. It has to succeed."""
    result = run(*args, message=message)
    assert result.returncode == 0, result
    return result.stdout.decode().splitlines()


def save(box, path, message, *options):
    """Runs the save command, and returns its exit code."""
    return run("save", box, path, *options, message=message).returncode


def plant(box, path, size):
    """Puts a file in the mailbox behind the tally's back."""
    with open(f"{box}/{path}", "wb") as file:
        file.truncate(size)


def make_mailbox(box, max_bytes, max_messages=1000, folders=(), counted=False):
    """Unless it's counted, it has no tally yet."""
    output_of("limit", box, "--bytes", str(max_bytes), "--messages", str(max_messages))
    for folder in folders:
        os.makedirs(f"{box}/{folder}", exist_ok=True)
    if counted:
        output_of("recount", box)


def in_parallel(job, count):
    with concurrent.futures.ThreadPoolExecutor(16) as pool:
        return list(pool.map(job, range(count)))


def wait_until(is_done):
    deadline = time.monotonic() + 30
    while not is_done():
        assert time.monotonic() < deadline
        time.sleep(0.005)


def can_trace():
    """Says so if strace can't run, since the caller then skips its tests."""
    works = subprocess.run("strace -o trace true", shell=True, capture_output=True).returncode == 0
    if not works:
        print("strace can't run here, so its tests were skipped.")
    return works


def keeps_birth_times():
    return subprocess.check_output(["stat", "-c", "%W", "."]).strip() not in (b"0", b"-")
