#!/usr/bin/env python3
"""Runs the command line that README.md gives for mail servers."""
import os
import pathlib
import shlex
import subprocess

from helpers import PROGRAM, can_trace, make_mailbox

README = (pathlib.Path(__file__).parent.parent / "README.md").read_text()
[COMMAND] = [shlex.split(line)[:-1] for line in README.splitlines() if line.endswith(" /var/mail/ann")]


def deliver(box, message=b"hi\n", fault=None, programs="real"):
    tracer = ["strace", "-f", "-o", "trace", "-e", f"inject={fault}"] if fault else []
    env = {**os.environ, "PATH": f"{os.path.abspath(programs)}:{os.environ['PATH']}"}
    command = [*tracer, *COMMAND, box]
    return subprocess.run(command, input=message, capture_output=True, env=env, timeout=100).returncode


def test_a_delivery_that_cannot_start_a_thread_is_tried_later(box):
    make_mailbox(box, 12)
    assert deliver(box, fault="clone:error=EAGAIN") == 75 and not os.listdir(f"{box}/new")


def test_so_is_one_that_cannot_start_a_process(box):
    make_mailbox(box, 12)
    assert deliver(box, fault="/fork|clone:error=EAGAIN") == 75 and not os.listdir(f"{box}/new")


def test_the_answers_get_through(box):
    make_mailbox(box, 3)
    assert [deliver(box), deliver(box), deliver("nowhere")] == [0, 77, 75]
    assert [path.read_bytes() for path in pathlib.Path(box, "new").iterdir()] == [b"hi\n"]


def test_every_other_ending_means_try_later():
    """A stand-in for the program ends as its input says."""
    os.mkdir("fake")
    stand_in = pathlib.Path("fake/mailquota")
    stand_in.write_text("#!/bin/sh\nexec sh\n")
    stand_in.chmod(0o755)
    for code in range(256):
        assert deliver("box", b"exit %d" % code, programs="fake") == (code if code in (0, 77) else 75), code
    for signal in [b"KILL", b"TERM", b"SEGV"]:
        assert deliver("box", b"kill -%s $$" % signal, programs="fake") == 75, signal


if __name__ == "__main__":
    os.mkdir("real")
    os.symlink(PROGRAM, "real/mailquota")
    test_the_answers_get_through("Ann's box")
    test_every_other_ending_means_try_later()
    if can_trace():
        test_a_delivery_that_cannot_start_a_thread_is_tried_later("threadless")
        test_so_is_one_that_cannot_start_a_process("crowded")
