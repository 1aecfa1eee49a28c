#!/usr/bin/env python3
"""Checks with strace that a message that fits, or a repeat, has no folder listed for it."""
import subprocess

from helpers import PROGRAM, can_trace, make_mailbox, save


def lists_a_folder(command, box, *args):
    """Runs a command with 90 bytes of input. It has to succeed."""
    tracer = ["strace", "-f", "-y", "-o", "trace", "-e", "trace=getdents64"]
    subprocess.run([*tracer, PROGRAM, command, box, *args], input=b"x" * 90, check=True, capture_output=True)
    with open("trace") as trace:
        return f"/{box}" in trace.read()


def test_a_delivery_that_fits_lists_no_folder(box):
    make_mailbox(box, 100, 4)
    assert lists_a_folder("recount", box)  # So the trace would show it.
    assert not lists_a_folder("deliver", box)


def test_a_save_that_fits_lists_no_folder(box):
    make_mailbox(box, 100, 1, counted=True)
    for options in [["cur/a"], [".Sent/cur/b", "--replace", "cur/a"]]:
        assert not lists_a_folder("save", box, *options), options


def test_a_repeat_lists_no_folder(box):
    make_mailbox(box, 90, 1, counted=True)
    assert save(box, "cur/a", b"x" * 90) == 0
    make_mailbox(box, 1, 0)
    for options in [[], ["--size", "90"], ["--replace", "cur/a"], ["--replace", "cur/gone"]]:
        assert not lists_a_folder("save", box, "cur/a", *options), options


if __name__ == "__main__" and can_trace():
    test_a_delivery_that_fits_lists_no_folder("delivered")
    test_a_save_that_fits_lists_no_folder("fitting")
    test_a_repeat_lists_no_folder("repeated")
