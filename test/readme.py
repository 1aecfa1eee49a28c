#!/usr/bin/env python3
"""Runs README.md's example, and checks that it prints what's shown there."""
import os
import pathlib
import re
import subprocess

from helpers import PROGRAM

README = (pathlib.Path(__file__).parent.parent / "README.md").read_text()


def without_unique_names(text):
    return re.sub(r"new/\d+\.R[0-9a-f]{24}\.mailquota", "new/NAME", text)


def test_the_example_runs_as_shown():
    os.mkdir("programs")
    os.symlink(PROGRAM, "programs/mailquota")
    env = {**os.environ, "PATH": f"{os.path.abspath('programs')}:{os.environ['PATH']}"}
    steps = re.findall(r"^    \$ (.*)\n((?:    [^$].*\n)*)", README, re.MULTILINE)
    assert steps
    for command, indented in steps:
        shown = re.sub(r"(?m)^    ", "", indented)
        result = subprocess.run(command, shell=True, env=env, capture_output=True, text=True, timeout=100)
        assert without_unique_names(result.stdout) == without_unique_names(shown), result
        assert result.returncode == (77 if shown == "over quota\n" else 0) and not result.stderr, result


if __name__ == "__main__":
    test_the_example_runs_as_shown()
