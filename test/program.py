"""Starts the built program."""

import os
import subprocess

from printout import Printout


def command(*arguments):
    return [os.environ["PROGRAM"], *arguments]


def run(*arguments, timeout=None):
    """Returns the finished process, whatever its exit code."""
    return subprocess.run(
        command(*arguments), capture_output=True, encoding="utf-8", timeout=timeout
    )


def plan(*arguments, timeout=None):
    """Expects the run to succeed, and returns what it printed."""
    process = run(*arguments, timeout=timeout)
    assert process.returncode == 0, (process.returncode, process.stderr)
    return Printout(process.stdout)
