"""Runs the built program, $PROGRAM, for the other scripts."""
import os
import subprocess


def sheet_for(text, *options):
    """Returns just what's printed for a committee's file, and fails unless the exit code is 0."""
    command = [os.environ["PROGRAM"], *options]
    return subprocess.run(command, input=text.encode(), stdout=subprocess.PIPE, check=True).stdout.decode()
