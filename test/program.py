"""Runs and times the built program, $PROGRAM, for the scripts beside this file."""
import collections
import os
import resource
import subprocess

# `seconds` is CPU time. A script compares one run's with another's, so a slow or busy machine
# passes too.
Run = collections.namedtuple("Run", "exit_code stdout stderr seconds")


def cpu_seconds():
    usage = resource.getrusage(resource.RUSAGE_CHILDREN)
    return usage.ru_utime + usage.ru_stime


def run(*arguments, timeout=None):
    before = cpu_seconds()
    done = subprocess.run([os.environ["PROGRAM"], *arguments], capture_output=True, encoding="utf-8", timeout=timeout)
    return Run(done.returncode, done.stdout, done.stderr, cpu_seconds() - before)
