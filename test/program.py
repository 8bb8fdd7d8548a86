"""Runs the built program for the scripts in this folder."""
import os
import resource
import subprocess
from dataclasses import dataclass


@dataclass
class Run:
    output: str
    errors: str
    seconds: float  # of the processor's time, which doesn't depend on what else the machine is doing


def processor_seconds():
    usage = resource.getrusage(resource.RUSAGE_CHILDREN)
    return usage.ru_utime + usage.ru_stime


def run(feeder_text, *options, exit_code=0, timeout=None):
    """Runs the program on a file with this text, and checks its exit code."""
    with open("feeder", "w") as file:
        file.write(feeder_text)
    command = [os.environ["PROGRAM"], "feeder", *map(str, options)]
    before = processor_seconds()
    done = subprocess.run(command, capture_output=True, text=True, timeout=timeout)
    assert done.returncode == exit_code, f"{options} exited with {done.returncode}: {done.stderr}"
    return Run(done.stdout, done.stderr, processor_seconds() - before)
