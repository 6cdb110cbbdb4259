"""Runs the built program, whose path is in PROGRAM."""
import contextlib
import json
import os
import subprocess
import sys
import tempfile
import threading
import time
import zlib
from dataclasses import dataclass, field

# A process's peak memory starts from its parent's, so the program gets a small parent of its own.
MEASURE = """
import os, sys
_, status, usage = os.wait4(os.posix_spawnp("timeout", ["timeout", *sys.argv[1:]], os.environ), 0)
print(usage.ru_maxrss // 1024, usage.ru_utime, file=sys.stderr)
sys.exit(os.waitstatus_to_exitcode(status))
"""


@dataclass
class Answer:
    code: int
    checksum: int  # of the output
    messages: list  # the command's own, without the runtime's


@dataclass
class Run:
    answer: Answer
    output: bytes = field(repr=False)
    seconds: float
    cpu_seconds: float
    peak_megabytes: int

    def lines(self):
        """Returns the output of a run that has to have succeeded."""
        assert self.answer.code == 0, self
        return self.output.decode().splitlines()

    def json_lines(self):
        return [json.loads(line) for line in self.lines()]


def feed(pipe, contents):
    with contextlib.suppress(BrokenPipeError), pipe:
        pipe.write(contents)


def run(*arguments, stdin=b"", megabytes=None, cores=None, keep_output=True, most_seconds=120):
    """`stdin` is an open file, or bytes to send through a pipe. Don't keep output that may be gigabytes."""
    settings = dict(os.environ)
    if megabytes:
        settings["STET_MEMORY"] = f"{megabytes}M"
    if cores:
        settings["STET_CORES"] = str(cores)
    command = [sys.executable, "-S", "-c", MEASURE, str(most_seconds), os.environ["PROGRAM"], *arguments]
    source = subprocess.PIPE if isinstance(stdin, bytes) else stdin

    checksum, pieces, start = 0, [], time.monotonic()
    with tempfile.TemporaryFile() as errors:
        with subprocess.Popen(command, env=settings, stdin=source, stdout=subprocess.PIPE, stderr=errors) as process:
            if process.stdin:
                threading.Thread(target=feed, args=(process.stdin, stdin)).start()
            while piece := process.stdout.read(1 << 16):
                checksum = zlib.crc32(piece, checksum)
                if keep_output:
                    pieces.append(piece)
        seconds = time.monotonic() - start
        errors.seek(0)
        *lines, usage = errors.read().decode().splitlines()

    peak, cpu_seconds = usage.split()
    answer = Answer(process.returncode, checksum, [line for line in lines if line.startswith("sprite-trim: ")])
    return Run(answer, b"".join(pieces) if keep_output else None, seconds, float(cpu_seconds), int(peak))
