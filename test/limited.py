"""Runs the built program under a memory limit, for the scripts that test lists of large files."""
import os
import subprocess
import sys
import tempfile
import time
import zlib
from collections import namedtuple
from concurrent.futures import ThreadPoolExecutor

# README.md makes an exception for a file that's within a few megabytes of the limit.
LEEWAY = 4

# A process's peak memory starts from its parent's, so the program gets a small parent of its own.
MEASURE = """
import resource, subprocess, sys
code = subprocess.call(["timeout", "150", *sys.argv[1:]])
usage = resource.getrusage(resource.RUSAGE_CHILDREN)
print(usage.ru_maxrss // 1024, usage.ru_utime, file=sys.stderr)
sys.exit(code)
"""

# The output can be gigabytes, so only its checksum is kept. The messages leave out the runtime's.
Answer = namedtuple("Answer", "code checksum messages")
Run = namedtuple("Run", "answer seconds cpu_seconds")


def run(arguments, megabytes, cores):
    settings = {**os.environ, "STET_MEMORY": f"{megabytes}M", "STET_CORES": str(cores)}
    command = [sys.executable, "-S", "-c", MEASURE, os.environ["PROGRAM"], *arguments]
    checksum, start = 0, time.monotonic()
    with tempfile.TemporaryFile("w+") as errors:
        with subprocess.Popen(command, env=settings, stdout=subprocess.PIPE, stderr=errors) as process:
            while piece := process.stdout.read(1 << 16):
                checksum = zlib.crc32(piece, checksum)
        errors.seek(0)
        *lines, usage = errors
    peak, cpu_seconds = usage.split()

    # A container would kill the whole command for going over its limit.
    assert int(peak) <= megabytes + LEEWAY, (arguments[:50], megabytes, cores, int(peak))
    messages = [line for line in lines if line.startswith("sprite-trim: ")]
    return Run(Answer(process.returncode, checksum, messages), time.monotonic() - start, float(cpu_seconds))


def run_against_one_core(arguments, megabytes, cores):
    """Returns the answer, which has to be one core's, in at most twice the time."""
    # They run side by side, so that whatever else the machine is doing slows both.
    with ThreadPoolExecutor() as pool:
        one, several = pool.map(lambda count: run(arguments, megabytes, count), (1, cores))
    case = (arguments[:50], megabytes, cores, one, several)
    assert several.answer == one.answer, case

    # A time of under a second is mostly noise.
    assert several.seconds <= 2 * max(one.seconds, 1), case
    return one.answer


def write_pgm(name, width, height, pattern):
    with open(name, "wb") as file:
        file.write(b"P5 %d %d 255\n" % (width, height) + pattern * (width * height // len(pattern)))


def write_discs(name, width, height):
    distances = [[abs(complex(x - 7.5, y - 7.5)) for x in range(16)] for y in range(16)]
    tile = [bytes(255 if distance < 5.6 else 128 if distance < 7.2 else 0 for distance in row) for row in distances]
    write_pgm(name, width, height, b"".join(row * (width // 16) for row in tile))
