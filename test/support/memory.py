"""Checks what the program promises under any memory limit: that it stays within it, and doesn't stall."""
from concurrent.futures import ThreadPoolExecutor

from support.program import run

# README.md makes an exception for a file that's within a few megabytes of the limit.
LEEWAY = 4


def check_within_limit(arguments, megabytes, cores):
    """Returns the run. A container would kill the whole command for going over its limit."""
    done = run(*arguments, megabytes=megabytes, cores=cores, keep_output=False, most_seconds=150)
    assert done.peak_megabytes <= megabytes + LEEWAY, (arguments[:50], megabytes, cores, done)
    return done


def check_against_one_core(arguments, megabytes, cores):
    """Returns the answer, which has to be one core's, in at most twice the time."""
    # They run side by side, so that whatever else the machine is doing slows both.
    with ThreadPoolExecutor() as pool:
        one, several = pool.map(lambda count: check_within_limit(arguments, megabytes, count), (1, cores))
    case = (arguments[:50], megabytes, cores, one, several)
    assert several.answer == one.answer, case

    # A time of under a second is mostly noise.
    assert several.seconds <= 2 * max(one.seconds, 1), case
    return one.answer
