"""Runs a script's tests."""
import os
import tempfile


def run_tests(script_globals):
    """Calls the functions whose names begin with test_, in order, each in an empty folder."""
    home = os.getcwd()
    for name, test in script_globals.items():
        if name.startswith("test_"):
            with tempfile.TemporaryDirectory(dir=home) as folder:
                os.chdir(folder)
                test()
                os.chdir(home)
