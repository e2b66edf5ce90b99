#!/usr/bin/env python3
"""Gives a real psql each of its options in many spellings, and checks that the relay refuses the
command lines on which it runs a script, and none on which it reads its input."""

import os, pathlib, re, shutil, subprocess, tempfile
from concurrent.futures import ThreadPoolExecutor
from harness import Server

REFUSAL = "second-thoughts: psql would run that unchecked. Paste it at the prompt instead.\n"
SCRIPT = "\\echo ran"  # It's a command, and also the name of a file that has that command.

connection = Server("").psql[1:]


def run(*command, cwd=None):
    return subprocess.run(command, cwd=cwd, input="\\echo read\n", capture_output=True, text=True, start_new_session=True, timeout=90)


def is_refused(*command):
    relay = run(os.environ["PROGRAM"], "run", *command)
    assert relay.returncode == 2 and relay.stdout == "", relay
    assert relay.stderr == REFUSAL or "needs a terminal" in relay.stderr, relay
    return relay.stderr == REFUSAL


def check(arguments):
    command = ["psql", *connection, *arguments, *connection]
    with tempfile.TemporaryDirectory(dir=".") as folder:  # -o would overwrite a file that was shared.
        pathlib.Path(folder, SCRIPT).write_text(SCRIPT)
        printed = run(*command, cwd=folder).stdout.splitlines()
    for outcome in ["ran", "read"]:
        if outcome in printed:
            assert is_refused(*command) == (outcome == "ran"), (arguments, outcome)
            return outcome


usage = run("psql", "--help").stdout
letters = sorted(set(re.findall(r"^  (-\w)", usage, re.M)))
names = sorted({name[:size] for name in re.findall(r"--[\w-]+", usage) for size in (3, 4, 5, 6, -1, None)})
cases = [["shop", "-c", SCRIPT], ["-", "-f", SCRIPT], ["--", "-c", SCRIPT], ["-F", "--", "-c", SCRIPT]]
for letter in letters:
    cases += [[letter, SCRIPT], [letter + SCRIPT], [letter + "f", SCRIPT], [letter, "-c", SCRIPT], [letter + "d", "-c", SCRIPT]]
for name in names:
    cases += [[name, SCRIPT], [f"{name}={SCRIPT}"], [name, "-f", SCRIPT], [f"{name}=", "-f", SCRIPT]]

with ThreadPoolExecutor(4) as pool:
    outcomes = list(pool.map(check, cases))
assert outcomes.count("ran") > 100 and outcomes.count("read") > 100

assert is_refused(shutil.which("psql"), "-f", SCRIPT)
