#!/usr/bin/env python3
"""Runs two loads, a seal and a backup at once on the built program, and kills them at random."""
import glob
import os
import random
import subprocess
import time

PROGRAM = os.environ["PROGRAM"]
SEAL = ["seal", "db", "--before", "2028-01-01T00:00:00Z"]
BACKUP = ["backup", "db", "copy"]
ALL_LINES = [
    f"ST{station},{s},2027-01-01T{s // 3600:02}:{s // 60 % 60:02}:{s % 60:02}Z,{s % 97}"
    for s in range(6 * 3600)
    for station in range(3)
]


def output_of(*arguments, lines=()):
    text = "".join(line + "\n" for line in lines)
    done = subprocess.run([PROGRAM, *arguments], input=text, capture_output=True, text=True)
    assert done.returncode == 0, done.stderr
    return done.stdout.splitlines()


def identity(line):
    return tuple(line.split(",")[:2])


def run_and_kill(rng, delay):
    """Returns the identities that were acknowledged, and how many processes were cut short."""
    processes = [subprocess.Popen([PROGRAM, *SEAL], stdout=subprocess.DEVNULL)]
    for name in "ab":
        with open(f"{name}.in", "w") as file:
            file.writelines(line + "\n" for line in rng.sample(ALL_LINES, 1500))
    for name in "ab":
        with open(f"{name}.out", "w") as file:
            command = [PROGRAM, "load", "db", f"{name}.in"]
            processes.append(subprocess.Popen(command, stdout=file, stderr=subprocess.DEVNULL))
    backup = subprocess.Popen([PROGRAM, *BACKUP], stdout=subprocess.DEVNULL)

    time.sleep(delay)
    for process in processes:
        process.kill()
    codes = [process.wait() for process in processes]
    assert set(codes) <= {0, -9}, codes

    time.sleep(2 * delay)  # A backup checks both stores before it writes.
    backup.kill()
    assert backup.wait() in (0, -9), backup.returncode

    answers = [line for name in "ab" for line in open(f"{name}.out").read().splitlines()]
    return {identity(a) for a in answers if a.endswith((",stored", ",duplicate"))}, codes.count(-9)


def check_sealed_files(seen):
    for path in {*seen, *glob.glob("*/sealed/*")}:
        with open(path, "rb") as file:
            contents = file.read()
        assert seen.setdefault(path, contents) == contents, f"{path} was rewritten"


def check_backup(had, in_store):
    """Returns the lines that the backup has now."""
    output_of("verify", "copy")
    has = set(output_of("query", "copy"))
    assert had <= has <= in_store, "the backup lost or made up a reading"
    return has


def main():
    rng, acknowledged, sealed_files, longest_delay = random.Random(1), set(), {}, 0.02
    output_of("init", "db")
    output_of(*BACKUP)
    backed_up = set()
    for _ in range(60):
        answered, killed = run_and_kill(rng, rng.uniform(0, longest_delay))
        acknowledged |= answered
        # Follow the machine's speed, so that some runs finish and most don't.
        longest_delay = min(longest_delay * (1.1 if killed else 0.7), 1)

        found = output_of("query", "db")
        present = set(found)
        assert found == [line for line in ALL_LINES if line in present], "doubled or misordered"
        assert acknowledged <= set(map(identity, found)), "an acknowledged reading was lost"
        backed_up = check_backup(backed_up, present)
        check_sealed_files(sealed_files)

    assert acknowledged, "every load was killed before it answered"
    output_of("load", "db", lines=ALL_LINES)
    output_of(*SEAL)
    assert output_of("query", "db") == ALL_LINES
    assert output_of("verify", "db") == ["ok: 64,800 readings"]
    assert output_of(*BACKUP) == ["backed up 64,800 readings"]
    assert output_of("query", "copy") == ALL_LINES
    check_sealed_files(sealed_files)


main()
