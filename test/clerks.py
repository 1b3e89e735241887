#!/usr/bin/env python3
"""Has several clerks, some of whom are killed, decide the same items beside a real watch."""
import collections
import csv
import glob
import io
import os
import random
import subprocess
import time
from concurrent.futures import ThreadPoolExecutor

CHECKS = 20
COMMAND = [os.environ["PROGRAM"], "--returns", "returns.csv", "--records", "out"]


def scan(name, serial):
    with open("in/.scan", "w") as image:
        image.write(f"routing: 021000021\naccount: 12345\nserial: {serial}\namount: 950.00\n\n")
    os.rename("in/.scan", f"in/{name}")


def wait_for_watch():
    deadline = time.monotonic() + 60
    while os.listdir("in"):
        assert watch.poll() is None and time.monotonic() < deadline
        time.sleep(0.05)


def open_items():
    listing = subprocess.run([*COMMAND, "--list-open"], stdout=subprocess.PIPE, check=True)
    return list(csv.DictReader(io.StringIO(listing.stdout.decode(), newline="")))


def decide(form, item, kill_after):
    clerk = subprocess.Popen([*COMMAND, form, item, "--by", "Ann"], stdout=subprocess.PIPE, stderr=subprocess.PIPE)
    if kill_after is not None:
        time.sleep(kill_after)
        clerk.kill()
    output, errors = clerk.communicate()
    if clerk.returncode == 0:
        assert output.decode() == f"{'paid' if form == '--pay' else 'refused'} {item}\n", output
        return item
    assert clerk.returncode == -9 or b"already" in errors or b"no return" in errors, errors
    return None


os.mkdir("in")
with open("returns.csv", "w") as returns:
    returns.write("routing,account,serial,amount,reason,returned_at\n")

watch = subprocess.Popen(["timeout", "100", *COMMAND, "in", "--new-records"])
try:
    for serial in range(CHECKS):
        scan(f"first{serial}", serial)
    wait_for_watch()
    assert open_items() == []

    # Two copies of each check beat its return into the office. One has a name that the lists change.
    returned_at = time.strftime("%Y-%m-%dT%H:%M:%SZ", time.gmtime(time.time() + 1))
    for serial in range(CHECKS):
        scan(f"copy{serial}", serial)
        scan(f'odd{serial},="\udcff\n', serial)
    wait_for_watch()
    assert [row["payable"] for row in open_items()] == ["no"] * 2 * CHECKS
    with open("returns.csv", "a") as returns:
        for serial in range(CHECKS):
            returns.write(f"021000021,12345,{serial},950.00,NSF,{returned_at}\n")
    rows = open_items()
    assert [row["payable"] for row in rows] == ["yes"] * 2 * CHECKS

    # One more copy of each lands meanwhile. Half are compared just as the clerks reach their checks.
    with ThreadPoolExecutor(6) as clerks:
        tries = []
        for serial in range(CHECKS):
            scan(f"late{serial}", (serial + CHECKS // 2) % CHECKS)
            jobs = [
                (form, row["item"], kill_after)
                for row in rows if row["serial"] == str(serial)
                for form, kill_after in [("--pay", random.random() / 50), ("--pay", None), ("--refuse", None)]
            ]
            random.shuffle(jobs)
            tries += [clerks.submit(decide, *job) for job in jobs]
            time.sleep(0.1)
    told = [item for each in tries if (item := each.result())]
    wait_for_watch()
    assert all("/late" in row["item"] for row in open_items())
finally:
    watch.terminate()
    watch.wait()

# Each item was decided once, and each check was paid once more for its one return.
decisions = [row for path in glob.glob("out/reports/*/decisions.csv") for row in csv.DictReader(open(path, newline=""))]
assert sorted(row["item"] for row in decisions) == sorted(row["item"] for row in rows)
assert len(told) == len(set(told))
paid = collections.Counter(open(path).read() for path in glob.glob("out/passed/*/*"))
assert list(paid.values()) == [2] * CHECKS, paid
assert len(glob.glob("out/flagged/*/*")) == 2 * CHECKS
