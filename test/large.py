#!/usr/bin/env python3
"""Runs a large backlog through the built program, $PROGRAM, and then presents all of it again."""
import csv
import glob
import os
import subprocess
import sys
import time

CHECKS = int(sys.argv[1]) if len(sys.argv) > 1 else 20_000
COPIES = 2_000


def scan(name, serial):
    with open(f"in/{name}", "w") as image:
        image.write(f"routing: 021000021\naccount: 12345\nserial: {serial}\namount: 950.00\n\nII*")


def run(expected, *options):
    began = time.monotonic()
    command = "in --returns returns.csv --records out --once --workers 16".split() + list(options)
    log = subprocess.run([os.environ["PROGRAM"], *command], stderr=subprocess.PIPE, text=True, check=True)
    print(f"{log.stderr.strip()} in {time.monotonic() - began:.1f} s")
    assert log.stderr.strip().endswith(expected), expected
    assert not os.listdir("in") and not os.listdir("out/working")


os.mkdir("in")
with open("returns.csv", "w") as returns:
    returns.write("routing,account,serial,amount,reason,returned_at\n")

# A jammed scanner has repeated one check, and another has a huge image.
for serial in range(CHECKS):
    scan(f"first{serial}", serial)
for copy in range(COPIES):
    scan(f"copy{copy}", 0)
os.truncate("in/first1", 1 << 30)
run(f"read={CHECKS + COPIES} passed={CHECKS} flagged={COPIES} rejected=0", "--new-records")

# Every other check is returned.
now = time.strftime("%Y-%m-%dT%H:%M:%SZ", time.gmtime(time.time() + 1))
with open("returns.csv", "a") as returns:
    for serial in range(0, CHECKS, 2):
        returns.write(f"021000021,12345,{serial},950.00,NSF,{now}\n")
for serial in range(CHECKS):
    scan(f"second{serial}", serial)
run(f"read={CHECKS} passed={CHECKS // 2} flagged={CHECKS // 2} rejected=0")

rows = [row for path in glob.glob("out/reports/*/review.csv") for row in csv.DictReader(open(path))]
listed = sorted(f"out/{row['file']}" for row in rows if row["status"] == "REVIEW")
assert listed == sorted(glob.glob("out/flagged/*/*"))

# The other returns are keyed late, by date, so every item of the second batch can be paid by a clerk.
today = now[:10]
with open("returns.csv", "a") as returns:
    for serial in range(1, CHECKS, 2):
        returns.write(f"021000021,12345,{serial},950.00,NSF,{today}\n")


def review(*form):
    began = time.monotonic()
    command = [os.environ["PROGRAM"], *form, "--returns", "returns.csv", "--records", "out"]
    output = subprocess.run(command, stdout=subprocess.PIPE, text=True, check=True).stdout
    print(f"{form[0]} in {time.monotonic() - began:.1f} s")
    return output.splitlines()


items = list(csv.DictReader(review("--list-open")))
assert [f"out/{row['item']}" for row in items] == listed
assert [row["payable"] for row in items] == ["no"] * COPIES + ["yes"] * (CHECKS // 2)
review("--refuse", items[0]["item"], "--by", "Ann")
review("--pay", items[-1]["item"], "--by", "Ann")
assert list(csv.DictReader(review("--list-open"))) == items[1:-1]

# Every return is keyed again by its date, one of them very often. Only the unused ones allow a pass.
with open("returns.csv", "a") as returns:
    for serial in [*range(CHECKS), *[CHECKS - 1] * 10 * CHECKS]:
        returns.write(f"021000021,12345,{serial},950.00,R01,{today}\n")
for serial in range(CHECKS):
    scan(f"third{serial}", serial)
run(f"read={CHECKS} passed={CHECKS // 2 - 1} flagged={CHECKS // 2 + 1} rejected=0")
