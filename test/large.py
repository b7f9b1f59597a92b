#!/usr/bin/env python3
"""Runs the built program on logs of up to a million events: a long cascade, an outage and a drain."""
import datetime
import os
import random
import re
import subprocess
import sys

HOPS = int(sys.argv[1]) if len(sys.argv) > 1 else 50_000
MACHINES = 100
RESIDENTS = 30  # on each machine
SAMPLES = 17  # between two hops
START = datetime.datetime(2027, 1, 1)

lines = []


def event(second, kind, fields):
    at = (START + datetime.timedelta(seconds=second)).isoformat()
    lines.append(f'{{"at":"{at}Z","event":"{kind}",{fields}}}\n')


def place(second, service, number, machine, memory, more=""):
    event(second, "place", f'"container":"{service}-{number}","service":"{service}",'
                           f'"machine":"m{machine}","memory":"{memory}"{more}')


rng = random.Random(1)
residents = MACHINES * RESIDENTS
event(0, "scale", f'"service":"web","replicas":{residents}')
event(0, "scale", '"service":"hog","replicas":1')
for machine in range(MACHINES):
    event(0, "limit", f'"machine":"m{machine}","memory":"8Gi"')
for number in range(residents):
    place(0, "web", number, number % MACHINES, "100Mi")

# The hog fits nowhere, so it's evicted from each machine in turn.
for hop in range(HOPS):
    second = hop * 10
    place(second, "hog", hop, hop % MACHINES, "7Gi")
    event(second + 9, "kill", f'"container":"hog-{hop}","reason":"evicted"')
    for _ in range(SAMPLES):
        memory = rng.randrange(100 << 20, 200 << 20)
        event(second + 5, "sample", f'"container":"web-{rng.randrange(residents)}","memory":{memory}')

rng.shuffle(lines)
with open("large.jsonl", "w") as log:
    log.writelines(lines)


def run(*options):
    result = subprocess.run([os.environ["PROGRAM"], "large.jsonl", *options],
                            capture_output=True, text=True, check=True)
    assert result.stderr == "", result.stderr
    return result.stdout


report = run()
assert f"Cascade 1: {HOPS} evictions on {MACHINES} machines" in report
assert report.count("moved there by step") == HOPS - 1
assert len(run("--follow", "hog-7").splitlines()) == 1 + HOPS
assert len(run("--tenants-at", "2027-01-02T00:00:00Z").splitlines()) == MACHINES + residents + 1

# The first hog is an opening placement, so the cascade begins with its machine's crowding.
origins = run("--origins")
_, row, total = origins.splitlines()
below = re.search(r"^  hog +(\S+)", report.split("TIME BELOW STRENGTH")[1], re.M)[1]
amounts = [str(HOPS), str(HOPS - 1), below]
assert row.split() == ["crowding", "on", "m0", *amounts, "2027-01-01T00:00:09Z", "hog"], row
assert total.split() == ["total", *amounts], total
assert run("--origins", "--service", "hog") == origins
assert run("--origins", "--service", "web") == "None.\n"

# Every copy of a service dies, and they come back in another order, each naming its old self.
copies = HOPS * 7
lines.clear()
event(0, "scale", f'"service":"db","replicas":{copies}')
event(0, "limit", '"machine":"m0","memory":"8Gi"')
for number in range(copies):
    place(0, "db", number, 0, "1Ki")
    event(1, "kill", f'"container":"db-{number}","reason":"{"crash" if number else "upgrade"}"')
returning = rng.sample(range(copies), copies)
for turn, number in enumerate(returning):
    place(2 + turn, "db", number, 0, "1Ki", f',"replaces":"db-{number}"')
with open("large.jsonl", "w") as log:
    log.writelines(lines)

assert [row.split()[0] for row in run("--follow", "db-7").splitlines()[1:]] == ["db-7", "db-7"]

# The upgrade's vacancy is the oldest, and stays open until db-0 itself is back.
seconds = 1 + returning.index(0)
below = f"{seconds // 3600}h{seconds // 60 % 60}m{seconds % 60}s".removeprefix("0h").removeprefix("0m")
assert re.search(rf"^upgrades of db +0 +0 +{below} ", run("--origins"), re.M)

# One crowded machine goes over its limit and back with every sample, and then all of it is evicted.
lines.clear()
event(0, "scale", f'"service":"job","replicas":{HOPS}')
event(0, "limit", f'"machine":"m0","memory":{HOPS * 1024}')
for number in range(HOPS):
    place(0, "job", number, 0, "1Ki")
flaps = HOPS * 10
for second in range(1, flaps + 1):
    event(second, "sample", f'"container":"job-0","memory":{1024 + second % 2}')
for number in range(HOPS):
    event(flaps + 2, "kill", f'"container":"job-{number}","reason":"evicted"')
with open("large.jsonl", "w") as log:
    log.writelines(lines)

assert run().count("but over it 2s earlier\n    cause: job-0 (job) grew by 1 B\n") == HOPS
