#!/usr/bin/env python3
"""Runs the built program on logs of up to a million events: a long cascade, an outage and a drain.

An argument scales all three, as a number of evictions in the cascade.
"""
import datetime
import os
import random
import re
import subprocess
import sys

START = datetime.datetime(2027, 1, 1)
PATH = "large.jsonl"


class Log:
    def __init__(self):
        self.lines = []

    def add(self, second, kind, fields):
        at = (START + datetime.timedelta(seconds=second)).isoformat()
        self.lines.append(f'{{"at":"{at}Z","event":"{kind}",{fields}}}\n')

    def limit(self, machine, memory):
        self.add(0, "limit", f'"machine":"m{machine}","memory":{memory}')

    def scale(self, service, replicas):
        self.add(0, "scale", f'"service":"{service}","replicas":{replicas}')

    def place(self, second, service, number, machine, memory, replaces=None):
        named = f',"replaces":"{replaces}"' if replaces else ""
        self.add(second, "place", f'"container":"{service}-{number}","service":"{service}",'
                                  f'"machine":"m{machine}","memory":"{memory}"{named}')

    def sample(self, second, container, memory):
        self.add(second, "sample", f'"container":"{container}","memory":{memory}')

    def kill(self, second, container, reason):
        self.add(second, "kill", f'"container":"{container}","reason":"{reason}"')

    def save(self):
        with open(PATH, "w") as file:
            file.writelines(self.lines)


def run(*options):
    """Returns what the program prints for the log that was saved last."""
    result = subprocess.run([os.environ["PROGRAM"], PATH, *options],
                            capture_output=True, text=True, check=True)
    assert result.stderr == "", result.stderr
    return result.stdout


def check_cascade(rng, hops):
    """A hog fits nowhere, so it's evicted from each machine in turn. The lines are shuffled."""
    machines = 100
    residents = machines * 30
    samples_per_hop = 17

    log = Log()
    log.scale("web", residents)
    log.scale("hog", 1)
    for machine in range(machines):
        log.limit(machine, 8 << 30)
    for number in range(residents):
        log.place(0, "web", number, number % machines, "100Mi")
    for hop in range(hops):
        second = hop * 10
        log.place(second, "hog", hop, hop % machines, "7Gi")
        log.kill(second + 9, f"hog-{hop}", "evicted")
        for _ in range(samples_per_hop):
            memory = rng.randrange(100 << 20, 200 << 20)
            log.sample(second + 5, f"web-{rng.randrange(residents)}", memory)
    rng.shuffle(log.lines)
    log.save()

    report = run()
    assert f"Cascade 1: {hops} evictions on {machines} machines" in report
    assert report.count("moved there by step") == hops - 1
    assert len(run("--follow", "hog-7").splitlines()) == 1 + hops
    assert len(run("--tenants-at", "2027-01-02T00:00:00Z").splitlines()) == machines + residents + 1

    # The first hog is an opening placement, so the cascade begins with its machine's crowding.
    origins = run("--origins")
    _, row, total = origins.splitlines()
    below = re.search(r"^  hog +(\S+)", report.split("TIME BELOW STRENGTH")[1], re.M)[1]
    amounts = [str(hops), str(hops - 1), below]
    assert row.split() == ["crowding", "on", "m0", *amounts, "2027-01-01T00:00:09Z", "hog"], row
    assert total.split() == ["total", *amounts], total
    assert run("--origins", "--service", "hog") == origins
    assert run("--origins", "--service", "web") == "None.\n"


def check_outage(rng, copies):
    """Every copy of a service dies, and they come back in another order, each naming its old self."""
    log = Log()
    log.scale("db", copies)
    log.limit(0, 8 << 30)
    for number in range(copies):
        log.place(0, "db", number, 0, "1Ki")
        log.kill(1, f"db-{number}", "crash" if number else "upgrade")
    returning = rng.sample(range(copies), copies)
    for turn, number in enumerate(returning):
        log.place(2 + turn, "db", number, 0, "1Ki", replaces=f"db-{number}")
    log.save()

    assert [row.split()[0] for row in run("--follow", "db-7").splitlines()[1:]] == ["db-7", "db-7"]

    # The upgrade's vacancy is the oldest, and stays open until db-0 itself is back.
    seconds = 1 + returning.index(0)
    below = f"{seconds // 3600}h{seconds // 60 % 60}m{seconds % 60}s"
    below = below.removeprefix("0h").removeprefix("0m")
    assert re.search(rf"^upgrades of db +0 +0 +{below} ", run("--origins"), re.M)


def check_drain(tenants, samples):
    """A full machine goes over its limit and back with every sample, and then all of it is evicted."""
    log = Log()
    log.scale("job", tenants)
    log.limit(0, tenants * 1024)
    for number in range(tenants):
        log.place(0, "job", number, 0, "1Ki")
    for second in range(1, samples + 1):
        log.sample(second, "job-0", 1024 + second % 2)
    for number in range(tenants):
        log.kill(samples + 2, f"job-{number}", "evicted")
    log.save()

    assert run().count("but over it 2s earlier\n    cause: job-0 (job) grew by 1 B\n") == tenants


def main():
    size = int(sys.argv[1]) if len(sys.argv) > 1 else 50_000
    rng = random.Random(1)
    check_cascade(rng, hops=size)
    check_outage(rng, copies=size * 7)
    check_drain(tenants=size, samples=size * 10)


main()
