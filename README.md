# The Wandering Memory Hog

`hog` reads a cluster's placements, memory samples, kills and scaling decisions, and shows how the
churn began. It joins each replacement to its predecessor, rebuilds every machine's tenants, and
links each eviction to the arrival or growth that used up the memory.

    stet release -o out/hog
    out/hog demo/churn.jsonl

```text
12 containers of 5 services on 4 machines: 3 evicted, 2 upgraded, 1 scaled down, 0 crashed

CASCADES
Cascade 1: 3 evictions on 3 machines in 10m45s
  1. 2027-01-08T10:00:20Z  indexer-1 (indexer) evicted from node-a, 512.0 MiB over its 8.0 GiB
     cause: indexer-1 (indexer) grew by 4.5 GiB
     replaced by indexer-2 on node-b after 40s
  2. 2027-01-08T10:09:10Z  cache-1 (cache) evicted from node-b, 1.0 GiB over its 8.0 GiB
     cause: indexer-2 (indexer) grew by 2.0 GiB, moved there by step 1
     replaced by cache-2 on node-c after 1m50s
  3. 2027-01-08T10:11:05Z  api-2 (api) evicted from node-c, 1.0 GiB over its 8.0 GiB
     cause: cache-2 (cache) arrived with 4.0 GiB, moved there by step 2
     replaced by api-3 on node-a after 25s

REPEAT OFFENDERS
  service  overloads  evictions  by arrival  by growth  machines
  indexer          2          2           0          2  node-a, node-b

TIME BELOW STRENGTH
  service  total  spells  longest  at the end
  cache    1m50s       1    1m50s  1 of 1 running
  indexer    40s       1      40s  1 of 1 running
  api        25s       1      25s  2 of 2 running
  mailer      0s       0       0s  1 of 1 running
  web         0s       0       0s  1 of 1 running

OTHER EVICTIONS
None.
```

To see what to fix first, and what it cost whom, `--origins` ranks where the churn began:

```text
origin             evictions  knock-on  below strength  first                 services hit
growth of indexer          3         2           2m55s  2027-01-08T10:00:20Z  cache, indexer, api
total                      3         2           2m55s
```

To look closer:

    out/hog demo/churn.jsonl --origins --service api            # who hurt this service
    out/hog demo/churn.jsonl --follow indexer-2                 # its predecessors and replacements
    out/hog demo/churn.jsonl --tenants-at 2027-01-08T10:11:00Z  # what each machine held
    out/hog demo/churn.jsonl --window 5m                        # look at less growth than an hour's

It exits with 1 for a bad line in a log, which it names, with 2 for a wrong command line or a file
that it can't read, and with 3 if it can't write the report.

## The log

Name any number of files, or use standard input. Each line is one JSON object:

```json
{"at":"2027-01-08T08:00:00Z","event":"limit","machine":"node-a","memory":"8Gi"}
{"at":"2027-01-08T08:00:00Z","event":"scale","service":"api","replicas":1}
{"at":"2027-01-08T08:00:00Z","event":"place","container":"api-1","service":"api","machine":"node-a","memory":"2Gi"}
{"at":"2027-01-08T09:00:00Z","event":"sample","container":"api-1","memory":9000000000}
{"at":"2027-01-08T09:00:05Z","event":"kill","container":"api-1","reason":"evicted"}
```

- `at` is an RFC 3339 time. All of a leap second is read as the last microsecond of the second before,
  here and in `--tenants-at`, so its events share one instant.
- `memory` is a number of bytes, or a size such as `512Mi` or `2G`.
- `reason` is `evicted`, `upgrade`, `scale_down` or `crash`. Only the first is an eviction.
- A `place` may add `"replaces":"api-0"`, to name its predecessor, as described under Replacements.
  `null` is the same as no field, and any other value that isn't a valid name makes a bad line.
- A machine needs a `limit`, and a service a `scale`, by the time of its first placement. Either can
  change later. Begin a log with a `place` for each container that's already running. All those
  in the instant of the earliest `place`, in any file, are the log's opening placements.
- Lines may be in any order. Within one instant, `limit` and `scale` come first, and the rest count
  in the order that they were read. So with a file for each kind, name placements, samples and then
  kills. If a placement can follow a kill within one instant, keep both in one file, in their true
  order. Otherwise the newcomer may be blamed for that kill, or refused for reusing its name.

The whole log is held in memory. Ten million events, most of them samples, took 9 seconds and 1.5 GB.

## How it decides

**Replacements.** A kill that leaves a service short opens a vacancy, unless it's a `scale_down`, and
the service's next placement fills the oldest one. An upgrade may also start the new copy first.

So may an eviction, if its victim gets time to shut down. The oldest spare, which is a copy that was
placed above strength, takes the victim's place. It counts as an early replacement if it was placed on
another machine, at most 60 seconds before the kill, and isn't an opening placement. Any spare from the
kill's own instant counts too. Otherwise the victim is "covered by" the spare, which joins nothing. The
log can't prove why a copy was started, so during an upgrade this rule can join the wrong copy, or none.

A placement's `replaces` settles the question. It means the last container of that name that was placed
before this one, so `db-1` can replace `db-1`. The name counts if that container is of the placement's
service, hasn't been scaled down, and no earlier placement of that service named it. It may still be
running. Any other name is ignored without a warning. When a name counts:

- The two are joined, however long ago that container died, or however much later it does. If it's then
  scaled down, or outlives the log, the placement replaces nobody.
- No guess gives either another partner. A copy that was already guessed as that container's
  replacement becomes an added copy.
- The placement fills only that container's vacancy, and older ones stay open. If it has none open, and
  the service is left with more vacancies than missing copies, the newest is cancelled. Otherwise
  vacancies open and close, and spares take their turns, as above.

Naming a predecessor never changes which kills are evictions, which container is blamed for each, or a
service's total time below strength.

**Causes.** A machine's use is the sum of its tenants' latest memory, the victim's included. If that's
over the limit, the cause is the first of these that is enough by itself:

1. A container that didn't fit when it arrived, if the machine would be within its limit without it.
   The opening placements were already there, so only their growth can be blamed.
2. A limit that was lowered as the machine went over it, or since. It counts from its highest point.
3. A recent arrival, even one that fitted. Of the tenants placed no earlier than 5 minutes before the
   overload began, whatever `--window` is, this is the one that holds the most memory, or the later in a
   tie. Opening placements are left out. It's blamed if the machine would be within its limit without
   it, and it holds more than four times the largest growth of any tenant, itself included.
4. The tenant that grew the most, measured from its lowest point since `--window` before the machine
   went over its limit.

If none is enough, no one container is blamed, and the report says what arrivals, growth and the limit
each did.

A log can't prove the third cause, so its rule is a simple one, with limits. It blames an arrival even
if the neighbor would have gone on growing until it filled the machine alone. It misses one that came
just over 5 minutes before, or that shares the machine with any tenant that grew by a quarter of its
size. That includes the arrival itself, if it started small and filled up.

A machine may be back within its limit by the time of a kill, if the victim frees memory as it shuts
down, or another victim went first. If its last overload ended at most 60 seconds before, and the victim
was a tenant just before it ended, the eviction belongs to that overload. Its cause is the one that it
would have had just before that end, even if the culprit has since died, and its first line adds, say,
`but over it 2s earlier`. Otherwise the cause is unknown.

The log can't prove that link either. An eviction for some other reason, such as a drain, is blamed on
an overload that happened to end in the minute before. A victim that takes longer than that to shut down
still gets an unknown cause, and so does one whose overload fell between two samples.

**Cascades.** One eviction leads to another when the first victim's replacement is blamed for the
second: for arriving, or for growth that overloaded the machine within `--window` of its move.

**Repeat offenders** are services that are blamed for two or more separate overloads.

**Time below strength** is the time that a service ran fewer containers than its last `scale` asked
for, up to the log's last event.

**Origins.** An eviction's origin is the first of these that applies. S is the blamed container's
service, and M the victim's machine.

1. If another eviction led to it, it's a knock-on, and has that one's origin.
2. If a new container is blamed, the origin is why that was started: `upgrades of S` or `crashes of S`
   if its predecessor was upgraded or crashed, `early replacements of S` if that was evicted but not
   earlier in the log, and `scaling of S` if it has none. A container is new if it's blamed for
   arriving, or for growth that overloaded the machine within `--window` of its placement. An opening
   placement never is.
3. Any other container's growth is `growth of S`.
4. Otherwise it's `lowered limit on M`, `crowding on M` for "no one container", or `unknown`.

Each moment that a service is below strength is charged once, by its oldest open vacancy. An
eviction's vacancy charges that eviction's origin, and an upgrade's or a crash's charges the upgrades
or crashes of that service. With no vacancy open, it's that service's scaling.

A row's `evictions` include its knock-ons, its time is added up over the services, and `first` is the
earliest eviction or moment that's charged to it. `--service` counts only one service's evictions and
time, but still traces their origins through the whole log.

## What's proved, and what's tested

The proofs begin once the lines have been read as events, and end before the findings are put into
words. They compare a replay with src/facts.stet, which says in the plainest way what a log means.
They cover the runs that finish, and don't rule out a crash. That the report and `--origins` print
what was found is only tested.

Guessed joins are mostly only tested, so the proofs don't rule out one that's missed, or made to the
wrong copy of the service. The rules below for cascades and origins take the joins, and the blame, as
they were found.

**Proved, for every log:**

- A container replaces at most one predecessor, from the same service, and none is replaced twice. A
  container that's still running, or that was scaled down, is never replaced.
- When a name counts, the two containers are joined exactly if the named one has been evicted, upgraded
  or crashed, and neither ever gets another partner. If it had a vacancy when it was named, that's the
  only one to close. Finding the container from its name is only tested.
- The evictions are exactly the kills whose reason is `evicted`, in order. Each has that kill's time,
  and its victim is the container that was killed, with the service and machine of its placement.
- A machine's tenants are exactly the containers that the log has running on it, each with its latest
  memory. An eviction records their total and the machine's latest limit, from just before the kill.
- An eviction has a cause whenever its machine is over its limit. A cause is always about the last
  moment that the log has the machine over it, which is at most 60 seconds before. That a machine that's
  back within its limit gets a cause, and only for a victim that was there, is only tested.
- An arrival is blamed only if it was running on the victim's machine at that moment, and the log's other
  containers there would have fitted. It's never one of the opening placements. Finding out which
  containers didn't fit when they arrived, or are recent and large enough, and choosing among them, is
  only tested.
- Grouping related evictions neither loses nor repeats one. A step of a cascade is linked only to an
  earlier step that led to it, as described under Cascades. That no such link is left out, and which
  other evictions share a cascade, is only tested.
- A service's total time below strength is exactly the time that the log has it running fewer
  containers than it wanted, up to the last event, even if that's a skipped sample. Its number of
  spells, and the longest, are only tested.
- An eviction is traced as a knock-on exactly when an earlier one led to it, and then it has that
  one's origin. Which origin any other eviction has is only tested.
- The origins' evictions add up to the log's, and their time to the services' time below strength.
  The same holds when one service is counted, and the total is the sum of the rows. That each eviction
  and each moment lands in the right origin's row is only tested. So are a row's count of knock-ons,
  its `first` and its services, and that the service that's counted is the one that `--service` names.
- Every event that's parsed is replayed once, in order of time, and the report and the origins are made
  from that replay. That each line of each file is handed to the parser is only tested.
- The replay refuses a log exactly when it places a container that's running, kills one that isn't,
  places one before its machine's `limit` or its service's `scale`, or gives a machine more memory than
  can be counted. The error is about the first such event.
- The report, `--origins`, `--follow` and `--tenants-at` print only if no line failed to parse and the
  replay succeeded.

**Only tested:** reading the lines and their numbers, the order within one instant, which kills open a
vacancy, which vacancy is the oldest or the newest, whether a spare replaces a container or only covers
for it, when an overload begins and ends, the memory that a container arrived with, the causes other
than an arrival, repeat offenders, where `--tenants-at` cuts the log, the chains of `--follow`, the
wording and order of all that's printed, and the exit codes.

Besides examples, the tests give the command shuffled random logs, under several windows, and compare
its whole output with a slow model's (src/model.tests, src/printed.tests). That covers the report,
`--origins` with and without `--service`, `--follow` and `--tenants-at`. They also add up the printed
origins against the printed report, repeat a random placement or kill, and end a log with a skipped
sample. They move an eviction that follows an overload to just before its end, and expect the same
cause. Half of the logs have `replaces`. The tests replay a log with and without it, to check that no
blame moves, and with its names used again, to check whom it means. Those logs are small, and otherwise
never use a name twice, so other bad lines, other skipped samples and the printing of reused names have
only examples. A script runs three logs of up to a million events through the built program.
