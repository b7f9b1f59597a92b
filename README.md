# The Wandering Memory Hog

When a machine in a cluster runs out of memory, it evicts a container. That container's replacement
starts on another machine, where it may push out the next one. After a while there are hundreds of
short-lived containers, and it's hard to tell how the trouble began.

`hog` is a command that works it out. You give it a log of placements, memory samples, kills and
scaling decisions. It tells you what caused each eviction, which evictions led to others, which services
keep overloading machines, and how long each service ran with too few copies.

## Try it

From the top of this project, build the program and run it on the demo log:

    stet build -o tmp/hog
    tmp/hog demo/churn.jsonl

```text
12 containers of 5 services on 4 machines: 3 evicted, 2 upgraded, 1 scaled down, 0 crashed

CASCADES
Cascade 1: 3 evictions on 3 machines in 10m45s
  1. 2027-01-08T10:00:20Z  indexer-1 (indexer) evicted from node-a, 512.0 MiB over its 8.0 GiB
     cause: indexer-1 (indexer) grew by 4.5 GiB
     replaced by indexer-2 on node-b after 40s
  2. 2027-01-08T10:09:10Z  cache-1 (cache) evicted from node-b, 1.0 GiB over its 8.0 GiB
     cause: indexer-2 (indexer) grew by 2.0 GiB, moved there by step 1
     replaced by cache-2 on node-c after 1m50s
  3. 2027-01-08T10:11:05Z  api-2 (api) evicted from node-c, 1.0 GiB over its 8.0 GiB
     cause: cache-2 (cache) arrived with 4.0 GiB, moved there by step 2
     replaced by api-3 on node-a after 25s

REPEAT OFFENDERS
  service  overloads  evictions  by arrival  by growth  machines
  indexer          2          2           0          2  node-a, node-b

TIME BELOW STRENGTH
  service  total  spells  longest  at the end
  cache    1m50s       1    1m50s  1 of 1 running
  indexer    40s       1      40s  1 of 1 running
  api        25s       1      25s  2 of 2 running
  mailer      0s       0       0s  1 of 1 running
  web         0s       0       0s  1 of 1 running

OTHER EVICTIONS
None.
```

Here the indexer grew until it was evicted. Its replacement grew too, and pushed out the cache, whose
replacement pushed out a copy of the API. A chain like that is a *cascade*. A service is *below
strength* while it runs fewer containers than it wants.

To see what to fix first, ask for the *origins*, which are the places where the trouble began:

    tmp/hog demo/churn.jsonl --origins

```text
origin             evictions  knock-on  below strength  first                 services hit
growth of indexer          3         2           2m55s  2027-01-08T10:00:20Z  cache, indexer, api
total                      3         2           2m55s
```

All three evictions go back to the indexer's growth. Two of them are *knock-ons*, which means that an
earlier eviction led to them. The other options let you look closer:

    tmp/hog demo/churn.jsonl --origins --service api            # who hurt this service
    tmp/hog demo/churn.jsonl --follow indexer-2                 # its predecessors and replacements
    tmp/hog demo/churn.jsonl --tenants-at 2027-01-08T10:11:00Z  # what each machine held
    tmp/hog demo/churn.jsonl --window 5m                        # look for growth over 5m, not 1h

The command exits with 1 if a log has a bad line, and says which one. It exits with 2 for a wrong
command line or a file that it can't read, and with 3 if it can't write the report.

To make a copy that's fit to ship, run `stet release -o out/hog`, which first runs the proofs and tests.

## The log

Name any number of files, or use standard input. Each line is one JSON object, of one of five kinds:

```json
{"at":"2027-01-08T08:00:00Z","event":"limit","machine":"node-a","memory":"8Gi"}
{"at":"2027-01-08T08:00:00Z","event":"scale","service":"api","replicas":1}
{"at":"2027-01-08T08:00:00Z","event":"place","container":"api-1","service":"api","machine":"node-a","memory":"2Gi"}
{"at":"2027-01-08T09:00:00Z","event":"sample","container":"api-1","memory":9000000000}
{"at":"2027-01-08T09:00:05Z","event":"kill","container":"api-1","reason":"evicted"}
```

- `at` is an RFC 3339 time. All of a leap second is read as the last microsecond of the second before,
  both here and in `--tenants-at`, so its events share one instant.
- `memory` is a number of bytes, or a size such as `512Mi` or `2G`.
- `reason` is `evicted`, `upgrade`, `scale_down` or `crash`. Only the first is an eviction.
- A `place` may add `"replaces":"api-0"`, to say which container it replaces. `null` is the same as no
  field, and any other value that isn't a valid name makes a bad line.
- A machine needs a `limit`, and a service needs a `scale`, by the time of its first placement. Either
  can change later.

Begin the log with a `place` for each container that's already running. These are the *opening
placements*, and the program takes them to be all those at the time of the earliest `place` in any file.
It never blames them for arriving, since they were there before the log began.

Lines may be in any order. Within one instant, `limit` and `scale` come first, and the rest count in the
order that they were read. So if you have a file for each kind, name the placements, then the samples
and then the kills. If a placement can follow a kill within one instant, keep both in one file, in their
true order. Otherwise the newcomer may be blamed for that kill, or refused for reusing its name.

The whole log is held in memory. Ten million events, most of them samples, took 9 seconds and 1.5 GB.

### Preparing a log

- If your machines evict before they're full, log that threshold as the `limit`. Otherwise no machine
  seems to go over its limit, and the causes come out unknown.
- In a `place`, give the memory in use, and not the memory that was asked for. Otherwise the difference
  can look like growth.
- Give all the opening placements exactly the same time. One that's even a microsecond later counts as
  an arrival, and can be blamed.
- If you have a file for each day, only the first should have opening placements. Placing a container
  that's already running is an error.
- Keep each cluster in a log of its own. Services with the same name are taken to be one, and so are
  machines.

### Reading the answer

- A slow leak needs a longer `--window`. The default looks at only an hour's growth, so a neighbor that
  grew a little in that hour is blamed. If you suspect a leak, try `--window 24h`.
- If names are used again, a dead container's late sample goes to the next container of that name, which
  may then seem to have grown.
- A shortage that's still open runs to the log's last event. So one event with a wrong clock can inflate
  the time below strength.

## How it decides

These are the main rules. [NOTES.md](NOTES.md) has the finer points, such as how ties are broken.

### What caused an eviction

A machine's use is the sum of the latest memory of its containers, or *tenants*, including the victim.
An *overload* is an unbroken time in which that's over the limit. The cause of an eviction is the first
of these that is enough by itself to explain the overload:

1. **A container didn't fit when it arrived,** and the machine would be within its limit without it.
2. **The limit was lowered,** as the machine went over it or since. The cut is measured from the limit's
   highest point.
3. **A large container arrived recently,** even though it fitted. The program looks at the tenants that
   were placed no earlier than 5 minutes before the overload began, whatever `--window` is. It picks the
   one that holds the most memory, or the later in a tie. That one is blamed if the machine would be
   within its limit without it, and it holds more than four times the largest growth of any tenant,
   itself included.
4. **A tenant grew** more than any other. Growth is measured from its lowest point since `--window`
   before the overload began.

An opening placement can be blamed only for its growth. If nothing is enough by itself, no one container
is blamed, and the report says what arrivals, growth and the limit each did.

A log can't prove the third cause, so its rule is a simple one. It blames an arrival even if a neighbor
would have gone on growing until it filled the machine alone. It misses one that came just over 5
minutes before. It also misses one if any tenant grew by a quarter of the arrival's size, and that
includes the arrival itself, if it started small and filled up.

A machine may be back within its limit by the time of a kill, because the victim freed memory as it shut
down, or another victim went first. The eviction still belongs to the machine's last overload if that
ended at most 60 seconds before, and the victim was a tenant just before it ended. It gets the cause
that it would have had then, even if the culprit has since died, and the report adds, say, `but over it
2s earlier`. Otherwise the cause is unknown.

A log can't prove that link either. An eviction for some other reason, such as a drain, is blamed on an
overload that happened to end in the minute before. A victim that takes longer than that to shut down
gets an unknown cause, and so does one whose overload fell between two samples.

### Which container replaced which

Unless the log says, the program has to guess. A kill that leaves a service short opens a *vacancy*,
unless it's a `scale_down`. The service's next placement fills the oldest vacancy, and replaces the
container that left it.

Sometimes the new copy starts first. A copy that's placed when its service is already at strength is a
*spare*. When a copy that isn't a spare dies, the oldest spare takes its place, and no vacancy opens.
After an upgrade, the spare counts as its replacement. After an eviction, it does in two cases:

- It was placed in the same instant as the kill.
- It was placed on another machine at most 60 seconds before, while the victim may have been shutting
  down, and it isn't an opening placement. This is an *early replacement*.

Otherwise the report says that the victim was "covered by" the spare, and the two aren't joined. A log
can't prove why a copy was started, so during an upgrade these rules can join the wrong copy, or none.

A placement's `replaces` settles the question. It means the last container of that name that was placed
before this one, so `db-1` can replace `db-1`, and that container may still be running. The name
*counts* if the container is of the placement's service, hasn't been scaled down, and wasn't named by an
earlier placement of that service. Any other name is ignored without a warning. When a name counts:

- The two are joined, however long ago the named container died, or however much later it does. But if
  it's then scaled down, or outlives the log, the placement replaces nobody.
- No guess gives either of them another partner. A copy that was already guessed to be that container's
  replacement becomes an added copy, which replaces nobody.
- The placement fills only that container's vacancy, and older ones stay open. If there's no such
  vacancy, and the service is left with more vacancies than missing copies, the newest is cancelled.

Naming a predecessor never changes which kills are evictions, which container is blamed for each, or a
service's total time below strength.

### Cascades, offenders and time below strength

One eviction leads to another when the first victim's replacement is blamed for the second. It may be
blamed for arriving, or for growth that overloaded the machine within `--window` of its move.

A repeat offender is a service that's blamed for two or more separate overloads.

A service's time below strength is the time that it ran fewer containers than its last `scale` asked
for, up to the log's last event.

### Origins

Each eviction has one origin, which is given by the first of these rules that applies. S stands for the
blamed container's service, and M for the victim's machine.

1. If another eviction led to it, it's a knock-on, and has that one's origin.
2. If a new container is blamed, the origin is the reason that it was started. A container is new if
   it's blamed for arriving, or for growth that overloaded the machine within `--window` of its
   placement. An opening placement is never new. The origin is:
   - `upgrades of S` or `crashes of S`, if its predecessor was upgraded or crashed.
   - `early replacements of S`, if its predecessor was evicted, but not earlier in the log.
   - `scaling of S`, if it has no predecessor.
3. If any other container's growth is blamed, the origin is `growth of S`.
4. Otherwise it's `lowered limit on M`, `crowding on M` if no one container is blamed, or `unknown`.

Each moment that a service is below strength is charged to one origin too, by its oldest open vacancy.
If an eviction left that vacancy, the time goes to that eviction's origin. If an upgrade or a crash left
it, the time goes to the service's upgrades or crashes. With no vacancy open, it goes to its scaling.

In the table, a row's `evictions` include its knock-ons, and its time is added up over the services.
`first` is the earliest eviction or moment that's charged to it. `--service` counts only one service's
evictions and time, but still traces their origins through the whole log.

## What's proved, and what's only tested

The proofs cover the middle of the program, from the events that have been read to the findings that are
about to be printed. They compare it with src/facts.stet, which says in the plainest way what a log
means. They hold for every log, on any run that finishes, but they don't rule out a crash.

### Proved

**The log**

- Every event that's parsed is replayed once, in order of time. The report and the origins are made from
  that replay.
- The replay refuses a log exactly when it places a container that's running, kills one that isn't,
  places one before its machine's `limit` or its service's `scale`, or gives a machine more memory than
  can be counted. The error is about the first such event.
- No answer is printed if a line failed to parse, or if the replay refused the log.

**Evictions and their causes**

- The evictions are exactly the kills whose reason is `evicted`, in order. Each has that kill's time and
  container, with the service and the machine of its placement.
- A machine's tenants are exactly the containers that the log has running on it, each with its latest
  memory. An eviction records their total and the machine's limit, from just before the kill.
- An eviction has a cause whenever its machine is over its limit. Any cause is about the last moment
  that the machine was over it, which is at most 60 seconds before the kill.
- An arrival is blamed only if it was on the victim's machine at that moment, and the other containers
  there would have fitted. An opening placement is never blamed for arriving.

**Replacements**

- A container replaces at most one predecessor, from the same service, and none is replaced twice.
- A container that's still running, or that was scaled down, is never replaced.
- Once the program has found the container that a `replaces` means, and the name counts, the two are
  joined exactly if the named one has been evicted, upgraded or crashed. Neither ever gets another
  partner. If the named one had a vacancy, that's the only one that the placement closes.

**Cascades and origins,** taking the replacements and the blame as they were found

- Grouping evictions into cascades neither loses nor repeats one. A step of a cascade is linked only to
  an earlier step that led to it.
- An eviction is a knock-on exactly when an earlier one led to it, and then it has that one's origin.
- The origins' evictions add up to the log's, and their time adds up to the services' time below
  strength. The same holds when only one service is counted. The total is the sum of the rows.

**Time below strength**

- A service's total is exactly the time that the log has it running fewer containers than it wanted, up
  to the last event.

### Only tested

- **The log.** Reading each line of each file, with its numbers and times, is only tested. So are the
  order of events within one instant, and the exit codes.
- **Causes.** When an overload begins and ends is only tested, and so is giving a cause to an eviction
  after it has ended. So are finding the arrivals that could be blamed, choosing among them, the memory
  that they arrived with, and every cause other than an arrival.
- **Replacements.** The proofs don't rule out a guess that's missed, or that picks the wrong copy of the
  service. Which kills open a vacancy, which vacancy is the oldest or the newest, and whether a spare
  replaces or only covers are only tested. So is finding a container from the name in `replaces`.
- **Cascades.** That no link is left out of a cascade, and which other evictions share it, is only
  tested. So are the repeat offenders.
- **Origins.** The origin of an eviction that isn't a knock-on is only tested, and so is putting each
  eviction and each moment in the right row. So are a row's count of knock-ons, its `first` and its
  services, and that `--service` picks the service that you name.
- **Time below strength.** The number of spells, and the longest, are only tested.
- **What's printed.** That the output shows what was found is only tested, along with its wording and
  order, the chains of `--follow`, and where `--tenants-at` cuts the log.

## Working on it

`stet prove --thorough` checks the proofs, and `stet test --thorough --scripts` runs the tests.

The program starts in src/main.stet. events.stet reads the log, and cluster.stet replays it on each
machine and service. blame.stet finds causes, cascades.stet and origins.stet link them, and report.stet
puts the findings into words.

- The .tests files in src/ test each module by examples. logs.tests and command.tests hold the helpers.
- src/incidents/ has whole logs, with all that the command prints for them, in a file for each subject.
- src/random/ draws random logs, with several windows. It compares the findings and the whole output
  with those of the slow model in src/model/, and checks some rules without the model.
- The scripts in test/ run the built program, on the demo and on three logs of up to a million events.

The random logs are small and well formed, and don't use a name twice. A few tests change them to repeat
a placement or a kill, to end with a skipped sample, or to check whom a reused name means. Other bad
lines, other skipped samples and the printing of reused names are tested only by examples.
