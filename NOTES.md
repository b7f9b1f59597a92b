# Notes

## Rules that must always hold
1. A container replaces at most one predecessor, from the same service, and nobody is replaced twice.
2. Planned upgrades and deliberate scaling down never count as evictions.
3. An arrival is blamed only if the machine, when it was over its limit, would have been within it
   without that arrival.
4. Every eviction is reported exactly once, and one is said to have led to another only if its
   victim's replacement is blamed for the other.
5. A service's time below strength is exactly the time when it ran fewer containers than it wanted.
6. A log that can't be read, or that contradicts itself, gets an error with its line and no report.
7. A container from the log's opening placements is never blamed for arriving.
8. Every eviction, and every moment that a service is below strength, is charged to exactly one
   origin. So the totals of `--origins` equal the report's, for the whole log and for each service.
9. A knock-on eviction has the same origin as the eviction that led to it.
10. Naming a predecessor never changes which kills are evictions, which container is blamed for each,
    or a service's total time below strength.
11. No guessed join contradicts a name that counts.

## Other rules
README.md has the main rules, and explains the terms. These are the ones that it leaves out.

### Reading the log
- A kill's reason is believed, whatever its machine's memory was.
- A sample of a container that isn't running is skipped, with one warning on standard error for all
  of them.
- A container's name can be used again once it's dead. Names can't be blank or hold control characters.
- Unknown fields and blank lines are skipped, and times are kept to the microsecond.

### Replacements
- A service never has more vacancies than missing copies, so scaling down cancels the newest.
- A spare replaces a crashed container only if it was placed in that very instant, and never one that's
  scaled down. If its own `replaces` counts, or the dead one was named, it still takes its turn, but no
  join is guessed.
- A `replaces` that doesn't count never falls back on an earlier container of that name. One that comes
  before any container has that name names nobody, so it doesn't stop a later one from counting.
- A named container's death can open a vacancy, even if its replacement is already running. The time
  that this vacancy is the oldest is charged to that death.
- A placement that names nobody, and fills a named container's vacancy, is an added copy.

### Causes
- An overload ends as soon as the machine is within its limit, even if another begins in that instant.
  But a machine's samples of one instant count as one change, unless a placement or a kill on it comes
  between them, so their order doesn't matter.
- An arrival, whether it fitted or not, is judged by its memory at the eviction, or just before the
  overload's end if that came first.
- An arrival "didn't fit" if the machine has been over its limit ever since. Of several that are each
  enough, the first is blamed.
- Growth is measured in one way, whether it's blamed or a recent arrival is compared with it, so both
  depend on `--window`. A tie in growth goes to the later placement, even among the opening ones.
- A lowered limit that the machine still fitted under isn't blamed when a tenant then grows, however
  little.
- Where no one container is blamed, what an arrival gained after its placement counts as growth, and an
  opening placement is never counted in "arrivals added". If the overload has lasted since the opening
  placements, the cause adds "already over its limit when the log began".
- A container can be blamed for its own eviction, which counts against its service as an offender.

### Cascades, time below strength and origins
- An eviction leads only to ones that come after it in the log, even within one instant, or if its
  replacement started early.
- Evictions that are blamed on one container in one overload share a cascade. They're a cascade only
  if one led to a further eviction, and are otherwise under "other evictions".
- Time below strength includes first starts, scale-ups and gaps in upgrades. A shortage or a recovery
  that lasts no time neither makes a spell nor splits one.
- A new container's origin goes by the predecessor that `--follow` shows, even if that died after the
  eviction. So one that has replaced nobody by the log's end counts as scaling, even if it covered for
  another.

### What's printed
- `--follow`, `--tenants-at` and `--origins` print in place of the report, and can't be combined. Each
  checks the whole log first, so a bad log exits with 1 even if the name that's asked for isn't in it.
- `--service` needs `--origins`, and a name that some `scale` has. Otherwise it exits with 2.
- A blamed arrival is shown with the memory of its placement, and with what it grew or shrank to, if
  that prints differently. One with no predecessor is "an added copy".
- An early replacement reads "placed 2s earlier", and one from the kill's own instant "after 0s". A
  victim that's neither replaced nor covered is "not replaced". That includes a spare, or one whose
  service is left at strength with no spare, unless it's named.
- Cascades are listed largest first, offenders by their overloads and then their evictions, and
  services by their time below strength. Ties go to the earlier cascade, or the first name.
- Other evictions are listed by time. Within one instant, those that share a culprit stay together.
- Origins are listed by their evictions, then their time, and then their wording, byte by byte as
  names are. Those with the same wording are one row, and one that's charged nothing has no row.
- An offender's row names its first five machines. An origin's row names five of the services that it
  hit, by the most time and then by name, and one that lost a container but no time counts as hit.
- Every count is printed without separators, in warnings too.
