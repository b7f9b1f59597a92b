# Reviews

## 2027-01-09, of a1733f5

**No bug found.** Every answer that I saw follows README.md and NOTES.md. But some of their rules give a
misleading answer with no warning, and those are listed below for the owner.

### What I tried

- 20,000 random logs, against a model of my own in another language. They had reused names, stray
  samples, many ties, and `replaces` on none, half or all of the placements, under three windows. The
  culprits, joins, cascades, `--origins` rows and `--follow` chains all agreed.
- Odd sizes, times, names and values of `replaces`, repeated and deeply nested fields, and odd options.
- A log cut short, compressed, with CR LF, given twice, read through a link or a pipe, and the report
  piped back in. Also an empty log, a full disk and closed streams.
- Five logs of about a million events: a crash loop beside a leak, short jobs, an outage, a surge
  upgrade and 300,000 services. No run took over 1.5 s. Evicting 50,000 tenants from one machine took
  3 s, but no real machine has so many.

### For the owner to decide

Times are in seconds. Cases 1 to 5 continue this log, in which machines m, n and p have 10Gi each:

    0    scale db to 2, and cache and hog to 1
    0    place db-0 (4Gi) and hog-1 (4Gi) on m, db-1 (4Gi) on p, and cache-1 (7Gi) on n
    100  sample hog-1 at 7Gi

1. **A guessed join beats a named one, even if the log names every predecessor.** This is NOTES.md's
   open question, but it's wider than that says, and giving the field "wherever it's known" doesn't
   avoid it. The ticket makes an evicted container the predecessor, with no exception for a guess. In
   both logs here the truth is one cascade, with both evictions under `growth of hog`.

       110  db-0 evicted
       120  scale db to 3
       130  place db-2 (4Gi) on p, replaces null
       200  place db-0 (4Gi) on n, replaces db-0
       205  cache-1 evicted

   The report has no cascade. It says that db-0 was "replaced by db-2", and calls the returning db-0
   "an added copy". `--origins` ranks `scaling of db` first. A log has no way to say that db-2 replaces
   nobody, so a scale-up during an outage is enough.

       105  place db-2 (4Gi) on p, replaces db-1
       110  db-0 evicted
       120  db-1 upgraded
       200  place db-3 (4Gi) on n, replaces db-0
       205  cache-1 evicted

   Both joins come out opposite to what the log says: db-2 replaces db-0, and db-3 replaces db-1. There's
   no cascade, and `--origins` ranks `upgrades of db` first. Should a name overrule a guess?

2. **A copy that starts first can't name its predecessor,** as the ticket asks.

       105  place db-2 (4Gi) on n, replaces db-0
       180  db-0 evicted
       185  cache-1 evicted

   db-0 is only "covered by db-2", there's no cascade, and cache-1 is charged to `scaling of db`. Any
   victim that takes over 60 seconds to shut down does this. Should the name count once it has died?

3. **A spare that named its predecessor hides the next upgrade.**

       110  db-0 evicted
       115  scale db to 1
       120  place db-2 (4Gi) on p, replaces db-0
       300  place db-3 (4Gi) on n, replaces db-1
       305  cache-1 evicted
       310  db-1 upgraded

   db-2 takes the turn, so db-3 replaces nobody. cache-1 is charged to `scaling of db`, where the truth
   is `upgrades of db`.

4. **With a file for each kind, `replaces` is lost within one instant.**

       110  place db-2 (4Gi) on n, replaces db-0
       110  db-1 crashed
       110  db-0 evicted
       115  cache-1 evicted

   db-2 is shown replacing db-1, db-0 is "not replaced", and cache-1 is charged to `crashes of db`. With
   the kills read first, it's a knock-on of `growth of hog`. README.md warns about this order, but not
   that it loses the field.

5. **A late sample of a dead container is given to the next one of that name.**

       110  db-0 evicted
       111  place db-0 (1Gi) on n, replaces db-0
       112  sample db-0 at 4Gi, which is the dead one's last reading
       115  cache-1 evicted

   The report has a cascade in which the new db-0 "grew by 3.0 GiB". Under a new name, the sample would
   be skipped with a warning. The log can't tell the two apart, so this may only need a line in README.md.

6. **A slow leak is blamed on its neighbor.** On a 10Gi machine, leak-1 and b-1 start with 1Gi each.
   leak-1 gains 80Mi an hour for 102 hours. Then b-1 gains 176Mi, and is evicted. The only origin is
   `growth of b`, and nothing mentions the leak's 8Gi. With `--window 24h` it's `growth of leak`.

7. **The opening placements have to share their microsecond.** On a 10Gi machine, place a-1 (6Gi) at 0
   and b-1 (5Gi) at 0.001, and evict a-1 at 10. b-1 "arrived with 5.0 GiB, as an added copy". An exporter
   that stamps each line of its snapshot as it writes it would do this.

## 2027-01-09, a second review, of 1d79bb6

**No bug found.** The code is the same as in the review above, so I looked where that one didn't. There
are eight more cases for the owner, of which 8 and 9 are the likeliest in a real cluster.

### What I tried

- 2,000 logs from a simulated scheduler, with 225,000 evictions and 37,000 cascades. The repeat
  offenders, the spells below strength and `--tenants-at` all agreed with a model of my own, and the rows
  of `--service` added up to those of `--origins`. The released program printed the same report as the
  built one.
- The same logs with mixed time zones, moved back to 1970 and further, with repeated samples and
  settings, and with an unrelated cluster mixed in. None of that changed their findings.
- A file for each line, odd file names, a folder, `-` twice, and a file replaced while it was read. Also
  byte-order marks, other encodings, a line of 100 MB, events nested in unknown fields, and wide names.
- Seven new shapes of log, of 600,000 to 1.2 million events, such as 100,000 cascades, 300,000 origins
  and 300,000 chains for one `--follow`. No run took over 2 s.

### For the owner to decide

Cases 8 to 12 continue the same log as cases 1 to 5.

8. **If a replacement only just fits, a neighbor takes the blame, and the cascade is lost.**

       110  db-0 evicted
       120  place db-2 (3000Mi) on n
       125  sample cache-1 at 7268Mi
       130  cache-1 evicted

   There's no cascade. cache-1 is blamed for its own eviction, as it "grew by 100.0 MiB", and nothing says
   that db-2 took 3000Mi ten seconds before. With that sample at 115, it's one cascade under
   `growth of hog`. NOTES.md chooses this, but a scheduler usually places a copy only where it fits, and
   SPEC.md would allow blaming db-2. Should a recent arrival count, if it's larger than the growth?

9. **A victim that frees memory as it shuts down erases the cause.**

       108  sample db-0 at 1Gi
       110  db-0 evicted

   The cause is "unknown; the log doesn't show the machine over its limit", though the log shows it over
   from 100 to 108. Without that sample, it's `growth of hog`. README.md allows for a slow shutdown in
   joining replacements, but not in finding causes. Should an overload that has only just ended count?

10. **Of victims that are evicted together, those after the first that makes room are `unknown`.**

        110  hog-1 evicted
        110  db-0 evicted

    db-0's cause is unknown, so `--origins --service db` doesn't name the hog. With the two lines
    swapped, db-0 is charged to `growth of hog`, and hog-1 is unknown. Samples of one instant count as
    one change. Should evictions too?

11. **An upgrade's new copy is charged to scaling, if it's evicted before the old one stops.**

        200  place db-2 (4Gi) on n, replaces db-1
        210  db-2 evicted
        220  place db-3 (4Gi) on n, replaces db-2
        230  cache-1 evicted
        240  db-1 upgraded

    Both evictions are under `scaling of db`, though db's `scale` never changed. Without the two fields,
    db-2's is still under `scaling of db`, cache-1's is under `upgrades of db`, and there's no cascade.
    So a new version that's too big to run, which is a likely cause of churn, isn't shown as one.

12. **One wrong clock can swamp the time below strength.** Evict db-0 at 110, and stamp one sample of
    db-1 with the year 2072. db is below strength for `394463h58m10s`, all charged to `growth of hog`. A
    file of samples that runs a day past the file of placements likewise adds a day to each open
    shortage. The report never says when the log begins or ends, which would give this away.

13. **A placement that gives the memory asked for, not the memory in use, looks like growth.** On a 10Gi
    machine, place a-1 (1Gi) and b-1 (3Gi) at 0, and sample a-1 at 6Gi in that same instant. At 600, a-1
    is still at 6Gi and b-1 is at 5Gi. Evict a-1 at 610. a-1 "grew by 5.0 GiB", though only b-1 grew.
    README.md doesn't say which of the two amounts a `place` should give.

14. **Logs that are each complete don't combine.** If each day's file begins with a `place` for what's
    running, as README.md says to, two days together exit with 1: "container db-1 is already running".
    Two clusters that both run a `db` are accepted, but one's `scale` overwrites the other's, and their
    copies are counted together. An hour below strength became `0s`, with the victim "covered by" db-1.

15. **A leap second is read as the second after it,** as in Unix time, which can reorder events. Evict a
    service's only copy at `2016-12-31T23:59:60.5Z`, and place the next at `2017-01-01T00:00:00.2Z`. The
    victim is "covered by a-2 on m, which was already running". If the name is reused, the log is refused.
    RFC 3339 allows that time, but few clocks ever write it.
