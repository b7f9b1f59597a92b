# Reviews

## 2027-01-09, of a1733f5

**No bug found.** Every answer that I saw follows README.md and NOTES.md. But some of their rules give a
misleading answer with no warning, and those are listed below for the owner.

### What I tried

- 20,000 random logs, against a model of my own in another language. They had reused names, stray
  samples, many ties, and `replaces` on none, half or all of the placements, under three windows. The
  culprits, joins, cascades, `--origins` rows and `--follow` chains all agreed.
- Odd sizes, times, names and values of `replaces`, repeated and deeply nested fields, and odd options.
- A log cut short, compressed, with CR LF, given twice, read through a link or a pipe, and the report
  piped back in. Also an empty log, a full disk and closed streams.
- Five logs of about a million events: a crash loop beside a leak, short jobs, an outage, a surge
  upgrade and 300,000 services. No run took over 1.5 s. Evicting 50,000 tenants from one machine took
  3 s, but no real machine has so many.

### For the owner to decide

Times are in seconds. Cases 1 to 5 continue this log, in which machines m, n and p have 10Gi each:

    0    scale db to 2, and cache and hog to 1
    0    place db-0 (4Gi) and hog-1 (4Gi) on m, db-1 (4Gi) on p, and cache-1 (7Gi) on n
    100  sample hog-1 at 7Gi

1. **A guessed join beats a named one, even if the log names every predecessor.** This is NOTES.md's
   open question, but it's wider than that says, and giving the field "wherever it's known" doesn't
   avoid it. The ticket makes an evicted container the predecessor, with no exception for a guess. In
   both logs here the truth is one cascade, with both evictions under `growth of hog`.

       110  db-0 evicted
       120  scale db to 3
       130  place db-2 (4Gi) on p, replaces null
       200  place db-0 (4Gi) on n, replaces db-0
       205  cache-1 evicted

   The report has no cascade. It says that db-0 was "replaced by db-2", and calls the returning db-0
   "an added copy". `--origins` ranks `scaling of db` first. A log has no way to say that db-2 replaces
   nobody, so a scale-up during an outage is enough.

       105  place db-2 (4Gi) on p, replaces db-1
       110  db-0 evicted
       120  db-1 upgraded
       200  place db-3 (4Gi) on n, replaces db-0
       205  cache-1 evicted

   Both joins come out opposite to what the log says: db-2 replaces db-0, and db-3 replaces db-1. There's
   no cascade, and `--origins` ranks `upgrades of db` first. Should a name overrule a guess?

2. **A copy that starts first can't name its predecessor,** as the ticket asks.

       105  place db-2 (4Gi) on n, replaces db-0
       180  db-0 evicted
       185  cache-1 evicted

   db-0 is only "covered by db-2", there's no cascade, and cache-1 is charged to `scaling of db`. Any
   victim that takes over 60 seconds to shut down does this. Should the name count once it has died?

3. **A spare that named its predecessor hides the next upgrade.**

       110  db-0 evicted
       115  scale db to 1
       120  place db-2 (4Gi) on p, replaces db-0
       300  place db-3 (4Gi) on n, replaces db-1
       305  cache-1 evicted
       310  db-1 upgraded

   db-2 takes the turn, so db-3 replaces nobody. cache-1 is charged to `scaling of db`, where the truth
   is `upgrades of db`.

4. **With a file for each kind, `replaces` is lost within one instant.**

       110  place db-2 (4Gi) on n, replaces db-0
       110  db-1 crashed
       110  db-0 evicted
       115  cache-1 evicted

   db-2 is shown replacing db-1, db-0 is "not replaced", and cache-1 is charged to `crashes of db`. With
   the kills read first, it's a knock-on of `growth of hog`. README.md warns about this order, but not
   that it loses the field.

5. **A late sample of a dead container is given to the next one of that name.**

       110  db-0 evicted
       111  place db-0 (1Gi) on n, replaces db-0
       112  sample db-0 at 4Gi, which is the dead one's last reading
       115  cache-1 evicted

   The report has a cascade in which the new db-0 "grew by 3.0 GiB". Under a new name, the sample would
   be skipped with a warning. The log can't tell the two apart, so this may only need a line in README.md.

6. **A slow leak is blamed on its neighbor.** On a 10Gi machine, leak-1 and b-1 start with 1Gi each.
   leak-1 gains 80Mi an hour for 102 hours. Then b-1 gains 176Mi, and is evicted. The only origin is
   `growth of b`, and nothing mentions the leak's 8Gi. With `--window 24h` it's `growth of leak`.

7. **The opening placements have to share their microsecond.** On a 10Gi machine, place a-1 (6Gi) at 0
   and b-1 (5Gi) at 0.001, and evict a-1 at 10. b-1 "arrived with 5.0 GiB, as an added copy". An exporter
   that stamps each line of its snapshot as it writes it would do this.
