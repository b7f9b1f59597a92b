// Whole logs, on placements that say which container they replace.
import server/scenarios { CommandResult }
import ../command { expect_result }
import ../logs { growing_hog }

// Naming a container that is dead.

const two_copies_down = growing_hog + """
  110s kill db-0 evicted
  120s kill db-1 crash
  130s place db-1 p 4Gi replaces db-1
  200s place db-0 n 4Gi replaces db-0
  205s kill cache-1 evicted
  235s place cache-2 p 6Gi
  """

test "a placement that names its predecessor keeps the cascade when two copies are down"
    with scenarios {
  stdout = """
    7 containers of 3 services on 3 machines: 2 evicted, 0 upgraded, 0 scaled down, 1 crashed

    CASCADES
    Cascade 1: 2 evictions on 2 machines in 1m35s
      1. 2027-01-08T10:01:50Z  db-0 (db) evicted from m, 1.0 GiB over its 10.0 GiB
         cause: hog-1 (hog) grew by 3.0 GiB
         replaced by db-0 on n after 1m30s
      2. 2027-01-08T10:03:25Z  cache-1 (cache) evicted from n, 1.0 GiB over its 10.0 GiB
         cause: db-0 (db) arrived with 4.0 GiB, moved there by step 1
         replaced by cache-2 on p after 30s

    REPEAT OFFENDERS
    None.

    TIME BELOW STRENGTH
      service  total  spells  longest  at the end
      db       1m30s       1    1m30s  2 of 2 running
      cache      30s       1      30s  1 of 1 running
      hog         0s       0       0s  1 of 1 running

    OTHER EVICTIONS
    None.

    """
  expect_result("", two_copies_down, CommandResult { stdout })
}

test "--origins follows a named predecessor" with scenarios {
  stdout = """
    origin         evictions  knock-on  below strength  first                 services hit
    growth of hog          2         1            2m0s  2027-01-08T10:01:50Z  db, cache
    total                  2         1            2m0s

    """
  expect_result("--origins", two_copies_down, CommandResult { stdout })
}

test "a container that a spare covered for can be named as a predecessor, hours later"
    with scenarios {
  log = """
    0 limit m 10Gi
    0 limit n 10Gi
    0 scale web 1
    0 scale cache 1
    0 place web-1 m 6Gi
    0 place cache-1 n 7Gi
    100s place web-2 m 5Gi
    110s kill web-1 evicted
    7310s place web-3 n 6Gi replaces web-1
    7315s kill cache-1 evicted
    """
  stdout = """
    4 containers of 2 services on 2 machines: 2 evicted, 0 upgraded, 0 scaled down, 0 crashed

    CASCADES
    Cascade 1: 2 evictions on 2 machines in 2h0m5s
      1. 2027-01-08T10:01:50Z  web-1 (web) evicted from m, 1.0 GiB over its 10.0 GiB
         cause: web-2 (web) arrived with 5.0 GiB, as an added copy
         replaced by web-3 on n after 2h0m0s
      2. 2027-01-08T12:01:55Z  cache-1 (cache) evicted from n, 3.0 GiB over its 10.0 GiB
         cause: web-3 (web) arrived with 6.0 GiB, moved there by step 1
         not replaced

    REPEAT OFFENDERS
      service  overloads  evictions  by arrival  by growth  machines
      web              2          2           2          0  m, n

    TIME BELOW STRENGTH
      service  total  spells  longest  at the end
      cache       0s       0       0s  0 of 1 running
      web         0s       0       0s  2 of 1 running

    OTHER EVICTIONS
    None.

    """
  expect_result("", log, CommandResult { stdout })
}

test "a name overrules an earlier guess, whose copy becomes an added one" with scenarios {
  log = """
    110s kill db-0 evicted
    120s scale db 3
    130s place db-2 p 4Gi replaces null
    200s place db-0 n 4Gi replaces db-0
    205s kill cache-1 evicted
    """
  stdout = """
    origin         evictions  knock-on  below strength  first                 services hit
    growth of hog          2         1             20s  2027-01-08T10:01:50Z  db, cache
    scaling of db          0         0           1m10s  2027-01-08T10:02:10Z  db
    total                  2         1           1m30s

    """
  expect_result("--origins", growing_hog + log, CommandResult { stdout })
}

test "naming a container whose vacancy was cancelled cancels the newest in its place"
    with scenarios {
  log = """
    0 limit m 100Gi
    0 scale a 3
    0 place a-1 m 1Gi
    0 place a-2 m 1Gi
    0 place a-3 m 1Gi
    10s kill a-1 evicted
    20s scale a 2
    30s kill a-2 evicted
    40s kill a-3 evicted
    50s place a-4 m 1Gi replaces a-1
    60s place a-5 m 1Gi
    """
  stdout = """
    5 containers of 1 service on 1 machine: 3 evicted, 0 upgraded, 0 scaled down, 0 crashed

    CASCADES
    None.

    REPEAT OFFENDERS
    None.

    TIME BELOW STRENGTH
      service  total  spells  longest  at the end
      a          40s       2      30s  2 of 2 running

    OTHER EVICTIONS
      - 2027-01-08T10:00:10Z  a-1 (a) evicted from m, using 3.0 GiB of its 100.0 GiB
        cause: unknown; the log doesn't show the machine over its limit
        replaced by a-4 on m after 40s
      - 2027-01-08T10:00:30Z  a-2 (a) evicted from m, using 2.0 GiB of its 100.0 GiB
        cause: unknown; the log doesn't show the machine over its limit
        replaced by a-5 on m after 30s
      - 2027-01-08T10:00:40Z  a-3 (a) evicted from m, using 1.0 GiB of its 100.0 GiB
        cause: unknown; the log doesn't show the machine over its limit
        not replaced

    """
  expect_result("", log, CommandResult { stdout })
}

// Naming one that is still running.

test "a named predecessor is believed, though it's still running" with scenarios {
  log = """
    105s place db-2 p 4Gi replaces db-1
    110s kill db-0 evicted
    120s kill db-1 upgrade
    200s place db-3 n 4Gi replaces db-0
    205s kill cache-1 evicted
    """
  stdout = """
    6 containers of 3 services on 3 machines: 2 evicted, 1 upgraded, 0 scaled down, 0 crashed

    CASCADES
    Cascade 1: 2 evictions on 2 machines in 1m35s
      1. 2027-01-08T10:01:50Z  db-0 (db) evicted from m, 1.0 GiB over its 10.0 GiB
         cause: hog-1 (hog) grew by 3.0 GiB
         replaced by db-3 on n after 1m30s
      2. 2027-01-08T10:03:25Z  cache-1 (cache) evicted from n, 1.0 GiB over its 10.0 GiB
         cause: db-3 (db) arrived with 4.0 GiB, moved there by step 1
         not replaced

    REPEAT OFFENDERS
    None.

    TIME BELOW STRENGTH
      service  total  spells  longest  at the end
      db       1m20s       1    1m20s  2 of 2 running
      cache       0s       0       0s  0 of 1 running
      hog         0s       0       0s  1 of 1 running

    OTHER EVICTIONS
    None.

    """
  expect_result("", growing_hog + log, CommandResult { stdout })
}

test "an upgrade's new copy may be evicted before the old one stops" with scenarios {
  log = """
    200s place db-2 n 4Gi replaces db-1
    210s kill db-2 evicted
    220s place db-3 n 4Gi replaces db-2
    230s kill cache-1 evicted
    240s kill db-1 upgrade
    """
  stdout = """
    origin          evictions  knock-on  below strength  first                 services hit
    upgrades of db          2         1             10s  2027-01-08T10:03:30Z  cache, db
    total                   2         1             10s

    """
  expect_result("--origins", growing_hog + log, CommandResult { stdout })
}

test "a placement that names nobody, and fills a named container's vacancy, is an added copy"
    with scenarios {
  log = """
    0 limit m 10Gi
    0 limit n 10Gi
    0 scale db 2
    0 scale cache 1
    0 place db-0 m 2Gi
    0 place db-1 m 2Gi
    0 place cache-1 n 7Gi
    100s kill db-0 crash
    110s place db-2 m 2Gi replaces db-1
    120s kill db-1 upgrade
    150s place db-3 n 4Gi
    155s kill cache-1 evicted
    175s place cache-2 m 7Gi
    """
  stdout = """
    origin          evictions  knock-on  below strength  first                 services hit
    scaling of db           1         0             20s  2027-01-08T10:02:35Z  cache
    upgrades of db          0         0             30s  2027-01-08T10:02:00Z  db
    crashes of db           0         0             10s  2027-01-08T10:01:40Z  db
    total                   1         0            1m0s

    """
  expect_result("--origins", log, CommandResult { stdout })
}

// Whom a name means, and the names that are ignored.

test "--follow joins a name to the last container that had it" with scenarios {
  log = """
    0 limit m 10Gi
    0 limit n 10Gi
    0 scale db 2
    0 place db-0 m 4Gi
    0 place db-1 n 4Gi
    100s kill db-0 evicted
    110s kill db-1 crash
    120s place db-1 n 4Gi replaces db-1
    130s place db-0 m 4Gi replaces db-0
    200s kill db-0 crash
    210s kill db-1 upgrade
    220s place db-1 m 4Gi replaces db-1
    230s place db-0 n 4Gi
    """
  stdout = """
    container  machine  placed                fate
    db-1       n        2027-01-08T10:00:00Z  crashed after 1m50s
    db-1       n        2027-01-08T10:02:00Z  upgraded after 1m30s
    db-1       m        2027-01-08T10:03:40Z  still running

    """
  expect_result("--follow db-1", log, CommandResult { stdout })
}

test "naming a survivor replaces nobody, and a scaled-down, unknown or null name is ignored"
    with scenarios {
  log = """
    0 limit m 100Gi
    0 scale a 6
    0 place a-1 m 1Gi
    0 place a-2 m 1Gi
    0 place a-3 m 1Gi
    0 place a-4 m 1Gi
    0 place a-5 m 1Gi
    0 place a-6 m 1Gi
    10s scale a 5
    10s kill a-6 scale_down
    20s kill a-1 evicted
    21s kill a-2 evicted
    22s kill a-3 evicted
    23s kill a-4 evicted
    30s place a-7 m 1Gi replaces a-5
    40s place a-8 m 1Gi replaces a-6
    50s place a-9 m 1Gi replaces a-99
    60s place a-10 m 1Gi replaces null
    """
  stdout = """
    10 containers of 1 service on 1 machine: 4 evicted, 0 upgraded, 1 scaled down, 0 crashed

    CASCADES
    None.

    REPEAT OFFENDERS
    None.

    TIME BELOW STRENGTH
      service  total  spells  longest  at the end
      a          40s       1      40s  5 of 5 running

    OTHER EVICTIONS
      - 2027-01-08T10:00:20Z  a-1 (a) evicted from m, using 5.0 GiB of its 100.0 GiB
        cause: unknown; the log doesn't show the machine over its limit
        replaced by a-8 on m after 20s
      - 2027-01-08T10:00:21Z  a-2 (a) evicted from m, using 4.0 GiB of its 100.0 GiB
        cause: unknown; the log doesn't show the machine over its limit
        replaced by a-9 on m after 29s
      - 2027-01-08T10:00:22Z  a-3 (a) evicted from m, using 3.0 GiB of its 100.0 GiB
        cause: unknown; the log doesn't show the machine over its limit
        replaced by a-10 on m after 38s
      - 2027-01-08T10:00:23Z  a-4 (a) evicted from m, using 2.0 GiB of its 100.0 GiB
        cause: unknown; the log doesn't show the machine over its limit
        not replaced

    """
  expect_result("", log, CommandResult { stdout })
}
