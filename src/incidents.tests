// Whole logs, with all that the real main prints for them.
import server/scenarios { CommandResult }
import ./command { expect_result }

test "a log that begins over a limit blames nobody for arriving" with scenarios {
  log = """
    0 limit node-a 8Gi
    0 scale api 1
    0 scale db 1
    0 place api-1 node-a 4Gi
    0 place db-1 node-a 5Gi
    30s kill api-1 evicted
    """
  expected = """
    2 containers of 2 services on 1 machine: 1 evicted, 0 upgraded, 0 scaled down, 0 crashed

    CASCADES
    None.

    REPEAT OFFENDERS
    None.

    TIME BELOW STRENGTH
      service  total  spells  longest  at the end
      api         0s       0       0s  0 of 1 running
      db          0s       0       0s  1 of 1 running

    OTHER EVICTIONS
      - 2027-01-08T10:00:30Z  api-1 (api) evicted from node-a, 1.0 GiB over its 8.0 GiB
        cause: no one container; already over its limit when the log began; arrivals added 0 B and growth added 0 B
        not replaced

    """
  expect_result("", log, CommandResult { stdout: expected })
}

test "the log opens at its earliest placement, and growth after that is blamed" with scenarios {
  log = """
    0 limit node-a 8Gi
    0 limit node-b 8Gi
    0 scale api 1
    0 scale db 1
    0 scale mail 1
    0 scale web 1
    5s place api-1 node-a 5Gi
    5s place db-1 node-a 4Gi
    5s place mail-1 node-b 6Gi
    6s place web-1 node-b 3Gi
    20s kill mail-1 evicted
    60s sample api-1 4Gi
    60s sample db-1 6Gi
    70s kill api-1 evicted
    """
  expected = """
    4 containers of 4 services on 2 machines: 2 evicted, 0 upgraded, 0 scaled down, 0 crashed

    CASCADES
    None.

    REPEAT OFFENDERS
    None.

    TIME BELOW STRENGTH
      service  total  spells  longest  at the end
      mail       55s       2      50s  0 of 1 running
      web         6s       1       6s  1 of 1 running
      api         5s       1       5s  0 of 1 running
      db          5s       1       5s  1 of 1 running

    OTHER EVICTIONS
      - 2027-01-08T10:00:20Z  mail-1 (mail) evicted from node-b, 1.0 GiB over its 8.0 GiB
        cause: web-1 (web) arrived with 3.0 GiB, as an added copy
        not replaced
      - 2027-01-08T10:01:10Z  api-1 (api) evicted from node-a, 2.0 GiB over its 8.0 GiB
        cause: db-1 (db) grew by 2.0 GiB
        not replaced

    """
  expect_result("", log, CommandResult { stdout: expected })
}

const early_replacement = """
  0 limit node-a 8Gi
  0 limit node-b 8Gi
  0 limit node-c 8Gi
  0 scale api 1
  0 scale cache 1
  0 scale indexer 1
  0 place api-1 node-a 3Gi
  0 place indexer-1 node-a 3Gi
  0 place cache-1 node-b 6Gi
  600s sample indexer-1 6Gi
  618s place api-2 node-b 3Gi
  620s kill api-1 evicted
  630s kill cache-1 evicted
  640s place cache-2 node-c 6Gi
  """

test "a replacement that starts before the kill is logged continues the cascade" with scenarios {
  expected = """
    5 containers of 3 services on 3 machines: 2 evicted, 0 upgraded, 0 scaled down, 0 crashed

    CASCADES
    Cascade 1: 2 evictions on 2 machines in 10s
      1. 2027-01-08T10:10:20Z  api-1 (api) evicted from node-a, 1.0 GiB over its 8.0 GiB
         cause: indexer-1 (indexer) grew by 3.0 GiB
         replaced by api-2 on node-b, placed 2s earlier
      2. 2027-01-08T10:10:30Z  cache-1 (cache) evicted from node-b, 1.0 GiB over its 8.0 GiB
         cause: api-2 (api) arrived with 3.0 GiB, moved there by step 1
         replaced by cache-2 on node-c after 10s

    REPEAT OFFENDERS
    None.

    TIME BELOW STRENGTH
      service  total  spells  longest  at the end
      cache      10s       1      10s  1 of 1 running
      api         0s       0       0s  1 of 1 running
      indexer     0s       0       0s  1 of 1 running

    OTHER EVICTIONS
    None.

    """
  expect_result("", early_replacement, CommandResult { stdout: expected })
}

test "--follow joins an early replacement to its predecessor" with scenarios {
  expected = """
    container  machine  placed                fate
    api-1      node-a   2027-01-08T10:00:00Z  evicted after 10m20s
    api-2      node-b   2027-01-08T10:10:18Z  still running

    """
  expect_result("--follow api-2", early_replacement, CommandResult { stdout: expected })
}

test "a spare that's too old, or on the victim's machine, only covers for it" with scenarios {
  log = """
    0 limit node-a 16Gi
    0 limit node-b 8Gi
    0 limit node-c 2Gi
    0 scale api 1
    0 scale db 1
    0 scale mail 1
    0 scale web 1
    0 place api-1 node-a 1Gi
    0 place db-1 node-a 1Gi
    0 place mail-1 node-a 1Gi
    0 place web-1 node-a 1Gi
    100s place api-2 node-b 1Gi
    160s kill api-1 evicted
    200s place db-2 node-b 1Gi
    261s kill db-1 evicted
    300s place mail-2 node-a 1Gi
    305s kill mail-1 evicted
    400s place web-2 node-c 3Gi
    402s kill web-1 crash
    410s kill web-2 evicted
    """
  expected = """
    8 containers of 4 services on 3 machines: 4 evicted, 0 upgraded, 0 scaled down, 1 crashed

    CASCADES
    None.

    REPEAT OFFENDERS
    None.

    TIME BELOW STRENGTH
      service  total  spells  longest  at the end
      api         0s       0       0s  1 of 1 running
      db          0s       0       0s  1 of 1 running
      mail        0s       0       0s  1 of 1 running
      web         0s       0       0s  0 of 1 running

    OTHER EVICTIONS
      - 2027-01-08T10:02:40Z  api-1 (api) evicted from node-a, using 4.0 GiB of its 16.0 GiB
        cause: unknown; the log doesn't show the machine over its limit
        replaced by api-2 on node-b, placed 1m0s earlier
      - 2027-01-08T10:04:21Z  db-1 (db) evicted from node-a, using 3.0 GiB of its 16.0 GiB
        cause: unknown; the log doesn't show the machine over its limit
        covered by db-2 on node-b, which was already running
      - 2027-01-08T10:05:05Z  mail-1 (mail) evicted from node-a, using 3.0 GiB of its 16.0 GiB
        cause: unknown; the log doesn't show the machine over its limit
        covered by mail-2 on node-a, which was already running
      - 2027-01-08T10:06:50Z  web-2 (web) evicted from node-c, 1.0 GiB over its 2.0 GiB
        cause: web-2 (web) arrived with 3.0 GiB, as an added copy
        not replaced

    """
  expect_result("", log, CommandResult { stdout: expected })
}

test "spares are taken oldest first, and an opening placement only covers" with scenarios {
  log = """
    0 limit node-a 8Gi
    0 limit node-b 8Gi
    0 scale api 2
    0 scale web 1
    0 place api-1 node-a 1Gi
    0 place api-2 node-a 1Gi
    0 place web-1 node-a 1Gi
    0 place web-2 node-b 1Gi
    10s place api-3 node-b 1Gi
    12s place api-4 node-b 1Gi
    20s kill web-1 evicted
    40s kill api-1 evicted
    45s kill api-2 evicted
    """
  expected = """
    6 containers of 2 services on 2 machines: 3 evicted, 0 upgraded, 0 scaled down, 0 crashed

    CASCADES
    None.

    REPEAT OFFENDERS
    None.

    TIME BELOW STRENGTH
      service  total  spells  longest  at the end
      api         0s       0       0s  2 of 2 running
      web         0s       0       0s  1 of 1 running

    OTHER EVICTIONS
      - 2027-01-08T10:00:20Z  web-1 (web) evicted from node-a, using 3.0 GiB of its 8.0 GiB
        cause: unknown; the log doesn't show the machine over its limit
        covered by web-2 on node-b, which was already running
      - 2027-01-08T10:00:40Z  api-1 (api) evicted from node-a, using 2.0 GiB of its 8.0 GiB
        cause: unknown; the log doesn't show the machine over its limit
        replaced by api-3 on node-b, placed 30s earlier
      - 2027-01-08T10:00:45Z  api-2 (api) evicted from node-a, using 1.0 GiB of its 8.0 GiB
        cause: unknown; the log doesn't show the machine over its limit
        replaced by api-4 on node-b, placed 33s earlier

    """
  expect_result("", log, CommandResult { stdout: expected })
}

test "a kill that's logged twice gets an error and no report" with scenarios {
  log = """
    0 limit node-a 8Gi
    0 scale api 1
    0 place api-1 node-a 4Gi
    30s kill api-1 evicted
    30s kill api-1 evicted
    """
  stderr = "hog: -:5: container api-1 isn't running\n"
  expect_result("", log, CommandResult { exit_code: 1, stderr })
}

test "time below strength runs to the last event, even if that's a skipped sample" with scenarios {
  log = """
    0 limit node-a 8Gi
    0 scale api 1
    0 place api-1 node-a 4Gi
    30s kill api-1 crash
    90s sample api-1 4Gi
    """
  stdout = """
    1 container of 1 service on 1 machine: 0 evicted, 0 upgraded, 0 scaled down, 1 crashed

    CASCADES
    None.

    REPEAT OFFENDERS
    None.

    TIME BELOW STRENGTH
      service  total  spells  longest  at the end
      api       1m0s       1     1m0s  0 of 1 running

    OTHER EVICTIONS
    None.

    """
  stderr = "hog: skipped 1 sample whose container wasn't running, from -:5\n"
  expect_result("", log, CommandResult { stdout, stderr })
}

const leaking_indexer = """
  0 limit node-a 8Gi
  0 limit node-b 8Gi
  0 limit node-c 8Gi
  0 scale indexer 1
  0 scale cache 1
  0 scale api 2
  0 scale web 1
  0 scale mailer 1
  0 place indexer-1 node-a 3Gi
  0 place api-1 node-a 2Gi
  0 place cache-1 node-b 4Gi
  0 place api-2 node-c 3Gi
  0 place web-1 node-c 1Gi
  0 place mailer-1 node-c 1Gi
  7200s sample indexer-1 7Gi
  7220s kill indexer-1 evicted
  7260s place indexer-2 node-b 3Gi
  7700s sample indexer-2 5Gi
  7750s kill cache-1 evicted
  7860s place cache-2 node-c 4Gi
  7865s kill api-2 evicted
  7890s place api-3 node-a 3Gi
  9000s kill web-1 upgrade
  9015s place web-2 node-a 1Gi
  9600s kill api-1 crash
  9630s place api-4 node-b 2Gi
  """

test "--origins charges a whole cascade to the growth that began it" with scenarios {
  stdout = """
    origin             evictions  knock-on  below strength  first                 services hit
    growth of indexer          3         2           2m55s  2027-01-08T12:00:20Z  cache, indexer, api
    crashes of api             0         0             30s  2027-01-08T12:40:00Z  api
    upgrades of web            0         0             15s  2027-01-08T12:30:00Z  web
    total                      3         2           3m40s

    """
  expect_result("--origins", leaking_indexer, CommandResult { stdout })
}

test "a new container's evictions are charged to why it was started" with scenarios {
  log = """
    0 limit node-a 8Gi
    0 limit node-b 8Gi
    0 limit node-c 8Gi
    0 limit node-d 8Gi
    0 limit node-e 8Gi
    0 limit node-f 8Gi
    0 scale web 1
    0 scale db 1
    0 scale cache 1
    0 scale job 4
    0 place web-1 node-f 1Gi
    0 place db-1 node-f 1Gi
    0 place cache-1 node-d 4Gi
    0 place job-1 node-a 4Gi
    0 place job-2 node-b 4Gi
    0 place job-3 node-c 4Gi
    0 place job-4 node-e 4Gi
    60s sample cache-1 9Gi
    65s kill cache-1 evicted
    70s place cache-2 node-d 4Gi
    1000s place web-2 node-a 1Gi
    1020s kill web-1 upgrade
    1600s sample web-2 5Gi
    1610s kill job-1 evicted
    1620s place job-5 node-f 1Gi
    2000s scale batch 1
    2000s place batch-1 node-b 1Gi
    2601s sample batch-1 5Gi
    2610s kill job-2 evicted
    2630s place job-6 node-f 1Gi
    3000s kill db-1 crash
    3012s place db-2 node-c 5Gi
    3015s kill job-3 evicted
    3045s place job-7 node-f 1Gi
    4000s scale api 1
    4007s place api-1 node-e 5Gi
    4010s kill job-4 evicted
    4050s place job-8 node-f 1Gi
    """
  stdout = """
    origin           evictions  knock-on  below strength  first                 services hit
    scaling of api           1         0             47s  2027-01-08T11:06:40Z  job, api
    crashes of db            1         0             42s  2027-01-08T10:50:00Z  job, db
    growth of batch          1         0             20s  2027-01-08T10:43:30Z  job
    upgrades of web          1         0             10s  2027-01-08T10:26:50Z  job
    growth of cache          1         0              5s  2027-01-08T10:01:05Z  cache
    total                    5         0            2m4s

    """
  expect_result("--origins --window 10m", log, CommandResult { stdout })
}

test "time below strength goes by the oldest open vacancy" with scenarios {
  log = """
    0 limit node-a 8Gi
    0 limit node-b 8Gi
    0 limit node-c 8Gi
    0 limit node-d 32Gi
    0 scale api 3
    0 scale db 1
    0 place api-1 node-a 6Gi
    0 place api-2 node-b 3Gi
    0 place db-1 node-b 3Gi
    0 place api-3 node-c 2Gi
    100s scale api 4
    110s limit node-a 4Gi
    120s kill api-1 evicted
    130s sample api-2 5Gi
    130s sample db-1 5Gi
    135s sample api-2 6Gi
    135s sample db-1 6Gi
    140s kill api-2 evicted
    150s place api-4 node-d 2Gi
    190s place api-5 node-d 2Gi
    200s place api-6 node-d 2Gi
    300s kill api-3 evicted
    420s sample db-1 6Gi
    """
  stdout = """
    origin                   evictions  knock-on  below strength  first                 services hit
    unknown                          1         0            2m0s  2027-01-08T10:05:00Z  api
    crowding on node-b               1         0             40s  2027-01-08T10:02:20Z  api
    lowered limit on node-a          1         0             30s  2027-01-08T10:02:00Z  api
    scaling of api                   0         0             30s  2027-01-08T10:01:40Z  api
    total                            3         0           3m40s

    """
  expect_result("--origins", log, CommandResult { stdout })
}

test "a replacement that evicts before its predecessor's kill is an origin" with scenarios {
  log = """
    0 limit node-a 8Gi
    0 limit node-b 8Gi
    0 limit node-c 8Gi
    0 scale api 1
    0 scale cache 1
    0 scale db 1
    0 scale web 1
    0 place api-1 node-a 4Gi
    0 place db-1 node-a 3Gi
    0 place cache-1 node-b 6Gi
    0 place web-1 node-c 3Gi
    100s sample db-1 5Gi
    110s place api-2 node-b 4Gi
    112s kill cache-1 evicted
    115s kill api-1 evicted
    142s place cache-2 node-c 6Gi
    145s kill web-1 evicted
    165s place web-2 node-a 3Gi
    """
  stdout = """
    origin                     evictions  knock-on  below strength  first                 services hit
    early replacements of api          2         1             50s  2027-01-08T10:01:52Z  cache, web
    growth of db                       1         0              0s  2027-01-08T10:01:55Z  api
    total                              3         1             50s

    """
  expect_result("--origins", log, CommandResult { stdout })
}

test "an origin's row names five of the services that it hit" with scenarios {
  log = """
    0 limit node-a 16Gi
    0 limit node-b 16Gi
    0 scale api 1
    0 scale auth 1
    0 scale cache 1
    0 scale db 1
    0 scale mail 1
    0 scale queue 1
    0 scale web 1
    0 scale hog 1
    0 place api-1 node-a 1Gi
    0 place auth-1 node-a 1Gi
    0 place cache-1 node-a 1Gi
    0 place db-1 node-a 1Gi
    0 place mail-1 node-a 1Gi
    0 place queue-1 node-a 1Gi
    0 place web-1 node-a 1Gi
    0 place hog-1 node-a 1Gi
    100s sample hog-1 16Gi
    110s kill api-1 evicted
    110s kill auth-1 evicted
    110s kill cache-1 evicted
    110s kill db-1 evicted
    110s kill mail-1 evicted
    110s kill queue-1 evicted
    110s kill web-1 evicted
    110s place api-2 node-b 1Gi
    120s place auth-2 node-b 1Gi
    120s place cache-2 node-b 1Gi
    130s place mail-2 node-b 1Gi
    130s place db-2 node-b 1Gi
    140s place queue-2 node-b 1Gi
    170s place web-2 node-b 1Gi
    """
  stdout = """
    origin         evictions  knock-on  below strength  first                 services hit
    growth of hog          7         0           2m30s  2027-01-08T10:01:50Z  web, queue, db, mail, auth and 2 more
    total                  7         0           2m30s

    """
  expect_result("--origins", log, CommandResult { stdout })
}

test "--service counts one service, whose origins are traced through the others" with scenarios {
  stdout = """
    origin             evictions  knock-on  below strength  first                 services hit
    growth of indexer          1         1             25s  2027-01-08T12:11:05Z  api
    crashes of api             0         0             30s  2027-01-08T12:40:00Z  api
    total                      1         1             55s

    """
  expect_result("--origins --service api", leaking_indexer, CommandResult { stdout })
}

test "--service has no rows for a service that lost nothing" with scenarios {
  expect_result("--origins --service mailer", leaking_indexer, CommandResult { stdout: "None.\n" })
}

test "--service refuses a name that no scale has" with scenarios {
  stderr = "hog: no service is named api-1\n"
  expect_result("--origins --service api-1", leaking_indexer, CommandResult {
    exit_code: 2,
    stderr,
  })
}

const two_copies_down = """
  0 limit m 10Gi
  0 limit n 10Gi
  0 limit p 10Gi
  0 scale db 2
  0 scale hog 1
  0 scale cache 1
  0 place db-0 m 4Gi
  0 place hog-1 m 4Gi
  0 place db-1 p 4Gi
  0 place cache-1 n 7Gi
  100s sample hog-1 7Gi
  110s kill db-0 evicted
  120s kill db-1 crash
  130s place db-1 p 4Gi replaces db-1
  200s place db-0 n 4Gi replaces db-0
  205s kill cache-1 evicted
  235s place cache-2 p 6Gi
  """

test "a placement that names its predecessor keeps the cascade when two copies are down"
    with scenarios {
  stdout = """
    7 containers of 3 services on 3 machines: 2 evicted, 0 upgraded, 0 scaled down, 1 crashed

    CASCADES
    Cascade 1: 2 evictions on 2 machines in 1m35s
      1. 2027-01-08T10:01:50Z  db-0 (db) evicted from m, 1.0 GiB over its 10.0 GiB
         cause: hog-1 (hog) grew by 3.0 GiB
         replaced by db-0 on n after 1m30s
      2. 2027-01-08T10:03:25Z  cache-1 (cache) evicted from n, 1.0 GiB over its 10.0 GiB
         cause: db-0 (db) arrived with 4.0 GiB, moved there by step 1
         replaced by cache-2 on p after 30s

    REPEAT OFFENDERS
    None.

    TIME BELOW STRENGTH
      service  total  spells  longest  at the end
      db       1m30s       1    1m30s  2 of 2 running
      cache      30s       1      30s  1 of 1 running
      hog         0s       0       0s  1 of 1 running

    OTHER EVICTIONS
    None.

    """
  expect_result("", two_copies_down, CommandResult { stdout })
}

test "--origins follows a named predecessor" with scenarios {
  stdout = """
    origin         evictions  knock-on  below strength  first                 services hit
    growth of hog          2         1            2m0s  2027-01-08T10:01:50Z  db, cache
    total                  2         1            2m0s

    """
  expect_result("--origins", two_copies_down, CommandResult { stdout })
}

test "--follow joins a name to the last container that had it" with scenarios {
  log = """
    0 limit m 10Gi
    0 limit n 10Gi
    0 scale db 2
    0 place db-0 m 4Gi
    0 place db-1 n 4Gi
    100s kill db-0 evicted
    110s kill db-1 crash
    120s place db-1 n 4Gi replaces db-1
    130s place db-0 m 4Gi replaces db-0
    200s kill db-0 crash
    210s kill db-1 upgrade
    220s place db-1 m 4Gi replaces db-1
    230s place db-0 n 4Gi
    """
  stdout = """
    container  machine  placed                fate
    db-1       n        2027-01-08T10:00:00Z  crashed after 1m50s
    db-1       n        2027-01-08T10:02:00Z  upgraded after 1m30s
    db-1       m        2027-01-08T10:03:40Z  still running

    """
  expect_result("--follow db-1", log, CommandResult { stdout })
}

test "a container that a spare covered for can be named as a predecessor, hours later"
    with scenarios {
  log = """
    0 limit m 10Gi
    0 limit n 10Gi
    0 scale web 1
    0 scale cache 1
    0 place web-1 m 6Gi
    0 place cache-1 n 7Gi
    100s place web-2 m 5Gi
    110s kill web-1 evicted
    7310s place web-3 n 6Gi replaces web-1
    7315s kill cache-1 evicted
    """
  stdout = """
    4 containers of 2 services on 2 machines: 2 evicted, 0 upgraded, 0 scaled down, 0 crashed

    CASCADES
    Cascade 1: 2 evictions on 2 machines in 2h0m5s
      1. 2027-01-08T10:01:50Z  web-1 (web) evicted from m, 1.0 GiB over its 10.0 GiB
         cause: web-2 (web) arrived with 5.0 GiB, as an added copy
         replaced by web-3 on n after 2h0m0s
      2. 2027-01-08T12:01:55Z  cache-1 (cache) evicted from n, 3.0 GiB over its 10.0 GiB
         cause: web-3 (web) arrived with 6.0 GiB, moved there by step 1
         not replaced

    REPEAT OFFENDERS
      service  overloads  evictions  by arrival  by growth  machines
      web              2          2           2          0  m, n

    TIME BELOW STRENGTH
      service  total  spells  longest  at the end
      cache       0s       0       0s  0 of 1 running
      web         0s       0       0s  2 of 1 running

    OTHER EVICTIONS
    None.

    """
  expect_result("", log, CommandResult { stdout })
}

test "naming a survivor replaces nobody, and a scaled-down, unknown or null name is ignored"
    with scenarios {
  log = """
    0 limit m 100Gi
    0 scale a 6
    0 place a-1 m 1Gi
    0 place a-2 m 1Gi
    0 place a-3 m 1Gi
    0 place a-4 m 1Gi
    0 place a-5 m 1Gi
    0 place a-6 m 1Gi
    10s scale a 5
    10s kill a-6 scale_down
    20s kill a-1 evicted
    21s kill a-2 evicted
    22s kill a-3 evicted
    23s kill a-4 evicted
    30s place a-7 m 1Gi replaces a-5
    40s place a-8 m 1Gi replaces a-6
    50s place a-9 m 1Gi replaces a-99
    60s place a-10 m 1Gi replaces null
    """
  stdout = """
    10 containers of 1 service on 1 machine: 4 evicted, 0 upgraded, 1 scaled down, 0 crashed

    CASCADES
    None.

    REPEAT OFFENDERS
    None.

    TIME BELOW STRENGTH
      service  total  spells  longest  at the end
      a          40s       1      40s  5 of 5 running

    OTHER EVICTIONS
      - 2027-01-08T10:00:20Z  a-1 (a) evicted from m, using 5.0 GiB of its 100.0 GiB
        cause: unknown; the log doesn't show the machine over its limit
        replaced by a-8 on m after 20s
      - 2027-01-08T10:00:21Z  a-2 (a) evicted from m, using 4.0 GiB of its 100.0 GiB
        cause: unknown; the log doesn't show the machine over its limit
        replaced by a-9 on m after 29s
      - 2027-01-08T10:00:22Z  a-3 (a) evicted from m, using 3.0 GiB of its 100.0 GiB
        cause: unknown; the log doesn't show the machine over its limit
        replaced by a-10 on m after 38s
      - 2027-01-08T10:00:23Z  a-4 (a) evicted from m, using 2.0 GiB of its 100.0 GiB
        cause: unknown; the log doesn't show the machine over its limit
        not replaced

    """
  expect_result("", log, CommandResult { stdout })
}

test "naming a container whose vacancy was cancelled cancels the newest in its place"
    with scenarios {
  log = """
    0 limit m 100Gi
    0 scale a 3
    0 place a-1 m 1Gi
    0 place a-2 m 1Gi
    0 place a-3 m 1Gi
    10s kill a-1 evicted
    20s scale a 2
    30s kill a-2 evicted
    40s kill a-3 evicted
    50s place a-4 m 1Gi replaces a-1
    60s place a-5 m 1Gi
    """
  stdout = """
    5 containers of 1 service on 1 machine: 3 evicted, 0 upgraded, 0 scaled down, 0 crashed

    CASCADES
    None.

    REPEAT OFFENDERS
    None.

    TIME BELOW STRENGTH
      service  total  spells  longest  at the end
      a          40s       2      30s  2 of 2 running

    OTHER EVICTIONS
      - 2027-01-08T10:00:10Z  a-1 (a) evicted from m, using 3.0 GiB of its 100.0 GiB
        cause: unknown; the log doesn't show the machine over its limit
        replaced by a-4 on m after 40s
      - 2027-01-08T10:00:30Z  a-2 (a) evicted from m, using 2.0 GiB of its 100.0 GiB
        cause: unknown; the log doesn't show the machine over its limit
        replaced by a-5 on m after 30s
      - 2027-01-08T10:00:40Z  a-3 (a) evicted from m, using 1.0 GiB of its 100.0 GiB
        cause: unknown; the log doesn't show the machine over its limit
        not replaced

    """
  expect_result("", log, CommandResult { stdout })
}

const growing_hog = """
  0 limit m 10Gi
  0 limit n 10Gi
  0 limit p 10Gi
  0 scale db 2
  0 scale cache 1
  0 scale hog 1
  0 place db-0 m 4Gi
  0 place hog-1 m 4Gi
  0 place db-1 p 4Gi
  0 place cache-1 n 7Gi
  100s sample hog-1 7Gi

  """

test "a named predecessor is believed, though it's still running" with scenarios {
  log = """
    105s place db-2 p 4Gi replaces db-1
    110s kill db-0 evicted
    120s kill db-1 upgrade
    200s place db-3 n 4Gi replaces db-0
    205s kill cache-1 evicted
    """
  stdout = """
    6 containers of 3 services on 3 machines: 2 evicted, 1 upgraded, 0 scaled down, 0 crashed

    CASCADES
    Cascade 1: 2 evictions on 2 machines in 1m35s
      1. 2027-01-08T10:01:50Z  db-0 (db) evicted from m, 1.0 GiB over its 10.0 GiB
         cause: hog-1 (hog) grew by 3.0 GiB
         replaced by db-3 on n after 1m30s
      2. 2027-01-08T10:03:25Z  cache-1 (cache) evicted from n, 1.0 GiB over its 10.0 GiB
         cause: db-3 (db) arrived with 4.0 GiB, moved there by step 1
         not replaced

    REPEAT OFFENDERS
    None.

    TIME BELOW STRENGTH
      service  total  spells  longest  at the end
      db       1m20s       1    1m20s  2 of 2 running
      cache       0s       0       0s  0 of 1 running
      hog         0s       0       0s  1 of 1 running

    OTHER EVICTIONS
    None.

    """
  expect_result("", growing_hog + log, CommandResult { stdout })
}

test "a name overrules an earlier guess, whose copy becomes an added one" with scenarios {
  log = """
    110s kill db-0 evicted
    120s scale db 3
    130s place db-2 p 4Gi replaces null
    200s place db-0 n 4Gi replaces db-0
    205s kill cache-1 evicted
    """
  stdout = """
    origin         evictions  knock-on  below strength  first                 services hit
    growth of hog          2         1             20s  2027-01-08T10:01:50Z  db, cache
    scaling of db          0         0           1m10s  2027-01-08T10:02:10Z  db
    total                  2         1           1m30s

    """
  expect_result("--origins", growing_hog + log, CommandResult { stdout })
}

test "an upgrade's new copy may be evicted before the old one stops" with scenarios {
  log = """
    200s place db-2 n 4Gi replaces db-1
    210s kill db-2 evicted
    220s place db-3 n 4Gi replaces db-2
    230s kill cache-1 evicted
    240s kill db-1 upgrade
    """
  stdout = """
    origin          evictions  knock-on  below strength  first                 services hit
    upgrades of db          2         1             10s  2027-01-08T10:03:30Z  cache, db
    total                   2         1             10s

    """
  expect_result("--origins", growing_hog + log, CommandResult { stdout })
}

test "an arrival that only just fitted is blamed when a neighbor then grows a little"
    with scenarios {
  log = """
    110s kill db-0 evicted
    120s place db-2 n 3000Mi
    125s sample cache-1 7268Mi
    130s kill cache-1 evicted
    """
  stdout = """
    5 containers of 3 services on 3 machines: 2 evicted, 0 upgraded, 0 scaled down, 0 crashed

    CASCADES
    Cascade 1: 2 evictions on 2 machines in 20s
      1. 2027-01-08T10:01:50Z  db-0 (db) evicted from m, 1.0 GiB over its 10.0 GiB
         cause: hog-1 (hog) grew by 3.0 GiB
         replaced by db-2 on n after 10s
      2. 2027-01-08T10:02:10Z  cache-1 (cache) evicted from n, 28.0 MiB over its 10.0 GiB
         cause: db-2 (db) arrived with 2.9 GiB, moved there by step 1
         not replaced

    REPEAT OFFENDERS
    None.

    TIME BELOW STRENGTH
      service  total  spells  longest  at the end
      db         10s       1      10s  2 of 2 running
      cache       0s       0       0s  0 of 1 running
      hog         0s       0       0s  1 of 1 running

    OTHER EVICTIONS
    None.

    """
  expect_result("", growing_hog + log, CommandResult { stdout })
}

test "an arrival that fitted is blamed for 5 minutes, if it's over four times the growth"
    with scenarios {
  log = """
    0 limit m 10Gi
    0 limit n 10Gi
    0 limit p 10Gi
    0 scale a 3
    0 scale b 0
    0 place a-1 m 6Gi
    0 place a-2 n 6Gi
    0 place a-3 p 6Gi
    100s scale b 3
    100s place b-1 m 4Gi
    100s place b-2 n 4Gi
    100s place b-3 p 4Gi
    200s sample a-3 7Gi
    210s kill a-3 evicted
    400s sample a-1 6656Mi
    401s sample a-2 6656Mi
    410s kill a-1 evicted
    420s kill a-2 evicted
    """
  stdout = """
    6 containers of 2 services on 3 machines: 3 evicted, 0 upgraded, 0 scaled down, 0 crashed

    CASCADES
    None.

    REPEAT OFFENDERS
      service  overloads  evictions  by arrival  by growth  machines
      a                2          2           0          2  p, n

    TIME BELOW STRENGTH
      service  total  spells  longest  at the end
      a        3m30s       1    3m30s  0 of 3 running
      b           0s       0       0s  3 of 3 running

    OTHER EVICTIONS
      - 2027-01-08T10:03:30Z  a-3 (a) evicted from p, 1.0 GiB over its 10.0 GiB
        cause: a-3 (a) grew by 1.0 GiB
        not replaced
      - 2027-01-08T10:06:50Z  a-1 (a) evicted from m, 512.0 MiB over its 10.0 GiB
        cause: b-1 (b) arrived with 4.0 GiB, as an added copy
        not replaced
      - 2027-01-08T10:07:00Z  a-2 (a) evicted from n, 512.0 MiB over its 10.0 GiB
        cause: a-2 (a) grew by 512.0 MiB
        not replaced

    """
  expect_result("", log, CommandResult { stdout })
}

test "the cause isn't lost when a victim frees memory just before its kill" with scenarios {
  log = """
    108s sample db-0 1Gi
    110s kill db-0 evicted
    110s kill hog-1 evicted
    """
  stdout = """
    4 containers of 3 services on 3 machines: 2 evicted, 0 upgraded, 0 scaled down, 0 crashed

    CASCADES
    None.

    REPEAT OFFENDERS
    None.

    TIME BELOW STRENGTH
      service  total  spells  longest  at the end
      cache       0s       0       0s  1 of 1 running
      db          0s       0       0s  1 of 2 running
      hog         0s       0       0s  0 of 1 running

    OTHER EVICTIONS
      - 2027-01-08T10:01:50Z  db-0 (db) evicted from m, using 8.0 GiB of its 10.0 GiB, but over it 2s earlier
        cause: hog-1 (hog) grew by 3.0 GiB
        not replaced
      - 2027-01-08T10:01:50Z  hog-1 (hog) evicted from m, using 7.0 GiB of its 10.0 GiB, but over it 2s earlier
        cause: hog-1 (hog) grew by 3.0 GiB
        not replaced

    """
  expect_result("", growing_hog + log, CommandResult { stdout })
}

test "an overload explains its own tenants' evictions for 60 seconds after it ends" with scenarios {
  log = """
    0 limit m 10Gi
    0 scale a 4
    0 scale hog 1
    0 place a-1 m 1Gi
    0 place a-2 m 1Gi
    0 place a-3 m 1Gi
    0 place a-4 m 1Gi
    0 place hog-1 m 4Gi
    100s sample hog-1 7Gi
    110s kill hog-1 evicted
    110s kill a-1 evicted
    120s place a-5 m 1Gi
    130s kill a-5 evicted
    170s kill a-2 evicted
    171s kill a-3 evicted
    """
  stdout = """
    6 containers of 2 services on 1 machine: 5 evicted, 0 upgraded, 0 scaled down, 0 crashed

    CASCADES
    None.

    REPEAT OFFENDERS
    None.

    TIME BELOW STRENGTH
      service  total  spells  longest  at the end
      hog       1m1s       1     1m1s  0 of 1 running
      a          51s       2      41s  1 of 4 running

    OTHER EVICTIONS
      - 2027-01-08T10:01:50Z  hog-1 (hog) evicted from m, 1.0 GiB over its 10.0 GiB
        cause: hog-1 (hog) grew by 3.0 GiB
        not replaced
      - 2027-01-08T10:01:50Z  a-1 (a) evicted from m, using 4.0 GiB of its 10.0 GiB, but over it 0s earlier
        cause: hog-1 (hog) grew by 3.0 GiB
        replaced by a-5 on m after 10s
      - 2027-01-08T10:02:10Z  a-5 (a) evicted from m, using 4.0 GiB of its 10.0 GiB
        cause: unknown; the log doesn't show the machine over its limit
        not replaced
      - 2027-01-08T10:02:50Z  a-2 (a) evicted from m, using 3.0 GiB of its 10.0 GiB, but over it 1m0s earlier
        cause: hog-1 (hog) grew by 3.0 GiB
        not replaced
      - 2027-01-08T10:02:51Z  a-3 (a) evicted from m, using 2.0 GiB of its 10.0 GiB
        cause: unknown; the log doesn't show the machine over its limit
        not replaced

    """
  expect_result("", log, CommandResult { stdout })
}
