// Whole logs, on what --origins charges to whom.
import server/scenarios { CommandResult }
import ../command { expect_result }

// Evictions.

const leaking_indexer = """
  0 limit node-a 8Gi
  0 limit node-b 8Gi
  0 limit node-c 8Gi
  0 scale indexer 1
  0 scale cache 1
  0 scale api 2
  0 scale web 1
  0 scale mailer 1
  0 place indexer-1 node-a 3Gi
  0 place api-1 node-a 2Gi
  0 place cache-1 node-b 4Gi
  0 place api-2 node-c 3Gi
  0 place web-1 node-c 1Gi
  0 place mailer-1 node-c 1Gi
  7200s sample indexer-1 7Gi
  7220s kill indexer-1 evicted
  7260s place indexer-2 node-b 3Gi
  7700s sample indexer-2 5Gi
  7750s kill cache-1 evicted
  7860s place cache-2 node-c 4Gi
  7865s kill api-2 evicted
  7890s place api-3 node-a 3Gi
  9000s kill web-1 upgrade
  9015s place web-2 node-a 1Gi
  9600s kill api-1 crash
  9630s place api-4 node-b 2Gi
  """

test "--origins charges a whole cascade to the growth that began it" with scenarios {
  stdout = """
    origin             evictions  knock-on  below strength  first                 services hit
    growth of indexer          3         2           2m55s  2027-01-08T12:00:20Z  cache, indexer, api
    crashes of api             0         0             30s  2027-01-08T12:40:00Z  api
    upgrades of web            0         0             15s  2027-01-08T12:30:00Z  web
    total                      3         2           3m40s

    """
  expect_result("--origins", leaking_indexer, CommandResult { stdout })
}

test "a new container's evictions are charged to why it was started" with scenarios {
  log = """
    0 limit node-a 8Gi
    0 limit node-b 8Gi
    0 limit node-c 8Gi
    0 limit node-d 8Gi
    0 limit node-e 8Gi
    0 limit node-f 8Gi
    0 scale web 1
    0 scale db 1
    0 scale cache 1
    0 scale job 4
    0 place web-1 node-f 1Gi
    0 place db-1 node-f 1Gi
    0 place cache-1 node-d 4Gi
    0 place job-1 node-a 4Gi
    0 place job-2 node-b 4Gi
    0 place job-3 node-c 4Gi
    0 place job-4 node-e 4Gi
    60s sample cache-1 9Gi
    65s kill cache-1 evicted
    70s place cache-2 node-d 4Gi
    1000s place web-2 node-a 1Gi
    1020s kill web-1 upgrade
    1600s sample web-2 5Gi
    1610s kill job-1 evicted
    1620s place job-5 node-f 1Gi
    2000s scale batch 1
    2000s place batch-1 node-b 1Gi
    2601s sample batch-1 5Gi
    2610s kill job-2 evicted
    2630s place job-6 node-f 1Gi
    3000s kill db-1 crash
    3012s place db-2 node-c 5Gi
    3015s kill job-3 evicted
    3045s place job-7 node-f 1Gi
    4000s scale api 1
    4007s place api-1 node-e 5Gi
    4010s kill job-4 evicted
    4050s place job-8 node-f 1Gi
    """
  stdout = """
    origin           evictions  knock-on  below strength  first                 services hit
    scaling of api           1         0             47s  2027-01-08T11:06:40Z  job, api
    crashes of db            1         0             42s  2027-01-08T10:50:00Z  job, db
    growth of batch          1         0             20s  2027-01-08T10:43:30Z  job
    upgrades of web          1         0             10s  2027-01-08T10:26:50Z  job
    growth of cache          1         0              5s  2027-01-08T10:01:05Z  cache
    total                    5         0            2m4s

    """
  expect_result("--origins --window 10m", log, CommandResult { stdout })
}

test "a replacement that evicts before its predecessor's kill is an origin" with scenarios {
  log = """
    0 limit node-a 8Gi
    0 limit node-b 8Gi
    0 limit node-c 8Gi
    0 scale api 1
    0 scale cache 1
    0 scale db 1
    0 scale web 1
    0 place api-1 node-a 4Gi
    0 place db-1 node-a 3Gi
    0 place cache-1 node-b 6Gi
    0 place web-1 node-c 3Gi
    100s sample db-1 5Gi
    110s place api-2 node-b 4Gi
    112s kill cache-1 evicted
    115s kill api-1 evicted
    142s place cache-2 node-c 6Gi
    145s kill web-1 evicted
    165s place web-2 node-a 3Gi
    """
  stdout = """
    origin                     evictions  knock-on  below strength  first                 services hit
    early replacements of api          2         1             50s  2027-01-08T10:01:52Z  cache, web
    growth of db                       1         0              0s  2027-01-08T10:01:55Z  api
    total                              3         1             50s

    """
  expect_result("--origins", log, CommandResult { stdout })
}

// Time below strength, and the services that were hit.

test "time below strength goes by the oldest open vacancy" with scenarios {
  log = """
    0 limit node-a 8Gi
    0 limit node-b 8Gi
    0 limit node-c 8Gi
    0 limit node-d 32Gi
    0 scale api 3
    0 scale db 1
    0 place api-1 node-a 6Gi
    0 place api-2 node-b 3Gi
    0 place db-1 node-b 3Gi
    0 place api-3 node-c 2Gi
    100s scale api 4
    110s limit node-a 4Gi
    120s kill api-1 evicted
    130s sample api-2 5Gi
    130s sample db-1 5Gi
    135s sample api-2 6Gi
    135s sample db-1 6Gi
    140s kill api-2 evicted
    150s place api-4 node-d 2Gi
    190s place api-5 node-d 2Gi
    200s place api-6 node-d 2Gi
    300s kill api-3 evicted
    420s sample db-1 6Gi
    """
  stdout = """
    origin                   evictions  knock-on  below strength  first                 services hit
    unknown                          1         0            2m0s  2027-01-08T10:05:00Z  api
    crowding on node-b               1         0             40s  2027-01-08T10:02:20Z  api
    lowered limit on node-a          1         0             30s  2027-01-08T10:02:00Z  api
    scaling of api                   0         0             30s  2027-01-08T10:01:40Z  api
    total                            3         0           3m40s

    """
  expect_result("--origins", log, CommandResult { stdout })
}

test "an origin's row names five of the services that it hit" with scenarios {
  log = """
    0 limit node-a 16Gi
    0 limit node-b 16Gi
    0 scale api 1
    0 scale auth 1
    0 scale cache 1
    0 scale db 1
    0 scale mail 1
    0 scale queue 1
    0 scale web 1
    0 scale hog 1
    0 place api-1 node-a 1Gi
    0 place auth-1 node-a 1Gi
    0 place cache-1 node-a 1Gi
    0 place db-1 node-a 1Gi
    0 place mail-1 node-a 1Gi
    0 place queue-1 node-a 1Gi
    0 place web-1 node-a 1Gi
    0 place hog-1 node-a 1Gi
    100s sample hog-1 16Gi
    110s kill api-1 evicted
    110s kill auth-1 evicted
    110s kill cache-1 evicted
    110s kill db-1 evicted
    110s kill mail-1 evicted
    110s kill queue-1 evicted
    110s kill web-1 evicted
    110s place api-2 node-b 1Gi
    120s place auth-2 node-b 1Gi
    120s place cache-2 node-b 1Gi
    130s place mail-2 node-b 1Gi
    130s place db-2 node-b 1Gi
    140s place queue-2 node-b 1Gi
    170s place web-2 node-b 1Gi
    """
  stdout = """
    origin         evictions  knock-on  below strength  first                 services hit
    growth of hog          7         0           2m30s  2027-01-08T10:01:50Z  web, queue, db, mail, auth and 2 more
    total                  7         0           2m30s

    """
  expect_result("--origins", log, CommandResult { stdout })
}

// One service, with --service.

test "--service counts one service, whose origins are traced through the others" with scenarios {
  stdout = """
    origin             evictions  knock-on  below strength  first                 services hit
    growth of indexer          1         1             25s  2027-01-08T12:11:05Z  api
    crashes of api             0         0             30s  2027-01-08T12:40:00Z  api
    total                      1         1             55s

    """
  expect_result("--origins --service api", leaking_indexer, CommandResult { stdout })
}

test "--service has no rows for a service that lost nothing" with scenarios {
  expect_result("--origins --service mailer", leaking_indexer, CommandResult { stdout: "None.\n" })
}

test "--service refuses a name that no scale has" with scenarios {
  stderr = "hog: no service is named api-1\n"
  expect_result("--origins --service api-1", leaking_indexer, CommandResult {
    exit_code: 2,
    stderr,
  })
}
