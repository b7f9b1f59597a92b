// Whole logs, on the containers that were already running when a log began.
import server/scenarios { CommandResult }
import ../command { expect_result }

test "a log that begins over a limit blames nobody for arriving" with scenarios {
  log = """
    0 limit node-a 8Gi
    0 scale api 1
    0 scale db 1
    0 place api-1 node-a 4Gi
    0 place db-1 node-a 5Gi
    30s kill api-1 evicted
    """
  expected = """
    2 containers of 2 services on 1 machine: 1 evicted, 0 upgraded, 0 scaled down, 0 crashed

    CASCADES
    None.

    REPEAT OFFENDERS
    None.

    TIME BELOW STRENGTH
      service  total  spells  longest  at the end
      api         0s       0       0s  0 of 1 running
      db          0s       0       0s  1 of 1 running

    OTHER EVICTIONS
      - 2027-01-08T10:00:30Z  api-1 (api) evicted from node-a, 1.0 GiB over its 8.0 GiB
        cause: no one container; already over its limit when the log began; arrivals added 0 B and growth added 0 B
        not replaced

    """
  expect_result("", log, CommandResult { stdout: expected })
}

test "the log opens at its earliest placement, and growth after that is blamed" with scenarios {
  log = """
    0 limit node-a 8Gi
    0 limit node-b 8Gi
    0 scale api 1
    0 scale db 1
    0 scale mail 1
    0 scale web 1
    5s place api-1 node-a 5Gi
    5s place db-1 node-a 4Gi
    5s place mail-1 node-b 6Gi
    6s place web-1 node-b 3Gi
    20s kill mail-1 evicted
    60s sample api-1 4Gi
    60s sample db-1 6Gi
    70s kill api-1 evicted
    """
  expected = """
    4 containers of 4 services on 2 machines: 2 evicted, 0 upgraded, 0 scaled down, 0 crashed

    CASCADES
    None.

    REPEAT OFFENDERS
    None.

    TIME BELOW STRENGTH
      service  total  spells  longest  at the end
      mail       55s       2      50s  0 of 1 running
      web         6s       1       6s  1 of 1 running
      api         5s       1       5s  0 of 1 running
      db          5s       1       5s  1 of 1 running

    OTHER EVICTIONS
      - 2027-01-08T10:00:20Z  mail-1 (mail) evicted from node-b, 1.0 GiB over its 8.0 GiB
        cause: web-1 (web) arrived with 3.0 GiB, as an added copy
        not replaced
      - 2027-01-08T10:01:10Z  api-1 (api) evicted from node-a, 2.0 GiB over its 8.0 GiB
        cause: db-1 (db) grew by 2.0 GiB
        not replaced

    """
  expect_result("", log, CommandResult { stdout: expected })
}
