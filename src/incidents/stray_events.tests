// Whole logs, on kills and samples that come after their container's death.
import server/scenarios { CommandResult }
import ../command { expect_result }

test "a kill that's logged twice gets an error and no report" with scenarios {
  log = """
    0 limit node-a 8Gi
    0 scale api 1
    0 place api-1 node-a 4Gi
    30s kill api-1 evicted
    30s kill api-1 evicted
    """
  stderr = "hog: -:5: container api-1 isn't running\n"
  expect_result("", log, CommandResult { exit_code: 1, stderr })
}

test "time below strength runs to the last event, even if that's a skipped sample" with scenarios {
  log = """
    0 limit node-a 8Gi
    0 scale api 1
    0 place api-1 node-a 4Gi
    30s kill api-1 crash
    90s sample api-1 4Gi
    """
  stdout = """
    1 container of 1 service on 1 machine: 0 evicted, 0 upgraded, 0 scaled down, 1 crashed

    CASCADES
    None.

    REPEAT OFFENDERS
    None.

    TIME BELOW STRENGTH
      service  total  spells  longest  at the end
      api       1m0s       1     1m0s  0 of 1 running

    OTHER EVICTIONS
    None.

    """
  stderr = "hog: skipped 1 sample whose container wasn't running, from -:5\n"
  expect_result("", log, CommandResult { stdout, stderr })
}

test "a dead container's late sample goes to the next container of that name" with scenarios {
  log = """
    0 limit m 10Gi
    0 limit n 10Gi
    0 scale db 1
    0 place db-0 m 4Gi
    110s kill db-0 evicted
    111s place db-0 n 1Gi replaces db-0
    112s sample db-0 4Gi
    """
  stdout = """
    m: using 0 B of its 10.0 GiB
    n: using 4.0 GiB of its 10.0 GiB
      db-0  db  4.0 GiB

    """
  expect_result("--tenants-at 2027-01-08T10:02:00Z", log, CommandResult { stdout })
}
