// Whole logs, on evictions that come just after their machine is back within its limit.
import server/scenarios { CommandResult }
import ../command { expect_result }
import ../logs { growing_hog }

test "the cause isn't lost when a victim frees memory just before its kill" with scenarios {
  log = """
    108s sample db-0 1Gi
    110s kill db-0 evicted
    110s kill hog-1 evicted
    """
  stdout = """
    4 containers of 3 services on 3 machines: 2 evicted, 0 upgraded, 0 scaled down, 0 crashed

    CASCADES
    None.

    REPEAT OFFENDERS
    None.

    TIME BELOW STRENGTH
      service  total  spells  longest  at the end
      cache       0s       0       0s  1 of 1 running
      db          0s       0       0s  1 of 2 running
      hog         0s       0       0s  0 of 1 running

    OTHER EVICTIONS
      - 2027-01-08T10:01:50Z  db-0 (db) evicted from m, using 8.0 GiB of its 10.0 GiB, but over it 2s earlier
        cause: hog-1 (hog) grew by 3.0 GiB
        not replaced
      - 2027-01-08T10:01:50Z  hog-1 (hog) evicted from m, using 7.0 GiB of its 10.0 GiB, but over it 2s earlier
        cause: hog-1 (hog) grew by 3.0 GiB
        not replaced

    """
  expect_result("", growing_hog + log, CommandResult { stdout })
}

test "an overload explains its own tenants' evictions for 60 seconds after it ends" with scenarios {
  log = """
    0 limit m 10Gi
    0 scale a 4
    0 scale hog 1
    0 place a-1 m 1Gi
    0 place a-2 m 1Gi
    0 place a-3 m 1Gi
    0 place a-4 m 1Gi
    0 place hog-1 m 4Gi
    100s sample hog-1 7Gi
    110s kill hog-1 evicted
    110s kill a-1 evicted
    120s place a-5 m 1Gi
    130s kill a-5 evicted
    170s kill a-2 evicted
    171s kill a-3 evicted
    """
  stdout = """
    6 containers of 2 services on 1 machine: 5 evicted, 0 upgraded, 0 scaled down, 0 crashed

    CASCADES
    None.

    REPEAT OFFENDERS
    None.

    TIME BELOW STRENGTH
      service  total  spells  longest  at the end
      hog       1m1s       1     1m1s  0 of 1 running
      a          51s       2      41s  1 of 4 running

    OTHER EVICTIONS
      - 2027-01-08T10:01:50Z  hog-1 (hog) evicted from m, 1.0 GiB over its 10.0 GiB
        cause: hog-1 (hog) grew by 3.0 GiB
        not replaced
      - 2027-01-08T10:01:50Z  a-1 (a) evicted from m, using 4.0 GiB of its 10.0 GiB, but over it 0s earlier
        cause: hog-1 (hog) grew by 3.0 GiB
        replaced by a-5 on m after 10s
      - 2027-01-08T10:02:10Z  a-5 (a) evicted from m, using 4.0 GiB of its 10.0 GiB
        cause: unknown; the log doesn't show the machine over its limit
        not replaced
      - 2027-01-08T10:02:50Z  a-2 (a) evicted from m, using 3.0 GiB of its 10.0 GiB, but over it 1m0s earlier
        cause: hog-1 (hog) grew by 3.0 GiB
        not replaced
      - 2027-01-08T10:02:51Z  a-3 (a) evicted from m, using 2.0 GiB of its 10.0 GiB
        cause: unknown; the log doesn't show the machine over its limit
        not replaced

    """
  expect_result("", log, CommandResult { stdout })
}

test "an overload that has ended is judged as it was, whatever has changed since" with scenarios {
  log = """
    0 limit m 10Gi
    0 limit n 10Gi
    0 scale a 3
    0 scale db 1
    0 place a-1 m 2Gi
    0 place a-2 m 2Gi
    0 place a-3 m 2Gi
    0 place db-0 n 6Gi
    90s sample db-0 11Gi
    100s kill db-0 evicted
    110s place db-0 m 6Gi replaces db-0
    120s kill db-0 crash
    125s place db-0 m 1Gi replaces db-0
    130s sample a-1 4Gi
    140s kill a-1 evicted
    150s sample a-2 8Gi
    160s limit m 12Gi
    165s sample a-2 1Gi
    170s kill a-3 evicted
    """
  stdout = """
    6 containers of 2 services on 2 machines: 3 evicted, 0 upgraded, 0 scaled down, 1 crashed

    CASCADES
    Cascade 1: 2 evictions on 2 machines in 40s
      1. 2027-01-08T10:01:40Z  db-0 (db) evicted from n, 1.0 GiB over its 10.0 GiB
         cause: db-0 (db) grew by 5.0 GiB
         replaced by db-0 on m after 10s
      2. 2027-01-08T10:02:20Z  a-1 (a) evicted from m, using 9.0 GiB of its 10.0 GiB, but over it 20s earlier
         cause: db-0 (db) arrived with 6.0 GiB, moved there by step 1
         not replaced

    REPEAT OFFENDERS
      service  overloads  evictions  by arrival  by growth  machines
      db               2          2           1          1  n, m

    TIME BELOW STRENGTH
      service  total  spells  longest  at the end
      a          30s       1      30s  1 of 3 running
      db         15s       2      10s  1 of 1 running

    OTHER EVICTIONS
      - 2027-01-08T10:02:50Z  a-3 (a) evicted from m, using 4.0 GiB of its 12.0 GiB, but over it 10s earlier
        cause: a-2 (a) grew by 6.0 GiB
        not replaced

    """
  expect_result("", log, CommandResult { stdout })
}
