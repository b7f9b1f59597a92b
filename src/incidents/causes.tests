// Whole logs, on what an eviction is blamed on.
import server/scenarios { CommandResult }
import ../command { expect_result }
import ../logs { growing_hog }

test "an arrival that only just fitted is blamed when a neighbor then grows a little"
    with scenarios {
  log = """
    110s kill db-0 evicted
    120s place db-2 n 3000Mi
    125s sample cache-1 7268Mi
    130s kill cache-1 evicted
    """
  stdout = """
    5 containers of 3 services on 3 machines: 2 evicted, 0 upgraded, 0 scaled down, 0 crashed

    CASCADES
    Cascade 1: 2 evictions on 2 machines in 20s
      1. 2027-01-08T10:01:50Z  db-0 (db) evicted from m, 1.0 GiB over its 10.0 GiB
         cause: hog-1 (hog) grew by 3.0 GiB
         replaced by db-2 on n after 10s
      2. 2027-01-08T10:02:10Z  cache-1 (cache) evicted from n, 28.0 MiB over its 10.0 GiB
         cause: db-2 (db) arrived with 2.9 GiB, moved there by step 1
         not replaced

    REPEAT OFFENDERS
    None.

    TIME BELOW STRENGTH
      service  total  spells  longest  at the end
      db         10s       1      10s  2 of 2 running
      cache       0s       0       0s  0 of 1 running
      hog         0s       0       0s  1 of 1 running

    OTHER EVICTIONS
    None.

    """
  expect_result("", growing_hog + log, CommandResult { stdout })
}

test "an arrival that fitted is blamed for 5 minutes, if it's over four times the growth"
    with scenarios {
  log = """
    0 limit m 10Gi
    0 limit n 10Gi
    0 limit p 10Gi
    0 scale a 3
    0 scale b 0
    0 place a-1 m 6Gi
    0 place a-2 n 6Gi
    0 place a-3 p 6Gi
    100s scale b 3
    100s place b-1 m 4Gi
    100s place b-2 n 4Gi
    100s place b-3 p 4Gi
    200s sample a-3 7Gi
    210s kill a-3 evicted
    400s sample a-1 6656Mi
    401s sample a-2 6656Mi
    410s kill a-1 evicted
    420s kill a-2 evicted
    """
  stdout = """
    6 containers of 2 services on 3 machines: 3 evicted, 0 upgraded, 0 scaled down, 0 crashed

    CASCADES
    None.

    REPEAT OFFENDERS
      service  overloads  evictions  by arrival  by growth  machines
      a                2          2           0          2  p, n

    TIME BELOW STRENGTH
      service  total  spells  longest  at the end
      a        3m30s       1    3m30s  0 of 3 running
      b           0s       0       0s  3 of 3 running

    OTHER EVICTIONS
      - 2027-01-08T10:03:30Z  a-3 (a) evicted from p, 1.0 GiB over its 10.0 GiB
        cause: a-3 (a) grew by 1.0 GiB
        not replaced
      - 2027-01-08T10:06:50Z  a-1 (a) evicted from m, 512.0 MiB over its 10.0 GiB
        cause: b-1 (b) arrived with 4.0 GiB, as an added copy
        not replaced
      - 2027-01-08T10:07:00Z  a-2 (a) evicted from n, 512.0 MiB over its 10.0 GiB
        cause: a-2 (a) grew by 512.0 MiB
        not replaced

    """
  expect_result("", log, CommandResult { stdout })
}
