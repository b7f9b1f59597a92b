// Whole logs, on what an eviction is blamed on.
import server/scenarios { CommandResult }
import ../command { expect_result }
import ../logs { growing_hog }

test "a lowered limit, an arrival that didn't fit and a shared cause each give their amounts"
    with scenarios {
  log = """
    0 limit m 10Gi
    0 limit n 10Gi
    0 limit p 10Gi
    0 limit q 10Gi
    0 scale a 4
    0 scale b 0
    0 place a-1 m 8Gi
    0 place a-2 n 6Gi
    0 place a-3 p 6Gi
    0 place a-4 q 6Gi
    100s limit m 7Gi
    110s kill a-1 evicted
    200s scale b 3
    200s place b-1 n 5Gi
    205s sample b-1 6Gi
    210s kill a-2 evicted
    300s place b-2 p 7Gi
    305s sample b-2 5Gi
    310s kill a-3 evicted
    400s place b-3 q 5Gi
    402s sample a-4 7Gi
    404s limit q 4Gi
    410s kill a-4 evicted
    """
  stdout = """
    7 containers of 2 services on 4 machines: 4 evicted, 0 upgraded, 0 scaled down, 0 crashed

    CASCADES
    None.

    REPEAT OFFENDERS
      service  overloads  evictions  by arrival  by growth  machines
      b                2          2           2          0  n, p

    TIME BELOW STRENGTH
      service  total  spells  longest  at the end
      a         5m0s       1     5m0s  0 of 4 running
      b        3m20s       1    3m20s  3 of 3 running

    OTHER EVICTIONS
      - 2027-01-08T10:01:50Z  a-1 (a) evicted from m, 1.0 GiB over its 7.0 GiB
        cause: the machine's limit was lowered from 10.0 GiB
        not replaced
      - 2027-01-08T10:03:30Z  a-2 (a) evicted from n, 2.0 GiB over its 10.0 GiB
        cause: b-1 (b) arrived with 5.0 GiB and grew to 6.0 GiB, as an added copy
        not replaced
      - 2027-01-08T10:05:10Z  a-3 (a) evicted from p, 1.0 GiB over its 10.0 GiB
        cause: b-2 (b) arrived with 7.0 GiB and shrank to 5.0 GiB, as an added copy
        not replaced
      - 2027-01-08T10:06:50Z  a-4 (a) evicted from q, 8.0 GiB over its 4.0 GiB
        cause: no one container; arrivals added 5.0 GiB, growth added 1.0 GiB and the limit was lowered from 10.0 GiB
        not replaced

    """
  expect_result("", log, CommandResult { stdout })
}

// Recent arrivals that fitted.

test "an arrival that only just fitted is blamed when a neighbor then grows a little"
    with scenarios {
  log = """
    110s kill db-0 evicted
    120s place db-2 n 3000Mi
    125s sample cache-1 7268Mi
    130s kill cache-1 evicted
    """
  stdout = """
    5 containers of 3 services on 3 machines: 2 evicted, 0 upgraded, 0 scaled down, 0 crashed

    CASCADES
    Cascade 1: 2 evictions on 2 machines in 20s
      1. 2027-01-08T10:01:50Z  db-0 (db) evicted from m, 1.0 GiB over its 10.0 GiB
         cause: hog-1 (hog) grew by 3.0 GiB
         replaced by db-2 on n after 10s
      2. 2027-01-08T10:02:10Z  cache-1 (cache) evicted from n, 28.0 MiB over its 10.0 GiB
         cause: db-2 (db) arrived with 2.9 GiB, moved there by step 1
         not replaced

    REPEAT OFFENDERS
    None.

    TIME BELOW STRENGTH
      service  total  spells  longest  at the end
      db         10s       1      10s  2 of 2 running
      cache       0s       0       0s  0 of 1 running
      hog         0s       0       0s  1 of 1 running

    OTHER EVICTIONS
    None.

    """
  expect_result("", growing_hog + log, CommandResult { stdout })
}

test "an arrival that fitted is blamed for 5 minutes, if it's over four times the growth"
    with scenarios {
  log = """
    0 limit m 10Gi
    0 limit n 10Gi
    0 limit p 10Gi
    0 scale a 3
    0 scale b 0
    0 place a-1 m 6Gi
    0 place a-2 n 6Gi
    0 place a-3 p 6Gi
    100s scale b 3
    100s place b-1 m 4Gi
    100s place b-2 n 4Gi
    100s place b-3 p 4Gi
    200s sample a-3 7Gi
    210s kill a-3 evicted
    400s sample a-1 6656Mi
    401s sample a-2 6656Mi
    410s kill a-1 evicted
    420s kill a-2 evicted
    """
  stdout = """
    6 containers of 2 services on 3 machines: 3 evicted, 0 upgraded, 0 scaled down, 0 crashed

    CASCADES
    None.

    REPEAT OFFENDERS
      service  overloads  evictions  by arrival  by growth  machines
      a                2          2           0          2  p, n

    TIME BELOW STRENGTH
      service  total  spells  longest  at the end
      a        3m30s       1    3m30s  0 of 3 running
      b           0s       0       0s  3 of 3 running

    OTHER EVICTIONS
      - 2027-01-08T10:03:30Z  a-3 (a) evicted from p, 1.0 GiB over its 10.0 GiB
        cause: a-3 (a) grew by 1.0 GiB
        not replaced
      - 2027-01-08T10:06:50Z  a-1 (a) evicted from m, 512.0 MiB over its 10.0 GiB
        cause: b-1 (b) arrived with 4.0 GiB, as an added copy
        not replaced
      - 2027-01-08T10:07:00Z  a-2 (a) evicted from n, 512.0 MiB over its 10.0 GiB
        cause: a-2 (a) grew by 512.0 MiB
        not replaced

    """
  expect_result("", log, CommandResult { stdout })
}

// Growth, and the window.

const slow_leak = """
  0 limit m 10Gi
  0 scale leak 1
  0 scale web 1
  0 place leak-1 m 1Gi
  0 place web-1 m 1Gi
  6h sample leak-1 3Gi
  12h sample leak-1 6Gi
  18h sample leak-1 9Gi
  20h sample web-1 1280Mi
  20h10s kill web-1 evicted
  20h40s place web-2 m 1Gi
  """

test "a leak that's slower than the window leaves a neighbor to be blamed" with scenarios {
  stdout = """
    origin         evictions  knock-on  below strength  first                 services hit
    growth of web          1         0             30s  2027-01-09T06:00:10Z  web
    total                  1         0             30s

    """
  expect_result("--origins", slow_leak, CommandResult { stdout })
}

test "a longer window finds a slow leak" with scenarios {
  stdout = """
    origin          evictions  knock-on  below strength  first                 services hit
    growth of leak          1         0             30s  2027-01-09T06:00:10Z  web
    total                   1         0             30s

    """
  expect_result("--origins --window 24h", slow_leak, CommandResult { stdout })
}
