// Whole logs, on whether a spare replaces a container or only covers for it.
import server/scenarios { CommandResult }
import ../command { expect_result }

const early_replacement = """
  0 limit node-a 8Gi
  0 limit node-b 8Gi
  0 limit node-c 8Gi
  0 scale api 1
  0 scale cache 1
  0 scale indexer 1
  0 place api-1 node-a 3Gi
  0 place indexer-1 node-a 3Gi
  0 place cache-1 node-b 6Gi
  600s sample indexer-1 6Gi
  618s place api-2 node-b 3Gi
  620s kill api-1 evicted
  630s kill cache-1 evicted
  640s place cache-2 node-c 6Gi
  """

test "a replacement that starts before the kill is logged continues the cascade" with scenarios {
  expected = """
    5 containers of 3 services on 3 machines: 2 evicted, 0 upgraded, 0 scaled down, 0 crashed

    CASCADES
    Cascade 1: 2 evictions on 2 machines in 10s
      1. 2027-01-08T10:10:20Z  api-1 (api) evicted from node-a, 1.0 GiB over its 8.0 GiB
         cause: indexer-1 (indexer) grew by 3.0 GiB
         replaced by api-2 on node-b, placed 2s earlier
      2. 2027-01-08T10:10:30Z  cache-1 (cache) evicted from node-b, 1.0 GiB over its 8.0 GiB
         cause: api-2 (api) arrived with 3.0 GiB, moved there by step 1
         replaced by cache-2 on node-c after 10s

    REPEAT OFFENDERS
    None.

    TIME BELOW STRENGTH
      service  total  spells  longest  at the end
      cache      10s       1      10s  1 of 1 running
      api         0s       0       0s  1 of 1 running
      indexer     0s       0       0s  1 of 1 running

    OTHER EVICTIONS
    None.

    """
  expect_result("", early_replacement, CommandResult { stdout: expected })
}

test "--follow joins an early replacement to its predecessor" with scenarios {
  expected = """
    container  machine  placed                fate
    api-1      node-a   2027-01-08T10:00:00Z  evicted after 10m20s
    api-2      node-b   2027-01-08T10:10:18Z  still running

    """
  expect_result("--follow api-2", early_replacement, CommandResult { stdout: expected })
}

test "a spare that's too old, or on the victim's machine, only covers for it" with scenarios {
  log = """
    0 limit node-a 16Gi
    0 limit node-b 8Gi
    0 limit node-c 2Gi
    0 scale api 1
    0 scale db 1
    0 scale mail 1
    0 scale web 1
    0 place api-1 node-a 1Gi
    0 place db-1 node-a 1Gi
    0 place mail-1 node-a 1Gi
    0 place web-1 node-a 1Gi
    100s place api-2 node-b 1Gi
    160s kill api-1 evicted
    200s place db-2 node-b 1Gi
    261s kill db-1 evicted
    300s place mail-2 node-a 1Gi
    305s kill mail-1 evicted
    400s place web-2 node-c 3Gi
    402s kill web-1 crash
    410s kill web-2 evicted
    """
  expected = """
    8 containers of 4 services on 3 machines: 4 evicted, 0 upgraded, 0 scaled down, 1 crashed

    CASCADES
    None.

    REPEAT OFFENDERS
    None.

    TIME BELOW STRENGTH
      service  total  spells  longest  at the end
      api         0s       0       0s  1 of 1 running
      db          0s       0       0s  1 of 1 running
      mail        0s       0       0s  1 of 1 running
      web         0s       0       0s  0 of 1 running

    OTHER EVICTIONS
      - 2027-01-08T10:02:40Z  api-1 (api) evicted from node-a, using 4.0 GiB of its 16.0 GiB
        cause: unknown; the log doesn't show the machine over its limit
        replaced by api-2 on node-b, placed 1m0s earlier
      - 2027-01-08T10:04:21Z  db-1 (db) evicted from node-a, using 3.0 GiB of its 16.0 GiB
        cause: unknown; the log doesn't show the machine over its limit
        covered by db-2 on node-b, which was already running
      - 2027-01-08T10:05:05Z  mail-1 (mail) evicted from node-a, using 3.0 GiB of its 16.0 GiB
        cause: unknown; the log doesn't show the machine over its limit
        covered by mail-2 on node-a, which was already running
      - 2027-01-08T10:06:50Z  web-2 (web) evicted from node-c, 1.0 GiB over its 2.0 GiB
        cause: web-2 (web) arrived with 3.0 GiB, as an added copy
        not replaced

    """
  expect_result("", log, CommandResult { stdout: expected })
}

test "spares are taken oldest first, and an opening placement only covers" with scenarios {
  log = """
    0 limit node-a 8Gi
    0 limit node-b 8Gi
    0 scale api 2
    0 scale web 1
    0 place api-1 node-a 1Gi
    0 place api-2 node-a 1Gi
    0 place web-1 node-a 1Gi
    0 place web-2 node-b 1Gi
    10s place api-3 node-b 1Gi
    12s place api-4 node-b 1Gi
    20s kill web-1 evicted
    40s kill api-1 evicted
    45s kill api-2 evicted
    """
  expected = """
    6 containers of 2 services on 2 machines: 3 evicted, 0 upgraded, 0 scaled down, 0 crashed

    CASCADES
    None.

    REPEAT OFFENDERS
    None.

    TIME BELOW STRENGTH
      service  total  spells  longest  at the end
      api         0s       0       0s  2 of 2 running
      web         0s       0       0s  1 of 1 running

    OTHER EVICTIONS
      - 2027-01-08T10:00:20Z  web-1 (web) evicted from node-a, using 3.0 GiB of its 8.0 GiB
        cause: unknown; the log doesn't show the machine over its limit
        covered by web-2 on node-b, which was already running
      - 2027-01-08T10:00:40Z  api-1 (api) evicted from node-a, using 2.0 GiB of its 8.0 GiB
        cause: unknown; the log doesn't show the machine over its limit
        replaced by api-3 on node-b, placed 30s earlier
      - 2027-01-08T10:00:45Z  api-2 (api) evicted from node-a, using 1.0 GiB of its 8.0 GiB
        cause: unknown; the log doesn't show the machine over its limit
        replaced by api-4 on node-b, placed 33s earlier

    """
  expect_result("", log, CommandResult { stdout: expected })
}
