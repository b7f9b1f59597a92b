12 containers of 5 services on 4 machines: 3 evicted, 2 upgraded, 1 scaled down, 0 crashed

CASCADES
Cascade 1: 3 evictions on 3 machines in 10m45s
  1. 2027-01-08T10:00:20Z  indexer-1 (indexer) evicted from node-a, 512.0 MiB over its 8.0 GiB
     cause: indexer-1 (indexer) grew by 4.5 GiB
     replaced by indexer-2 on node-b after 40s
  2. 2027-01-08T10:09:10Z  cache-1 (cache) evicted from node-b, 1.0 GiB over its 8.0 GiB
     cause: indexer-2 (indexer) grew by 2.0 GiB, moved there by step 1
     replaced by cache-2 on node-c after 1m50s
  3. 2027-01-08T10:11:05Z  api-2 (api) evicted from node-c, 1.0 GiB over its 8.0 GiB
     cause: cache-2 (cache) arrived with 4.0 GiB, moved there by step 2
     replaced by api-3 on node-a after 25s

REPEAT OFFENDERS
  service  overloads  evictions  by arrival  by growth  machines
  indexer          2          2           0          2  node-a, node-b

TIME BELOW STRENGTH
  service  total  spells  longest  at the end
  cache    1m50s       1    1m50s  1 of 1 running
  indexer    40s       1      40s  1 of 1 running
  api        25s       1      25s  2 of 2 running
  mailer      0s       0       0s  1 of 1 running
  web         0s       0       0s  1 of 1 running

OTHER EVICTIONS
None.
