// Checks that the random logs reach every kind of case, so that the tests on them mean something.
import ../cascades
import ../model/losses { origins_of }
import ../report
import ./generator { random_log, random_world }

test "the random logs have every kind of cause, and cascades" {
  worlds = List.filled_by(20, seed => random_world(u64(seed)))
  causes = worlds.flat_map(world => world.evictions.map(ouster => ouster.why))
  expect causes.count(why => why is :blamed(blame) and blame.is_arrival) >= 5
  expect causes.count(why => why is :blamed(blame) and not blame.is_arrival) >= 5
  expect causes.count(why => why is :limit(_)) >= 5
  expect causes.count(why => why is :shared(_, _, _, _)) >= 5
  expect causes.count(why => why is :shared(_, _, _, true)) >= 5
  expect causes.count(why => why is :unknown) >= 5

  groups = worlds.flat_map(world => cascades.group_evictions(world.log.replay()))
  expect groups.count(group => group.is_cascade()) >= 20
}

test "the random logs have arrivals that are blamed though they fitted" {
  worlds = List.filled_by(200, seed => random_world(u64(seed)))
  blames = worlds.flat_map(world => world.evictions.filter_map(ouster => ouster.blame()))
  expect blames.count(blame => blame.is_arrival and blame.pod.born < blame.overload) >= 20
}

test "the random logs have evictions after overloads that were ended in every way" {
  endings = List.filled_by(60, seed => random_world(u64(seed))).flat_map(world => {
    world.evictions
      .filter(ouster => ouster.minutes_since_over is not none)
      .map(ouster => world.log.events[ouster.judged + 1].action)
  })

  expect endings.count(action => action is :limit(_, _)) >= 5
  expect endings.count(action => action is :sample(_, _)) >= 5
  expect endings.count(action => action is :kill(_, :evicted)) >= 5
  expect endings.count(action => action is :kill(_, :crash)) >= 5
}

test "the random logs have early replacements and covers" {
  reports = List.filled_by(60, seed => report.overview(random_log(u64(seed)).replay())).join("")
  kinds = ["placed 20s earlier", "placed 1m0s earlier", "covered by"]
  expect kinds.all(kind => reports.count(kind) >= 5)
}

test "the random logs have names that change the joins, and logs with no names" {
  drawn = List.filled_by(40, seed => random_log(u64(seed)))
  expect drawn.count(log => log.replayed_joins() != log.without_names().replayed_joins()) >= 10
  expect drawn.count(log => log == log.without_names()) >= 10
}

test "the random logs have every kind of origin" {
  found = List.filled_by(60, seed => origins_of(random_world(u64(seed)))).flat_map(list => list)
  kinds = ["upgrades", "crashes", "early", "scaling", "growth", "lowered", "crowding", "unknown"]
  expect kinds.all(kind => found.count(((origin, _)) => origin.starts_with(kind)) >= 5)
}
