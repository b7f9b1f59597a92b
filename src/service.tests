fn minute(count: Int) -> Moment { Moment.epoch() + 1m * count }

// Returns a service at full strength, whose containers were placed at minute 0.
fn service_of(replicas: Replicas) -> Service {
  var service = Service("api")
  service.scale(replicas, minute(0))
  for _ in 0..replicas { service.place_at(0) }
  service
}

fn Service.place_at(edit self, at: Int, named: Size? = none) {
  _ = @place("api", "m", minute(at), named)
}

fn Service.kill_at(edit self, at: Int, index: Size, reason: Reason) {
  @kill(index, Death { at: minute(at), reason }, opened_at: minute(0))
}

// Returns each (predecessor, successor).
fn Service.joins(self) -> List<(Int, Int)> {
  var joins = List<(Int, Int)>()
  for index, container in @containers {
    if container.predecessor is some(predecessor) { joins.push((predecessor, index)) }
  }

  joins
}

test "replacements fill vacancies in the order that they opened" {
  var service = service_of(3)
  service.kill_at(1, 2, each(Reason.evicted, Reason.crash, Reason.upgrade))
  service.kill_at(2, 0, :evicted)
  for at in 3..6 { service.place_at(at) }
  expect service.joins() == [(2, 3), (0, 4)]
}

test "a container that was scaled down isn't replaced, even if the decision was never logged" {
  var service = service_of(2)
  service.kill_at(1, 0, :scale_down)
  service.place_at(2)
  expect service.joins().is_empty()
}

test "scaling down cancels the newest vacancies, so a later scale-up replaces nobody" {
  var service = service_of(3)
  service.kill_at(1, 0, :evicted)
  service.kill_at(2, 1, :evicted)
  service.scale(2, minute(2))
  service.scale(3, minute(2))
  for at in 3..5 { service.place_at(at) }
  expect service.joins() == [(0, 3)]
}

test "an eviction that leaves the service at strength opens no vacancy" {
  var service = service_of(2)
  service.scale(1, minute(1))
  service.kill_at(1, 0, :evicted)
  service.scale(2, minute(2))
  service.place_at(2)
  expect service.joins().is_empty()
}

test "an upgrade may start each new copy before it stops the old one" {
  var service = service_of(2)
  service.place_at(1)
  service.kill_at(2, 0, :upgrade)
  service.place_at(3)
  service.kill_at(4, 1, :upgrade)
  expect service.joins() == [(0, 2), (1, 3)]
}

test "a spare on the victim's machine replaces it only if it was placed in the same instant" {
  var service = service_of(1)
  service.place_at(1)
  at = each(1, 2)
  service.kill_at(at, 0, :evicted)
  expect service.joins().has((0, 1)) == (at == 1)
}

test "a spare on another machine may start up to 60 seconds before an eviction, but not a crash" {
  (reason, head_start, is_joined) = each(
    (Reason.evicted, 1us, true),
    (Reason.evicted, 60s, true),
    (Reason.evicted, 60s + 1us, false),
    (Reason.crash, 1us, false),
    (Reason.scale_down, 1us, false),
  )
  var service = service_of(1)
  _ = service.place("api", "n", minute(5) - head_start)
  service.kill_at(5, 0, reason)
  expect service.joins().has((0, 1)) == is_joined
}

test "an opening placement replaces an evicted container only in that very instant" {
  var service = service_of(1)
  _ = service.place("api", "n", minute(0))
  at = each(0, 1)
  service.kill_at(at, 0, :evicted)
  expect service.joins().has((0, 1)) == (at == 0)
}

test "only the oldest spare takes an evicted container's place, though a newer one is timely" {
  var service = service_of(1)
  for at in [1, 5] { _ = service.place("api", "n", minute(at)) }
  service.kill_at(6, 0, :evicted)
  expect service.joins().is_empty() and service.containers[0].cover == 1
}

test "a spare that dies, or that a scale-up makes regular, replaces nobody" {
  var service = service_of(1)
  service.place_at(1)
  if each(true, false) { service.kill_at(2, 1, :upgrade) } else { service.scale(2, minute(2)) }
  service.kill_at(3, 0, :upgrade)
  service.place_at(4)
  expect service.joins() == [(0, 2)]
}

test "a placement fills the vacancy that it names, and the older ones stay open" {
  var service = service_of(3)
  service.kill_at(1, 0, :evicted)
  service.kill_at(2, 1, each(Reason.evicted, Reason.crash, Reason.upgrade))
  service.kill_at(3, 2, :evicted)
  service.place_at(4, named: 1)
  for at in 5..8 { service.place_at(at) }
  expect service.joins() == [(1, 3), (0, 4), (2, 5)]
}

test "naming a container with no vacancy cancels the newest, but only if there are too many" {
  var service = service_of(3)
  service.kill_at(1, 0, :evicted)
  service.scale(2, minute(2))
  service.kill_at(3, 1, :evicted)
  service.kill_at(4, 2, :evicted)
  has_room = each(true, false)
  if has_room { service.scale(3, minute(5)) }
  service.place_at(5, named: 0)
  service.scale(3, minute(6))
  for at in 6..8 { service.place_at(at) }
  expect service.joins() == if has_room { [(0, 3), (1, 4), (2, 5)] } else { [(0, 3), (1, 4)] }
}

test "naming a container that's scaled down or already named changes nothing" {
  var service = service_of(4)
  service.kill_at(1, 1, :scale_down)
  service.kill_at(2, 2, :evicted)
  service.place_at(3, named: 2)
  service.kill_at(4, 3, :crash)
  service.place_at(5, named: each(1, 2))
  expect service.joins() == [(2, 4), (3, 5)]
}

test "a running container that's named is replaced when it dies, unless it's scaled down" {
  var service = service_of(2)
  service.place_at(1, named: 1)
  service.kill_at(2, 0, :upgrade)
  expect service.joins().is_empty() and service.containers[0].cover == 2

  reason = each(Reason.all)
  service.kill_at(9, 1, reason)
  expect service.joins() == if reason is :scale_down { [] } else { [(1, 2)] }
}

test "a copy that fills a named container's vacancy replaces nobody" {
  var service = service_of(3)
  service.kill_at(1, 0, :crash)
  service.place_at(2, named: 1)
  service.kill_at(3, 1, :evicted)
  service.kill_at(4, 2, :evicted)
  for at in 5..7 { service.place_at(at) }
  expect service.joins() == [(1, 3), (2, 5)]
}

test "a name takes a container from the early replacement that was guessed for it" {
  var service = service_of(1)
  _ = service.place("api", "n", minute(1))
  service.kill_at(2, 0, each(Reason.evicted, Reason.upgrade))
  service.place_at(3, named: 0)
  expect service.joins() == [(0, 2)]
}

test "a spare that named its predecessor only covers for the next to die" {
  var service = service_of(1)
  service.place_at(1)
  service.kill_at(2, 0, :crash)
  _ = service.place("api", "n", minute(3), named: 0)
  service.kill_at(3, 1, each(Reason.evicted, Reason.crash, Reason.upgrade))
  expect service.joins() == [(0, 2)] and service.containers[1].cover == 2

  // So that one can be named in its turn.
  service.place_at(4, named: 1)
  expect service.joins() == [(0, 2), (1, 3)]
}
