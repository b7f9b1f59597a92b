// Charges each eviction, and each moment below strength, to one origin, and adds up what each cost.
import ./cluster { Cluster, Eviction }
import ./origins { Origin }
import ./service { ContainerId }
import ./shortages

pub data Cost {
  evictions: Int = 0,
  knock_ons: Int = 0,
  // Time below strength. Several services' can add up to more than a Duration holds.
  micros: i128 = 0,
}

fn Cost.add(edit self, other: Cost) {
  @evictions += other.evictions
  @knock_ons += other.knock_ons
  @micros += other.micros
}

// One eviction or one stretch below strength. `service` is the position of the one that it hit.
data Charge { origin: Origin, service: Size, at: Moment, cost: Cost }

// All that's charged to one origin.
pub data Account {
  origin: Origin,
  first: Moment,
  cost: Cost = Cost {},
  micros_by_service: Map<Size, Int> = Map(),
}

// Returns the names of the services that it hit, starting with the one that lost the most time.
pub fn Account.services_hit(self, cluster: Cluster) -> List<Text> {
  hits = @micros_by_service.map((service, micros) => (-micros, copy cluster.services[service].name))
  hits.sorted().map(((_, name)) => name)
}

// Returns the account of each origin that's charged anything, worst first. If `only` is a
// service's position, it counts just what hit that service.
pub fn rank_origins(cluster: Cluster, only: Size?) -> List<Account> {
  // No eviction, and no time below strength, is left out or charged twice.
  claim result.sum(account => account.cost.evictions) == evictions_of(cluster.evictions, only)
  claim if have_begun(cluster) {
    result.sum(account => account.cost.micros) == micros_of(cluster, cluster.services.size, only)
  }

  var accounts = add_up(charges_for(cluster, only))
  accounts.sort_by(
    account => (-account.cost.evictions, -account.cost.micros, account.origin.wording())
  )
  accounts
}

pub fn total(accounts: [Account]) -> Cost {
  claim result.evictions == accounts.sum(account => account.cost.evictions)
  claim result.knock_ons == accounts.sum(account => account.cost.knock_ons)
  claim result.micros == accounts.sum(account => account.cost.micros)

  var sum = Cost {}
  for account in accounts { sum.add(account.cost) }
  sum
}

fn charges_for(cluster: Cluster, only: Size?) -> List<Charge> {
  claim evictions_in(result) == evictions_of(cluster.evictions, only)
  claim if have_begun(cluster) {
    micros_in(result) == micros_of(cluster, cluster.services.size, only)
  }

  var charges = List<Charge>(), origin_by_victim = Map<ContainerId, Origin>()
  for index, traced in origins.trace_evictions(cluster) {
    invariant evictions_in(charges) == evictions_of(cluster.evictions[..index], only)
    invariant micros_in(charges) == 0

    eviction = cluster.evictions[index]
    service = eviction.victim.service
    if only is not none and only != service { continue }
    cost = Cost { evictions: 1, knock_ons: if traced.is_knock_on { 1 } else { 0 } }
    charges.push(Charge { origin: traced.origin, service, at: eviction.at, cost })
    origin_by_victim[eviction.victim] = traced.origin
  }

  for index, service in cluster.services {
    invariant evictions_in(charges) == evictions_of(cluster.evictions, only)
    invariant if have_begun(cluster) { micros_in(charges) == micros_of(cluster, index, only) }

    if only is not none and only != index { continue }
    stretches = service.shortages.stretches(cluster.end)
    spec before = micros_in(charges)
    for at, stretch in stretches {
      invariant evictions_in(charges) == evictions_of(cluster.evictions, only)
      invariant micros_in(charges) == before + shortages.micros_in_stretches(stretches[..at])

      origin = origins.shortage_origin(cluster, index, stretch.vacancy, origin_by_victim)
      cost = Cost { micros: (stretch.to - stretch.from).micros() }
      charges.push(Charge { origin, service: index, at: stretch.from, cost })
    }
  }

  charges
}

fn add_up(charges: [Charge]) -> List<Account> {
  claim result.sum(account => account.cost.evictions) == evictions_in(charges)
  claim result.sum(account => account.cost.micros) == micros_in(charges)

  var accounts = Map<Origin, Account>()
  for at, charge in charges {
    invariant accounts.values().sum(account => account.cost.evictions)
      == evictions_in(charges[..at])
    invariant accounts.values().sum(account => account.cost.micros) == micros_in(charges[..at])

    edit account = accounts.get_or_insert_by(charge.origin, () => {
      Account { origin: charge.origin, first: charge.at }
    })

    account.first = min(account.first, charge.at)
    account.cost.add(charge.cost)
    account.micros_by_service.get_or_insert(charge.service, 0) += Int(charge.cost.micros)
  }

  accounts.values()
}

// The rest of this file defines the terms that the claims use.

spec fn evictions_in(charges: [Charge]) -> Int { charges.sum(charge => charge.cost.evictions) }

spec fn micros_in(charges: [Charge]) -> Int { charges.sum(charge => Int(charge.cost.micros)) }

spec fn evictions_of(evictions: [Eviction], only: Size?) -> Int {
  evictions.count(eviction => only is none or only == eviction.victim.service)
}

// The time below strength of the first `count` services, or of `only` one of them.
spec fn micros_of(cluster: Cluster, count: Int, only: Size?) -> Int {
  if count <= 0 or count > cluster.services.size { return 0 }
  last = count - 1
  own = cluster.services[last].shortages.micros_until(cluster.end)
  micros_of(cluster, last, only) + if only is none or only == last { own } else { 0 }
}

// Whether no shortage begins after the log's end, as `cluster.replay` claims.
spec fn have_begun(cluster: Cluster) -> Bool {
  every service in cluster.services { service.shortages.began_by(cluster.end) }
}
