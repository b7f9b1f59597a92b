// Decides what used up a machine's memory.
import ./events { ByteCount, is_opening_placement }
import ./service { ContainerId }

// An arrival that fitted can be blamed if it came no longer than this before the overload, and
// holds more than this many times the largest growth.
const max_arrival_age = 5m
const growth_multiple = 4

// An unbroken stretch of time over the limit.
pub data Overload {
  number: Int,  // Tells a machine's overloads apart, since two may begin in one instant.
  since: Moment,
  highest_limit: ByteCount,  // Counting the one from just before it began.
  arrivals_before: Int,
}

// A tenant as it was in a scene. Its growth is from the window before the overload began.
pub data Suspect {
  id: ContainerId,
  memory: ByteCount,
  growth: Int,
  placed_at: Moment,
  placed_with: ByteCount,
  arrival: Int,
}

// A machine that was over its limit, with all of its tenants. flashback.stet makes these.
pub data Scene { overload: Overload, used: ByteCount, limit: ByteCount, suspects: List<Suspect> }

pub data Culprit {
  id: ContainerId,
  // Its growth, or for an arrival, all of its memory. Either is as the scene has it, which is
  // earlier than the eviction if the overload had ended.
  bytes: Int,
  placed_with: Int,
  overload: Overload,  // The one that it's blamed for.
}

pub type Cause =
  | arrival(Culprit)
  | growth(Culprit)
  | limit_cut(from: Int)
  // Nothing was enough by itself. `is_from_start` if the overload has lasted since the log opened.
  | shared(arrived: Int, grown: Int, limit_cut_from: Int?, is_from_start: Bool)
  | unknown  // The victim was in no overload, or none that's recent enough to explain it.

pub fn Cause.culprit(self) -> Culprit? {
  match self {
    :arrival(culprit) | :growth(culprit) => culprit
    :limit_cut(_) | :shared(_, _, _, _) | :unknown => none
  }
}

// Returns the first of the four causes that's enough by itself, or else what each of them did.
// `opened_at` is the time of the log's opening placements.
pub fn diagnose(scene: Scene, opened_at: Moment?) -> Cause {
  // An arrival is blamed only if the other tenants would fit, and is never an opening placement.
  claim if result is :arrival(culprit) {
    any suspect in scene.suspects {
      suspect.id == culprit.id
        and suspect.memory == culprit.bytes
        and scene.used - suspect.memory <= scene.limit
        and suspect.placed_at != opened_at
    }
  }

  // And one is blamed whenever that's so of a later tenant that didn't fit.
  claim every suspect in scene.suspects {
    if suspect.placed_at != opened_at
        and suspect.arrival >= scene.overload.arrivals_before
        and scene.used - suspect.memory <= scene.limit {
      result is :arrival(_)
    }
  }

  claim result is not :unknown

  if decisive_arrival(scene, opened_at) is some(culprit) { return :arrival(culprit) }
  if scene.used <= scene.overload.highest_limit { return :limit_cut(scene.overload.highest_limit) }

  grower = largest_grower(scene)
  if recent_arrival(scene, opened_at, grower.growth) is some(culprit) { return :arrival(culprit) }
  if scene.is_enough(grower.growth) { return :growth(scene.blame(grower, grower.growth)) }
  shared_cause(scene, opened_at)
}

// Blames the first arrival that didn't fit, and without which the rest would.
fn decisive_arrival(scene: Scene, opened_at: Moment?) -> Culprit? {
  first = try scene.suspects
    .filter(
      suspect => did_not_fit(suspect, scene.overload, opened_at) and scene.is_enough(suspect.memory)
    )
    .min_by(suspect => suspect.arrival)
  scene.blame(first, first.memory)
}

// Blames the largest recent arrival, or the later in a tie, if it's enough by itself and dwarfs
// every tenant's growth.
fn recent_arrival(scene: Scene, opened_at: Moment?, largest_growth: Int) -> Culprit? {
  largest = try scene.suspects
    .filter(suspect => is_recent(suspect, scene.overload, opened_at))
    .max_by(suspect => (suspect.memory, suspect.arrival))
  dwarfs_growth = largest.memory > i128(largest_growth) * growth_multiple
  if dwarfs_growth and scene.is_enough(largest.memory) {
    scene.blame(largest, largest.memory)
  } else {
    none
  }
}

// A tie goes to the later arrival.
fn largest_grower(scene: Scene) -> read Suspect {
  scene.suspects.max_by(suspect => (suspect.growth, suspect.arrival))
    else panic("a machine that's over its limit has a tenant")
}

// Adds up what arrivals and growth each did. What an arrival gained after its placement is growth.
fn shared_cause(scene: Scene, opened_at: Moment?) -> Cause {
  overload = scene.overload
  var arrived = 0, grown = 0
  for suspect in scene.suspects {
    if did_not_fit(suspect, overload, opened_at) {
      brought = min(suspect.placed_with, suspect.memory)
      arrived += brought
      grown += suspect.memory - brought
    } else {
      grown += suspect.growth
    }
  }

  cut_from = if overload.highest_limit > scene.limit { overload.highest_limit } else { none }
  is_from_start = overload.since == opened_at
  :shared(arrived, grown, cut_from, is_from_start)
}

// Whether the tenant is an arrival, and the machine has been over its limit ever since it came.
fn did_not_fit(suspect: Suspect, overload: Overload, opened_at: Moment?) -> Bool {
  not is_opening_placement(suspect.placed_at, opened_at)
    and suspect.arrival >= overload.arrivals_before
}

// Whether the tenant is an arrival that came shortly before the overload, or during it.
fn is_recent(suspect: Suspect, overload: Overload, opened_at: Moment?) -> Bool {
  not is_opening_placement(suspect.placed_at, opened_at)
    and overload.since - suspect.placed_at <= max_arrival_age
}

// Whether that much memory is enough by itself to explain why the machine was over its limit.
fn Scene.is_enough(self, bytes: Int) -> Bool { @used - bytes <= @limit }

fn Scene.blame(self, suspect: Suspect, bytes: Int) -> Culprit {
  Culprit { id: suspect.id, bytes, placed_with: suspect.placed_with, overload: @overload }
}
