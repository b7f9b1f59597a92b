// Decides what used up a machine's memory.
import ./events { ByteCount }
import ./service { ContainerId }

// An arrival that fitted can be blamed if it came no longer than this before the overload, and
// holds more than this many times the largest growth.
const max_arrival_age = 5m
const growth_multiple = 4

// An unbroken stretch of time over the limit.
pub data Overload {
  number: Int,  // Tells a machine's overloads apart, since two may begin in one instant.
  since: Moment,
  highest_limit: ByteCount,  // Counting the one from just before it began.
  arrivals_before: Int,
}

// A tenant as it was in a scene. Its growth is from the window before the overload began.
pub data Suspect {
  id: ContainerId,
  memory: ByteCount,
  growth: Int,
  placed_at: Moment,
  placed_with: ByteCount,
  arrival: Int,
}

// A machine that was over its limit, just before a change at `until`.
pub data Scene {
  overload: Overload,
  until: Moment,
  used: ByteCount,
  limit: ByteCount,
  suspects: List<Suspect>,
}

pub data Culprit {
  id: ContainerId,
  // Its growth, or for an arrival, all of its memory. Either is as the scene has it, which is
  // earlier than the eviction if the overload had ended.
  bytes: Int,
  placed_with: Int,
  overload: Overload,  // The one that it's blamed for.
}

pub type Cause =
  | arrival(Culprit)
  | growth(Culprit)
  | limit_cut(from: Int)
  // Nothing was enough by itself. `is_from_start` if the overload has lasted since the log opened.
  | shared(arrived: Int, grown: Int, limit_cut_from: Int?, is_from_start: Bool)
  | unknown  // The victim was in no overload, or none that's recent enough to explain it.

pub fn Cause.culprit(self) -> Culprit? {
  match self {
    :arrival(culprit) | :growth(culprit) => culprit
    :limit_cut(_) | :shared(_, _, _, _) | :unknown => none
  }
}

// `opened_at` is the time of the log's opening placements.
pub fn diagnose(scene: Scene, opened_at: Moment?) -> Cause {
  // An arrival is blamed only if the other tenants would fit, and is never an opening placement.
  claim if result is :arrival(culprit) {
    any suspect in scene.suspects {
      suspect.id == culprit.id
        and suspect.memory == culprit.bytes
        and scene.used - suspect.memory <= scene.limit
        and suspect.placed_at != opened_at
    }
  }

  // And one is blamed whenever that's so of a later tenant that didn't fit.
  claim every suspect in scene.suspects {
    if suspect.placed_at != opened_at
        and suspect.arrival >= scene.overload.arrivals_before
        and scene.used - suspect.memory <= scene.limit {
      result is :arrival(_)
    }
  }

  claim result is not :unknown

  overload = scene.overload
  if decisive_arrival(scene, opened_at) is some(first) {
    return :arrival(blame(first, first.memory, overload))
  }

  if scene.used <= overload.highest_limit { return :limit_cut(overload.highest_limit) }

  // A tie in growth goes to the later arrival.
  grower = scene.suspects.max_by(suspect => (suspect.growth, suspect.arrival))
    else panic("a machine that's over its limit has a tenant")
  if largest_recent_arrival(scene, opened_at) is some(recent)
      and scene.is_enough(recent.memory)
      and recent.memory > i128(grower.growth) * growth_multiple {
    return :arrival(blame(recent, recent.memory, overload))
  }

  if scene.is_enough(grower.growth) { return :growth(blame(grower, grower.growth, overload)) }

  var arrived = 0, grown = 0
  for suspect in scene.suspects {
    if did_not_fit(suspect, overload, opened_at) {
      brought = min(suspect.placed_with, suspect.memory)
      arrived += brought
      grown += suspect.memory - brought
    } else {
      grown += suspect.growth
    }
  }

  cut_from = if overload.highest_limit > scene.limit { overload.highest_limit } else { none }
  :shared(arrived, grown, cut_from, overload.since == opened_at)
}

fn blame(suspect: Suspect, bytes: Int, overload: Overload) -> Culprit {
  Culprit { id: suspect.id, bytes, placed_with: suspect.placed_with, overload }
}

// Whether the machine has been over its limit ever since this tenant arrived. An opening placement
// isn't an arrival, since it stands for a container that was already running.
fn did_not_fit(suspect: Suspect, overload: Overload, opened_at: Moment?) -> Bool {
  suspect.placed_at != opened_at and suspect.arrival >= overload.arrivals_before
}

// Whether that much memory is enough by itself to explain why the machine was over its limit.
fn Scene.is_enough(self, bytes: Int) -> Bool { @used - bytes <= @limit }

// Returns the first arrival that didn't fit, and without which the rest would.
fn decisive_arrival(scene: Scene, opened_at: Moment?) -> Suspect? {
  scene.suspects
    .filter(
      suspect => did_not_fit(suspect, scene.overload, opened_at) and scene.is_enough(suspect.memory)
    )
    .min_by(suspect => suspect.arrival)
}

// A tie goes to the later arrival.
fn largest_recent_arrival(scene: Scene, opened_at: Moment?) -> Suspect? {
  scene.suspects
    .filter(
      suspect => suspect.placed_at != opened_at
        and scene.overload.since - suspect.placed_at <= max_arrival_age
    )
    .max_by(suspect => (suspect.memory, suspect.arrival))
}
