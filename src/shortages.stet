// The stretches of time that a service spends below strength.

// An unbroken time below strength.
pub data Spell { from: Moment, to: Moment }

pub fn Spell.length(self) -> Duration { @to - @from }

// A part of a spell in which the service's oldest open vacancy stays the same. `vacancy` is the
// position of the container that left it, or none if no vacancy is open.
pub data Stretch { from: Moment, to: Moment, vacancy: Size? }

pub type Shortages {
  ended: List<Stretch> = [],
  short_since: Moment? = none,  // The start of the stretch that's still going on.
  pub readonly vacancy: Size? = none,
}
  claim every stretch in @ended { stretch.from < stretch.to }

pub spec fn Shortages.is_short(self) -> Bool { @short_since is not none }

// Whether a stretch that's still going on had begun by `at`.
pub spec fn Shortages.began_by(self, at: Moment) -> Bool { (@short_since else at) <= at }

// The microseconds spent below strength, if nothing changes before `end`.
pub spec fn Shortages.micros_until(self, end: Moment) -> Int {
  micros_in_stretches(@ended) + end.micros() - (@short_since else end).micros()
}

pub spec fn micros_in(spells: [Spell]) -> Int {
  spells.sum(spell => spell.to.micros() - spell.from.micros())
}

pub spec fn micros_in_stretches(stretches: [Stretch]) -> Int {
  stretches.sum(stretch => stretch.to.micros() - stretch.from.micros())
}

// Whether the two agree about the time that was spent below strength up to `at`.
pub spec fn Shortages.continues(self, before: Shortages, at: Moment) -> Bool {
  if before.began_by(at) {
    @began_by(at) and @micros_until(at) == before.micros_until(at)
  } else {
    true
  }
}

pub fn Shortages.new() -> Shortages { Shortages {} }

// Notes whether the service is short from `at` onward, and its oldest open vacancy. Calls have to
// come in order of time. A state that lasts no time at all makes no stretch.
pub fn Shortages.record(edit self, at: Moment, is_short: Bool, vacancy: Size?) {
  claim @is_short() == is_short and @vacancy == vacancy and @continues(old self, at)

  if @short_since is some(from) {
    if is_short and vacancy == @vacancy { return }
    if from < at { @ended.push(Stretch { from, to: at, vacancy: @vacancy }) }
  }

  @short_since = if is_short { at } else { none }
  @vacancy = vacancy
}

// Returns every stretch, and cuts off at `end` the one that's still going on.
pub fn Shortages.stretches(self, end: Moment) -> List<Stretch> {
  claim every stretch in result { stretch.from < stretch.to }
  claim if @began_by(end) { micros_in_stretches(result) == @micros_until(end) }

  var closed = copy self
  closed.record(end, false, none)
  closed.ended
}

// Joins the stretches that touch, so a recovery that lasts no time doesn't split a spell.
pub fn Shortages.spells(self, end: Moment) -> List<Spell> {
  claim every spell in result { spell.from < spell.to }
  claim if @began_by(end) { micros_in(result) == @micros_until(end) }

  var spells = List<Spell>()
  stretches = @stretches(end)
  for at, stretch in stretches {
    invariant micros_in(spells) == micros_in_stretches(stretches[..at])

    if edit spells.last() is some(last) and last.to == stretch.from {
      last.to = stretch.to
    } else {
      spells.push(Spell { from: stretch.from, to: stretch.to })
    }
  }

  spells
}
