// The stretches of time that a service spends below strength.

pub data Spell { from: Moment, to: Moment }

pub fn Spell.length(self) -> Duration { @to - @from }

pub type Shortages { ended: List<Spell> = [], short_since: Moment? = none }
  claim every spell in @ended { spell.from < spell.to }

pub spec fn Shortages.is_short(self) -> Bool { @short_since is not none }

// Whether a spell that's still going on had begun by `at`.
pub spec fn Shortages.began_by(self, at: Moment) -> Bool { (@short_since else at) <= at }

// The microseconds spent below strength, if nothing changes before `end`.
pub spec fn Shortages.micros_until(self, end: Moment) -> Int {
  micros_in(@ended) + end.micros() - (@short_since else end).micros()
}

pub spec fn micros_in(spells: [Spell]) -> Int {
  spells.sum(spell => spell.to.micros() - spell.from.micros())
}

// Whether the two agree about the time that was spent below strength up to `at`.
pub spec fn Shortages.continues(self, before: Shortages, at: Moment) -> Bool {
  if before.began_by(at) {
    @began_by(at) and @micros_until(at) == before.micros_until(at)
  } else {
    true
  }
}

pub fn Shortages.new() -> Shortages { Shortages {} }

// Notes whether the service is short from `at` onward. Calls have to come in order of time. A state
// that lasts no time at all neither makes a spell nor splits one.
pub fn Shortages.record(edit self, at: Moment, is_short: Bool) {
  claim @is_short() == is_short and @continues(old self, at)

  if @short_since is some(from) {
    if is_short { return }
    if from < at { @ended.push(Spell { from, to: at }) }
    @short_since = none
  } else if is_short {
    @short_since = at
    if @ended.last() is some(last) and last.to == at {
      @short_since = last.from
      _ = @ended.pop()
    }
  }
}

// Returns every spell, and cuts off at `end` the one that's still going on.
pub fn Shortages.spells(self, end: Moment) -> List<Spell> {
  claim every spell in result { spell.from < spell.to }
  claim if @began_by(end) { micros_in(result) == @micros_until(end) }

  var closed = copy self
  closed.record(end, false)
  closed.ended
}
