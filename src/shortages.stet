// The stretches of time that a service spends below strength.

pub data Spell { from: Moment, to: Moment }

pub fn Spell.length(self) -> Duration { @to - @from }

pub type Shortages { ended: List<Spell> = [], short_since: Moment? = none }

pub fn Shortages.new() -> Shortages { Shortages {} }

// Notes whether the service is short from `at` onward. Calls have to come in order of time. A state
// that lasts no time at all neither makes a spell nor splits one.
pub fn Shortages.record(edit self, at: Moment, is_short: Bool) {
  if @short_since is some(from) {
    if is_short { return }
    if from < at { @ended.push(Spell { from, to: at }) }
    @short_since = none
  } else if is_short {
    @short_since = at
    if @ended.last() is some(last) and last.to == at {
      @short_since = last.from
      _ = @ended.pop()
    }
  }
}

// Returns every spell, and cuts off at `end` the one that's still going on.
pub fn Shortages.spells(self, end: Moment) -> List<Spell> {
  var closed = copy self
  closed.record(end, false)
  closed.ended
}
