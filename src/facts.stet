// What a log says, worked out in the plainest way. The claims in cluster.stet compare a replay with
// this, so it mustn't call any of the replay's code. None of it is built.
import ./events { Entry, Event, Kill }

// A container that has been placed, and not yet killed.
pub data Live { service: Text, machine: Text }

// A kill whose reason is `evicted`, and how things stood just before it.
pub spec data Evicted { kill: Kill, running: SpecMap<Text, Live> }

pub spec data Facts { running: SpecMap<Text, Live>, evicted: List<Evicted> }

pub spec fn no_facts() -> Facts { Facts { running: SpecMap<Text, Live>(), evicted: [] } }

pub spec fn facts_of(log: [Entry]) -> Facts {
  last = log.last() else return no_facts()
  facts_of(log[..log.size - 1]).after(last.event)
}

pub spec fn Facts.after(self, event: Event) -> Facts {
  match event {
    :limit(_) | :scale(_) | :sample(_) => self
    :place(place) => {
      live = Live { service: place.service, machine: place.machine }
      Facts { ..self, running: @running.with_entry(place.container, live) }
    }
    :kill(kill) => {
      evicted = if kill.reason is :evicted {
        @evicted + [Evicted { kill, running: @running }]
      } else {
        @evicted
      }

      Facts { ..self, running: @running.without(kill.container), evicted }
    }
  }
}
