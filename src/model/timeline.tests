// The logs that the model reads. They have their own types, so that it needs none of the program's.
// Services and machines are numbers here, and are written as s0 and m0.
import ../cluster { Cluster }
import ../logs

pub const services = 3
pub const machines = 3
pub const minutes = 40  // The minute of a log's last event.

pub table Fate | past_tense: Str {
  evicted      | "evicted"
  upgrade      | "upgraded"
  scale_down   | "scaled down"
  crash        | "crashed"
}

pub data Placement { name: Text, service: Int, machine: Int, memory: Int, replaces: Text? = none }

pub type Action =
  | limit(machine: Int, memory: Int)
  | scale(service: Int, replicas: Int)
  | place(Placement)
  | sample(name: Text, memory: Int)
  | kill(name: Text, fate: Fate)

pub data Event { minute: Int, action: Action }

pub data Timeline {
  minute_length: Duration,  // How long one of the model's minutes lasts in the log.
  window: Int,              // --window, in the model's minutes.
  events: List<Event> = [],
  writes_null: Bool = false,  // Whether a placement that names nobody has `replaces` anyway.
}

pub fn Event.placement(self) -> Placement? {
  if @action is :place(placement) { placement } else { none }
}

pub fn placement_of(events: [Event], name: Str) -> Placement? {
  for event in events {
    if event.action is :place(placement) and placement.name == name { return placement }
  }

  none
}

// Returns how the container died, or none if these events don't kill it.
pub fn fate_of(events: [Event], name: Str) -> Fate? {
  for event in events {
    if event.action is :kill(victim, fate) and victim == name { return fate }
  }

  none
}

// Writes the log in the short form of logs.tests.
pub fn Timeline.script(self) -> Text {
  @events.map(event => "{@minute_length * event.minute} {@words(event.action)}").join("\n")
}

fn Timeline.words(self, action: Action) -> Text {
  match action {
    :limit(machine, memory) => "limit m{machine} {memory}"
    :scale(service, replicas) => "scale s{service} {replicas}"
    :place(pod) => {
      start = "place s{pod.service}/{pod.name} m{pod.machine} {pod.memory}"
      if pod.replaces is none and not @writes_null { return start }
      "{start} replaces {pod.replaces else "null"}"
    }
    :sample(name, memory) => "sample {name} {memory}"
    :kill(name, fate) => "kill {name} {fate.name}"
  }
}

// Returns what the real program makes of the log. Only tests call this, and never the model.
pub fn Timeline.replay(self) -> Cluster { logs.replay(@script(), @minute_length * @window) }

// Returns the predecessor that the real program gives each container, service by service.
pub fn Timeline.replayed_joins(self) -> List<List<Size?>> {
  @replay().services.map(service => service.containers.map(container => container.predecessor))
}

pub fn Timeline.without_names(self) -> Timeline {
  var plain = copy self
  for edit event in plain.events {
    if edit event.action is :place(placement) { placement.replaces = none }
  }

  plain
}
