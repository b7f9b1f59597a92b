// The log's format: JSON Lines, with one event on each line.
import json { Json }
import settings

// Names are printed in reports, so they can't hold anything that a terminal would act on.
pub type Name = Text where is_name(it), "must be a name, with no control characters"

fn is_name(text: Str) -> Bool {
  not text.is_blank() and not text.chars.any(char => char.is_unsafe_to_print())
}

pub type ByteCount = Int where it >= 0
pub type Replicas = Int where it >= 0

// An amount of memory, written as a number of bytes or as text such as "512Mi".
pub data Memory { bytes: ByteCount }

pub Memory is Shown {
  fn text(self) -> Text { "{@bytes}" }
}

pub Memory is FromText {
  is_number = true
  misfit = `must be a number of bytes, or a size such as "512Mi"`

  fn read(text: Str) -> Memory? {
    Memory { bytes: try settings.SizeBase.decimal.parse_size(text) }
  }
}

pub table Reason | past_tense: Str {
  evicted        | "evicted"
  upgrade        | "upgraded"
  scale_down     | "scaled down"
  crash          | "crashed"
}

pub data Limit { at: Moment, machine: Name, memory: Memory }
pub data Scale { at: Moment, service: Name, replicas: Replicas }

pub data Place {
  at: Moment,
  container: Name,
  service: Name,
  machine: Name,
  memory: Memory,
  replaces: Box<Name>? = none,  // Boxed, since every event takes as much memory as the largest.
}

pub data Sample { at: Moment, container: Name, memory: Memory }
pub data Kill { at: Moment, container: Name, reason: Reason }

pub type Event = limit(Limit) | scale(Scale) | place(Place) | sample(Sample) | kill(Kill)

pub Event is Json { tag = :member("event") }

pub fn Event.at(self) -> Moment {
  match self {
    :limit(limit) => limit.at
    :scale(scale) => scale.at
    :place(place) => place.at
    :sample(sample) => sample.at
    :kill(kill) => kill.at
  }
}

// Where an event was read. `file` is a position in the list of inputs, and lines count from 1.
pub data Source { file: Int, line: Int }
pub data Entry { event: Event, source: Source }
pub data BadLine { source: Source, problem: Text }

// Returns none for a blank line.
pub fn parse_line(line: [u8], source: Source) -> Entry? {
  if line.trim().is_empty() { return none }
  event = json.decode<Event>(line) catch e { fail BadLine { source, problem: "{e}" } }
  Entry { event, source }
}

pub spec fn is_in_order(entries: [Entry]) -> Bool {
  every i in 1..entries.size { entries[i - 1].event.at() <= entries[i].event.at() }
}

// Sorts by time. Within an instant, limits and scaling decisions come first, since the other events
// depend on them, and the rest stay in the order that they were read.
pub fn sort_by_time(edit entries: List<Entry>) {
  claim is_permutation(entries, old entries) and is_in_order(entries)

  entries.sort_by_int(entry => {
    is_setting = entry.event is :limit(_) | :scale(_)
    entry.event.at().micros() * 2 + if is_setting { 0 } else { 1 }
  })
}
