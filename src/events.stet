// The log's format: JSON Lines, with one event on each line.
import json { Json }
import settings
import time

// Names are printed in reports, so they can't hold anything that a terminal would act on.
pub type Name = Text where is_name(it), "must be a name, with no control characters"

fn is_name(text: Str) -> Bool {
  not text.is_blank() and not text.chars.any(char => char.is_unsafe_to_print())
}

pub type ByteCount = Int where it >= 0
pub type Replicas = Int where it >= 0

// An amount of memory, written as a number of bytes or as text such as "512Mi".
pub data Memory { bytes: ByteCount }

pub Memory is Shown {
  fn text(self) -> Text { "{@bytes}" }
}

pub Memory is FromText {
  is_number = true
  misfit = `must be a number of bytes, or a size such as "512Mi"`

  fn read(text: Str) -> Memory? {
    Memory { bytes: try settings.SizeBase.decimal.parse_size(text) }
  }
}

pub table Reason | past_tense: Str {
  evicted        | "evicted"
  upgrade        | "upgraded"
  scale_down     | "scaled down"
  crash          | "crashed"
}

pub data Limit { at: Moment, machine: Name, memory: Memory }
pub data Scale { at: Moment, service: Name, replicas: Replicas }

pub data Place {
  at: Moment,
  container: Name,
  service: Name,
  machine: Name,
  memory: Memory,
  replaces: Box<Name>? = none,  // Boxed, since every event takes as much memory as the largest.
}

pub data Sample { at: Moment, container: Name, memory: Memory }
pub data Kill { at: Moment, container: Name, reason: Reason }

pub type Event = limit(Limit) | scale(Scale) | place(Place) | sample(Sample) | kill(Kill)

pub Event is Json { tag = :member("event") }

pub fn Event.at(self) -> Moment {
  match self {
    :limit(limit) => limit.at
    :scale(scale) => scale.at
    :place(place) => place.at
    :sample(sample) => sample.at
    :kill(kill) => kill.at
  }
}

fn Event.set_at(edit self, at: Moment) {
  match edit self {
    :limit(limit) => limit.at = at
    :scale(scale) => scale.at = at
    :place(place) => place.at = at
    :sample(sample) => sample.at = at
    :kill(kill) => kill.at = at
  }
}

// The library parses a leap second as the second after it, which would reorder events. This makes
// all of it the last microsecond of the second before.
fn mend_leap_second(parsed: Moment, written: Str) -> Moment {
  is_leap_second = written.split(':').get(2) is some(seconds) and seconds.starts_with("60")
  if is_leap_second { parsed.round_down(1s) - 1us } else { parsed }
}

// A time on the command line, whose leap second is read as a log's is.
pub data Instant { moment: Moment }

pub Instant is Shown {
  fn text(self) -> Text { "{@moment}" }
}

pub Instant is FromText {
  misfit = "must be a date and time, such as 2026-01-02T03:04:05Z"

  fn read(text: Str) -> Instant? {
    Instant { moment: mend_leap_second(try time.parse(text), text) }
  }
}

// Where an event was read. `file` is a position in the list of inputs, and lines count from 1.
pub data Source { file: Int, line: Int }
pub data Entry { event: Event, source: Source }
pub data BadLine { source: Source, problem: Text }

// Returns none for a blank line.
pub fn parse_line(line: [u8], source: Source) -> Entry? {
  if line.trim().is_empty() { return none }
  event = decode_event(line) catch e { fail BadLine { source, problem: "{e}" } }
  Entry { event, source }
}

data WrittenTime is Json { at: Text }

fn decode_event(line: [u8]) -> Event {
  var event = json.decode<Event>(line)

  // A leap second comes out as a day's first second, so only those lines are read twice.
  if event.at() - event.at().round_down(24h) < 1s {
    event.set_at(mend_leap_second(event.at(), json.decode<WrittenTime>(line).at))
  }

  event
}

// Whether a placement stands for a container that was already running when the log began.
// `opened_at` is the time of the log's earliest placement.
pub fn is_opening_placement(placed_at: Moment, opened_at: Moment?) -> Bool {
  placed_at == opened_at
}

pub spec fn is_in_order(entries: [Entry]) -> Bool {
  every i in 1..entries.size { entries[i - 1].event.at() <= entries[i].event.at() }
}

// Sorts by time. Within an instant, limits and scaling decisions come first, since the other events
// depend on them, and the rest stay in the order that they were read.
pub fn sort_by_time(edit entries: List<Entry>) {
  claim is_permutation(entries, old entries) and is_in_order(entries)

  entries.sort_by_int(entry => {
    is_setting = entry.event is :limit(_) | :scale(_)
    entry.event.at().micros() * 2 + if is_setting { 0 } else { 1 }
  })
}
