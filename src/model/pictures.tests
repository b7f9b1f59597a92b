// The whole cluster, as it stands after one event. The model keeps a picture for every event.
import ./timeline { Event, Timeline, machines, services }

// A running container. `born` is the position of its placement, and so of its first picture.
pub data Pod { name: Text, service: Int, machine: Int, placed_with: Int, memory: Int, born: Int }

pub data Picture {
  minute: Int = 0,
  limits: [Int; machines] = [0; machines],
  wanted: [Int; services] = [0; services],
  pods: List<Pod> = [],
  changed_machine: Int? = none,  // The one that the latest event was on.
  is_after_sample: Bool = false,
}

// `position` is the event's, in the log.
pub fn Picture.apply(edit self, event: Event, position: Int) {
  @minute = event.minute
  @is_after_sample = event.action is :sample(_, _)
  match event.action {
    :limit(machine, memory) => {
      @limits[machine] = memory
      @changed_machine = machine
    }
    :scale(service, replicas) => {
      @wanted[service] = replicas
      @changed_machine = none
    }
    :place(placed) => {
      @pods.push(Pod {
        name: placed.name,
        service: placed.service,
        machine: placed.machine,
        placed_with: placed.memory,
        memory: placed.memory,
        born: position,
      })

      @changed_machine = placed.machine
    }
    :sample(name, memory) => {
      index = @find(name)
      @pods[index].memory = memory
      @changed_machine = @pods[index].machine
    }
    :kill(name, _) => @changed_machine = @pods.remove(@find(name)).machine
  }
}

pub fn pictures_of(log: Timeline) -> List<Picture> {
  var now = Picture {}, pictures = List<Picture>()
  for position, event in log.events {
    now.apply(event, position)
    pictures.push(now)
  }

  pictures
}

// Returns the position of a running container.
pub fn Picture.find(self, name: Str) -> Int {
  @pods.find_where(pod => pod.name == name) else panic("{name} is running")
}

pub fn Picture.used(self, machine: Int) -> Int {
  @pods.filter(pod => pod.machine == machine).sum(pod => pod.memory)
}

pub fn Picture.excess(self, machine: Int) -> Int { @used(machine) - @limits[machine] }

pub fn Picture.is_short(self, service: Int) -> Bool {
  @pods.count(pod => pod.service == service) < @wanted[service]
}

// Whether the picture is from the minute of the log's earliest placement.
pub fn is_opening(pictures: [Picture], index: Int) -> Bool {
  pictures.first_where(picture => not picture.pods.is_empty())?.minute == pictures[index].minute
}
