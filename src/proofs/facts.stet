// Lemmas on how one event changes the totals in facts.stet.
part of facts

// An event changes a machine's use only by the share of the container that it's about.
pub proof fn memory_after(facts: Facts, event: Event) {
  spec before = facts.running
  spec after = facts.after(event).running
  claim if container_of(event) is some(name) {
    every machine: Text {
      memory_on(after, machine) - memory_on(before, machine)
        == share(after.get(name), machine) - share(before.get(name), machine)
    }
  }

  name = container_of(event) else return
  if after.get(name) is some(live) {
    memory_with(before, name, live)
  } else {
    memory_without(before, name)
  }
}

proof fn memory_with(running: SpecMap<Text, Live>, name: Text, live: Live) {
  claim every machine: Text {
    memory_on(running.with_entry(name, live), machine)
      == memory_on(running, machine) - share(running.get(name), machine) + share(live, machine)
  }
}

proof fn memory_without(running: SpecMap<Text, Live>, name: Text) {
  claim every machine: Text {
    memory_on(running.without(name), machine)
      == memory_on(running, machine) - share(running.get(name), machine)
  }
}

spec fn container_of(event: Event) -> Text? {
  match event {
    :place(place) => place.container
    :sample(sample) => sample.container
    :kill(kill) => kill.container
    :limit(_) | :scale(_) => none
  }
}

spec fn copy_count(live: Live?, service: Str) -> Int {
  if live is some(copy_of) and copy_of.service == service { 1 } else { 0 }
}

// Likewise for a service's count of running containers.
pub proof fn copies_after(facts: Facts, event: Event) {
  spec before = facts.running
  spec after = facts.after(event).running
  claim if container_of(event) is some(name) {
    every service: Text {
      copies_of(after, service) - copies_of(before, service)
        == copy_count(after.get(name), service) - copy_count(before.get(name), service)
    }
  }

  name = container_of(event) else return
  if after.get(name) is some(live) {
    copies_with(before, name, live)
  } else {
    copies_without(before, name)
  }
}

proof fn copies_with(running: SpecMap<Text, Live>, name: Text, live: Live) {
  claim every service: Text {
    copies_of(running.with_entry(name, live), service)
      == copies_of(running, service)
        - copy_count(running.get(name), service)
        + copy_count(live, service)
  }
}

proof fn copies_without(running: SpecMap<Text, Live>, name: Text) {
  claim every service: Text {
    copies_of(running.without(name), service)
      == copies_of(running, service) - copy_count(running.get(name), service)
  }
}
