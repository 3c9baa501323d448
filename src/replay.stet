// What a trace's events mean: who runs, and which calls each one makes. Only proofs use this, so it
// shares no code with the Scheduler.
import ./activity { Activity }
import ./rows { Row, TrackId }
import ./trace { Event, Ticks }

pub spec data Processor {
  now: Int,
  since: Int,  // the start of the trace, or the end of the last gap
  task: TrackId = :unknown,
  interrupts: List<TrackId> = [],  // with the innermost last
}

pub spec fn Processor.running(self) -> TrackId { @interrupts.last() else @task }

// How many interrupts are outside this one, which is all of them if it isn't being handled.
pub spec fn Processor.level(self, id: TrackId) -> Int { @interrupts.find(id) else @interrupts.size }

pub spec fn Processor.outside(self, id: TrackId) -> [TrackId] { @interrupts[..@level(id)] }

// Says whether `inner` is the interrupt `id` or is inside it, and both are being handled.
pub spec fn Processor.is_within(self, inner: TrackId, id: TrackId) -> Bool {
  @interrupts.has(inner) and not @outside(id).has(inner)
}

pub spec fn Processor.after(self, event: Event) -> Processor {
  later = Processor { ..self, now: event.at }
  match event.action {
    :enter(_, _) | :exit(_) | :miss(_) => later
    :switch(name) => Processor { ..later, task: :task(name) }
    :irq(name) => Processor { ..later, interrupts: @outside(:interrupt(name)) + [:interrupt(name)] }
    :iret(name) => Processor { ..later, interrupts: @outside(:interrupt(name)) }
    :lost(_) => Processor { now: event.at, since: event.at }
  }
}

// What an event adds to the activity of the track `id`. `cpu` is as it was before the event.
pub spec fn step(past: Activity, id: TrackId, cpu: Processor, event: Event) -> Activity {
  if event.action is :lost(_) { return act(past, id, cpu, event) }
  present = if id == cpu.running() { past.run(cpu.now, event.at) } else { past }
  act(present, id, Processor { ..cpu, now: event.at }, event)
}

// What an event adds, apart from the running time before it.
pub spec fn act(past: Activity, id: TrackId, cpu: Processor, event: Event) -> Activity {
  match event.action {
    :enter(name, is_named) if id == cpu.running() => past.enter(:function(name), cpu.now, is_named)
    :exit(name) if id == cpu.running() => past.exit(:function(name), cpu.since, cpu.now)
    :switch(_) if id == :unknown => past.cut_off(cpu.now)
    :irq(name) => after_irq(past, id, cpu, :interrupt(name))
    :iret(name) => after_iret(past, id, cpu, :interrupt(name))
    :lost(_) => past.cut_off(cpu.now)
    else => past
  }
}

pub spec fn after_irq(past: Activity, id: TrackId, cpu: Processor, irq: TrackId) -> Activity {
  left = if cpu.is_within(id, irq) { past.cut_off(cpu.now) } else { past }
  if id == irq { left.enter(:handler, cpu.now, is_named: false) } else { left }
}

pub spec fn after_iret(past: Activity, id: TrackId, cpu: Processor, irq: TrackId) -> Activity {
  if id != irq {
    return if cpu.is_within(id, irq) { past.cut_off(cpu.now) } else { past }
  }

  if cpu.interrupts.has(irq) { return past.unwind(:handler, cpu.now) }
  past.exit_unentered(:handler, cpu.now, cpu.now)
}

// `start` is the time of the first event.
pub spec fn processor_after(start: Int, events: [Event]) -> Processor {
  last = events.last() else return Processor { now: start, since: start }
  processor_after(start, events[..events.size - 1]).after(last)
}

pub spec fn activity_after(start: Int, events: [Event], id: TrackId) -> Activity {
  last = events.last() else return Activity {}
  earlier = events[..events.size - 1]
  step(activity_after(start, earlier, id), id, processor_after(start, earlier), last)
}

// The row for the gap since the previous event, if this one says that events were lost.
pub spec fn gap_before(event: Event, previous: Ticks) -> [Row] {
  :lost(count) = event.action else return []
  [Row { track: :cpu, start: previous, end: event.at, detail: :gap(count) }]
}

pub spec fn gaps_in(events: [Event]) -> [Row] {
  last = events.last() else return []
  earlier = events[..events.size - 1]
  gaps_in(earlier) + gap_before(last, earlier.last()?.at else last.at)
}

pub spec fn start_of(events: [Event]) -> Int { events.first()?.at else 0 }

// All that a track did in a whole trace, whose end cuts off the calls that are still open.
pub spec fn unthinned(events: [Event], id: TrackId) -> Activity {
  activity_after(start_of(events), events, id).cut_off(events.last()?.at else 0)
}

// An interrupt has calls only while it's being handled, and its handler is then the outermost.
pub spec fn has_right_handler(past: Activity, id: TrackId, cpu: Processor) -> Bool {
  claim if result and id is :interrupt(_) { past.is_in(:handler) == cpu.interrupts.has(id) }

  if id is :interrupt(_) {
    cpu.interrupts.has(id) == (past.open.size > 0)
      and every i, call in past.open { (call.callee == :handler) == (i == 0) }
  }
}

pub proof fn step_keeps_handler(past: Activity, id: TrackId, cpu: Processor, event: Event) {
  about step(past, id, cpu, event)

  require has_right_handler(past, id, cpu)
  require cpu.task is not :interrupt(_)

  claim has_right_handler(step(past, id, cpu, event), id, cpu.after(event))
}
