// Starts the scheduler, and feeds it the events that leave the rolling buffer. Its claims say how
// the scheduler stands to all the events and rows so far, which only holds between two events.
import ./policy { Barrier, Folding, Limits, Policy }
import ./replay { activity_after, gaps_in, processor_after, start_of }
import ./rows { Row, TrackId, on_track }
import ./rules
import ./scheduler { Scheduler }
import ./trace { Event, Name }

pub type Feeder {
  scheduler: Scheduler? = none,  // it starts at the first event

  pub readonly limits: ProofOnly<Limits>,

  // Every row that has been put out.
  pub readonly written: ProofOnly<List<Row>> = proof_only([]),
}
  claim if @scheduler is none { @written.is_empty() }
  claim if @scheduler is some(started) { started.brief == @limits.brief }
  claim if @scheduler is some(started) {
    every id: TrackId { on_track(@written, id) == started.rows_of(id) }
  }

  // The scheduler has followed the events.
  claim if @scheduler is some(started) {
    events = started.applied
    not events.is_empty()
      and started.processor() == processor_after(start_of(events), events)
      and every id: TrackId {
        started.activity_of(id) == activity_after(start_of(events), events, id)
      }
  }
  claim if @scheduler is some(started) { started.has_right_handlers() }
  claim if @scheduler is some(started) { started.cpu.gaps == gaps_in(started.applied) }
  claim if @scheduler is some(started) {
    every task: Name {
      started.cpu.count_of(task) == rules.switches_to(started.applied, task)
    }
  }

pub spec fn Feeder.events(self) -> [Event] {
  if @scheduler is some(started) { started.applied } else { [] }
}

pub Feeder is Folding {
  spec fn avoids(self, barrier: Barrier) -> Bool {
    claim if barrier is :window(window) and @is_before(window.start) { result }

    if @scheduler is some(started) { started.avoids(barrier) }
  }
}

pub spec fn Feeder.is_before(self, time: Int) -> Bool {
  if @scheduler is some(started) { started.processor().now < time }
}

pub fn Feeder.new(limits: ProofOnly<Limits>) -> Feeder { Feeder { limits } }

pub inline fn Feeder.apply(edit self, event: Event, policy: Policy, edit out: List<Row>) {
  proved require policy.limits == @limits
  claim @events() == (old self).events() + [event]
  claim rows.puts_out(old @written, @written, old out, out)
  claim policy.is_obeyed(old self, self)
  claim @is_before(event.at + 1)

  // This shortens the search for the claim about gaps.
  prove gaps_in(@events() + [event])
    == gaps_in(@events()) + replay.gap_before(event, @scheduler?.processor().now else event.at)

  spec first_new = out.size
  if @scheduler is none { @scheduler = Scheduler(event.at, proof_only(@limits.brief)) }
  if edit @scheduler is some(started) { started.apply(event, policy, edit out) }
  @written = proof_only(@written + out[first_new..])
}

pub fn Feeder.finish(take self, edit out: List<Row>) {
  proved require every event in @events() {
    if event.action is :miss(_) { @avoids(:window(@limits.window(event.at))) }
  }

  proved require every edge: Int {
    if @limits.is_edge(edge) { @avoids(:edge(edge)) }
  }

  claim (old out).is_prefix_of(out)
    and rules.all_hold(@events(), @limits, @written + out[old out.size..])

  spec (events, limits, earlier) = (@events(), @limits, @written)
  var started = take @scheduler else return
  started.finish(edit out)

  spec written = earlier + out[old out.size..]
  prove every id: TrackId { on_track(written, id) == started.rows_of(id) }
  prove every id: TrackId { started.activity_of(id) == replay.unthinned(events, id) }
  prove rules.ticks_are_kept(events, written)
  prove rules.spans_nest(written)
  prove rules.calls_are_counted(events, written)
  proof rules.windows_keep_calls(events, limits, written)
  proof rules.edges_keep_calls(events, limits, written)
  prove rules.turns_are_counted(events, written)
  prove rules.gaps_are_marked(events, written)
  prove rules.slow_calls_are_kept(events, limits, written)
}
