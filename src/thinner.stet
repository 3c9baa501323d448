// Takes a trace's events in order, and gives out the thinned trace's rows.
//
// Each event waits in a rolling buffer until the trace is more than `before` ticks past it. So by
// the time it leaves, every missed deadline that it could lead up to has been seen. Events leave
// one at a time, so that their rows can be printed and needn't pile up.
import ./feeder { Feeder }
import ./policy { Barrier, Limits, Policy }
import ./rows { Row }
import ./rules
import ./trace { Event, Ticks }

pub type Thinner {
  policy: Policy,
  reached: Ticks? = 0,  // how far the trace has got, or none once it has ended
  waiting: Deque<Event> = Deque(),
  feeder: Feeder,
}
  claim @feeder.limits == @policy.limits
  claim keeps_windows(@feeder, @policy, @events())
  claim every edge: Int {
    if @policy.limits.is_edge(edge) { @feeder.avoids(:edge(edge)) }
  }

  // Whatever has left the buffer is too early for the window of any miss that's still to come.
  claim if @reached is some(time) {
    @feeder.is_before(time - @policy.limits.before) and (@policy.last_miss else 0) <= time
  }

// Says that no missed deadline's window has had anything folded in it, or will have.
spec fn keeps_windows(feeder: Feeder, policy: Policy, events: [Event]) -> Bool {
  every event in events {
    window = Barrier.window(policy.limits.window(event.at))
    if event.action is :miss(_) { feeder.avoids(window) and policy.covers(window) }
  }
}

pub spec fn Thinner.limits(self) -> Limits { @policy.limits }

// The events that have left the buffer, followed by those that are waiting.
pub spec fn Thinner.events(self) -> [Event] { @feeder.events() + @waiting.items() }

// Every row that has been put out.
pub spec fn Thinner.written(self) -> [Row] { @feeder.written }

pub fn Thinner.new(limits: Limits) -> Thinner {
  claim result.limits() == limits and result.events().is_empty() and result.written().is_empty()

  Thinner { policy: Policy { limits }, feeder: Feeder(proof_only(limits)) }
}

// Hands on the oldest event, or returns false if it still has to wait. `next` is the next event's
// time, or none if there are no more. Call it until it returns false, before `add` or `finish`.
pub fn Thinner.release(edit self, next: Ticks?, edit out: List<Row>) -> Bool {
  require if next is some(time) { @reached is some(earlier) and earlier <= time }
  claim @limits() == (old self).limits() and @events() == (old self).events()
  claim rows.puts_out((old self).written(), @written(), old out, out)

  // It releases one event at a time, and only stops when `add` or `finish` can be called.
  claim @waiting.size == old @waiting.size - if result { 1 } else { 0 }
  claim @reached == next and (result or @due() is none)

  @reached = next
  oldest = @due() else return false
  _ = @waiting.pop_front()
  @feeder.apply(oldest, @policy, edit out)
  true
}

// The oldest event, if it's too early for the window of any miss that's still to come.
fn Thinner.due(self) -> Event? {
  oldest = try @waiting.first()
  if @reached is some(time) and time - oldest.at <= @policy.limits.before { return none }
  oldest
}

pub fn Thinner.add(edit self, event: Event) {
  // An event that was due would be treated as if it were in this one's window.
  proved require @reached == event.at and @due() is none
  claim @limits() == (old self).limits() and @written() == (old self).written()

  // The buffer hands on every event, once and in order.
  claim @events() == (old self).events() + [event]

  if event.action is :miss(_) { @policy.last_miss = event.at }
  @waiting.push_back(event)
}

// Ends the trace. The claim is that rules 1 to 8 of NOTES.md hold of all the events and rows.
pub fn Thinner.finish(take self, edit out: List<Row>) {
  proved require @waiting.is_empty()
  claim (old out).is_prefix_of(out)
    and rules.all_hold(@events(), @limits(), @written() + out[old out.size..])

  Thinner { feeder, .. } = take self
  feeder.finish(edit out)
}
