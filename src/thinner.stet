// Takes a trace's events in order, and gives out the thinned trace's rows.
//
// Each event waits in a rolling buffer until the trace is more than `before` ticks past it. So by
// the time it's judged, every missed deadline that it could lead up to has been seen.
import ./judge { Judge }
import ./policy { Limits, Policy }
import ./rows { Row }
import ./rules
import ./trace { Event }

pub type Thinner { policy: Policy, waiting: Deque<Event> = Deque(), judge: Judge = Judge() }
  claim keeps_windows(@judge, @policy, @events())

  // Whatever has been judged is too early for the window of any miss that's still to come.
  claim if @waiting.items().last() is some(latest) {
    @judge.is_before(latest.at - @policy.limits.before) and (@policy.last_miss else 0) <= latest.at
  } else {
    @judge.events().is_empty() and @policy.last_miss is none
  }

// Says that no missed deadline's window has had anything folded in it, or will have.
spec fn keeps_windows(judge: Judge, policy: Policy, events: [Event]) -> Bool {
  every event in events {
    window = policy.limits.window(event.at)
    if event.action is :miss(_) { judge.avoids(window) and policy.covers(window) }
  }
}

pub spec fn Thinner.limits(self) -> Limits { @policy.limits }

// The events that have been judged, followed by those that are waiting.
pub spec fn Thinner.events(self) -> [Event] { @judge.events() + @waiting.items() }

// Every row that has been put out.
pub spec fn Thinner.written(self) -> [Row] { @judge.written }

pub fn Thinner.new(limits: Limits) -> Thinner {
  claim result.limits() == limits and result.events().is_empty() and result.written().is_empty()

  Thinner { policy: Policy { limits } }
}

pub fn Thinner.add(edit self, event: Event, edit out: List<Row>) {
  require if @waiting.last() is some(latest) { event.at >= latest.at }
  claim @limits() == (old self).limits()

  // The buffer hands on every event, once and in order.
  claim @events() == (old self).events() + [event]
  claim rows.puts_out((old self).written(), @written(), old out, out)

  // This comes first, since the events that it releases are too early for this one's window.
  while @waiting.first() is some(oldest) and event.at - oldest.at > @policy.limits.before {
    invariant @events() == (old self).events()
    invariant keeps_windows(@judge, @policy, (old self).events())
    invariant rows.puts_out(old @judge.written, @judge.written, old out, out)

    _ = @waiting.pop_front()
    @judge.apply(oldest, @policy, edit out)
  }

  if event.action is :miss(_) { @policy.last_miss = event.at }
  @waiting.push_back(event)
}

// Ends the trace. The claim is that the rules in NOTES.md hold of all the events and all the rows.
pub fn Thinner.finish(take self, edit out: List<Row>) {
  claim (old out).is_prefix_of(out)
    and rules.all_hold(@events(), @limits(), @written() + out[old out.size..])

  spec (events, written) = (@events(), @written())
  var Thinner { policy, waiting, judge } = take self
  while waiting.pop_front() is some(event) {
    invariant judge.events() + waiting.items() == events
    invariant keeps_windows(judge, policy, events)
    invariant rows.puts_out(written, judge.written, old out, out)

    judge.apply(event, policy, edit out)
  }

  prove judge.events() == events
  judge.finish(proof_only(policy.limits), edit out)
}
