// Takes a trace's events in order, and gives out the thinned trace's rows.
//
// Each event waits in a rolling buffer until the trace is more than `before` ticks past it. So by
// the time it's judged, every missed deadline that it could lead up to has been seen.
import ./policy { Limits, Policy }
import ./rows { Row }
import ./scheduler { Scheduler }
import ./trace { Event }

pub type Thinner {
  policy: Policy,
  waiting: Deque<Event> = Deque(),
  scheduler: Scheduler? = none,  // it starts at the first event
}

pub fn Thinner.new(limits: Limits) -> Thinner { Thinner { policy: Policy { limits } } }

pub fn Thinner.add(edit self, event: Event, edit out: List<Row>) {
  // This comes first, since the events that it releases are too early for this one's window.
  while @waiting.first() is some(oldest) and event.at - oldest.at > @policy.limits.before {
    @release_oldest(edit out)
  }

  if event.action is :miss(_) { @policy.last_miss = event.at }
  @waiting.push_back(event)
}

pub fn Thinner.finish(edit self, edit out: List<Row>) {
  while not @waiting.is_empty() { @release_oldest(edit out) }
  if edit @scheduler is some(scheduler) { scheduler.finish(edit out) }
}

fn Thinner.release_oldest(edit self, edit out: List<Row>) {
  event = @waiting.pop_front() else panic("an event is waiting")
  if @scheduler is none { @scheduler = Scheduler(event.at) }
  if edit @scheduler is some(scheduler) { scheduler.apply(event, @policy, edit out) }
}
