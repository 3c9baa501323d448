// Takes a trace's events in order, and gives out the thinned trace's rows.
import ./policy { Policy }
import ./rows { Row }
import ./scheduler { Scheduler }
import ./trace { Event }

pub type Thinner { policy: Policy, scheduler: Scheduler? = none }

pub fn Thinner.new(policy: Policy) -> Thinner { Thinner { policy } }

pub fn Thinner.add(edit self, event: Event, edit out: List<Row>) {
  if @scheduler is none { @scheduler = Scheduler(event.at) }
  if edit @scheduler is some(scheduler) { scheduler.apply(event, @policy, edit out) }
}

pub fn Thinner.finish(edit self, edit out: List<Row>) {
  if edit @scheduler is some(scheduler) { scheduler.finish(edit out) }
}
