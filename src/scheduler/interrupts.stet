// Begins and ends interrupts, even where an `irq` or an `iret` is missing.
part of scheduler

fn Scheduler.begin_interrupt(edit self, id: TrackId, policy: Policy, edit out: List<Row>) {
  proved require id is :interrupt(_)
  proved require @has_right_handlers()
  claim merges_rows(old self, self, old out, out)
  claim @interrupts == (old self).processor().outside(id) + [id]
  claim every other: TrackId {
    @activity_of(other)
      == replay.after_irq((old self).activity_of(other), other, (old self).processor(), id)
  }

  claim policy.is_obeyed(old self, self)

  // An interrupt can't interrupt itself, so its last return must be missing from the trace.
  while @is_handling(id) {
    invariant @has_abandoned(old self)
    invariant @interrupts.size >= (old self).processor().level(id)

    @abandon_interrupt(edit out)
  }

  prove not @interrupts.has(id)
  @enter(id, :handler, is_named: false, policy, edit out)
  @interrupts.push(id)
}

fn Scheduler.end_interrupt(edit self, id: TrackId, policy: Policy, edit out: List<Row>) {
  proved require policy.limits.brief == @brief
  proved require id is :interrupt(_)
  proved require @has_right_handlers()
  claim merges_rows(old self, self, old out, out)
  claim @interrupts == (old self).processor().outside(id)
  claim every other: TrackId {
    @activity_of(other)
      == replay.after_iret((old self).activity_of(other), other, (old self).processor(), id)
  }

  claim policy.is_obeyed(old self, self)

  if not @is_handling(id) {
    prove not @interrupts.has(id)
    @mark_stray_return(id, edit out)
    return
  }

  while @running() != id {
    invariant @has_abandoned(old self)

    @abandon_interrupt(edit out)
  }

  @exit(id, :handler, policy, edit out)
  @interrupts.pop()
}

fn Scheduler.is_handling(self, id: TrackId) -> Bool {
  claim result == @activity_of(id).is_in(:handler)

  @tracks.get(id) is some(track) and track.stack.is_in(:handler)
}

// Ends the innermost interrupt, whose return the trace doesn't show.
fn Scheduler.abandon_interrupt(edit self, edit out: List<Row>) {
  claim merges_rows(old self, self, old out, out)
  claim (old @interrupts).last() is some(innermost)
    and @interrupts == (old @interrupts)[..old @interrupts.size - 1]
    and @differs_only_on(old self, innermost)
    and @activity_of(innermost) == (old self).activity_of(innermost).cut_off(@now)

  id = @interrupts.pop() else panic("a track is in its handler only while it's in `interrupts`")
  @cut_off(id, edit out)
}
