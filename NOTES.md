# Notes

## Rules that must always hold
They hold whatever the options.

1. Each task's total running ticks are the same before and after thinning.
2. Output spans always nest properly.
3. A call still open when its task misses a deadline is never folded away, however short it is.
4. No call or turn is folded if it touches the window around a missed deadline or crosses an edge,
   and no `summary` or `turns` row does either of those.
5. A summary has the exact count and running time of its calls, without the time that they spent
   interrupted or switched out.
6. Lost events leave a marked gap, and no span reaches into it or across it.
7. Every turn is counted just once: each task's `turn` and `share` rows add up to its total running
   ticks, and to the number of turns that it had.
8. A call that isn't brief is never folded, unless `--fold` names it or a call that it's inside.
9. `--fold` changes no `total` row, and no row of the `cpu` track.
10. Memory doesn't grow with the number of calls inside a call that `--fold` names. That leaves out
    the names and the buffer. The rows that wait for a tie count as part of the buffer.
11. In JSON, a call comes before any span inside it that has the same start and end and some length.
12. It never changes the FILE that it's given. That doesn't cover a command line that's wrong or
    asks for help, so `thin-trace t --help >> t` adds the help to `t`.

## Other rules
- A call or a turn is brief by its running time, so one that was blocked or interrupted for a long
  while can still be folded. A brief interrupt is folded like a brief call.
- A gap's ticks are in nobody's total.
- If a trace, or the part after a gap, begins inside a handler, the rest of that handler's time goes
  to the task. In `10 lost, 10 switch a, 50 iret x`, those 40 ticks are `a`'s.
- If an `iret` is missing, with no `lost`, the interrupt gets every tick and call until it comes
  again, an outer one returns or there's a gap, even across switches.
- An exit that skips over open calls, as a long jump does, ends them too, and they're cut at the
  end.
- An exit with no entry is cut at the start. If its task has no open call, it's drawn from the start
  of the trace or the end of the last gap. Otherwise it has no length.
- Calls of the unknown task are cut off at the next switch.
- An interrupt never nests in itself. If it comes again before its `iret`, or an outer one returns
  first, it's cut off there. An `iret` with no `irq` is cut at the start, and has no length.
- A call that's cut is never folded, since its length isn't known. Nor is any caller of a kept call.
- If a call that `--fold` names has to be kept, those inside it are still folded.
- A named call that's cut off ends there, so nothing after a gap is inside it. Nor is anything
  inside one whose `enter` the trace doesn't show.
- A folded call with no folded neighbor is a summary of one.
- Every switch begins a turn, even one to the task that's already running.
- A run of turns is written where the row of the turn after it is, or would have been, and ahead of
  that row. Apart from that, rows of different tracks come in no particular order.
- Shares with equal ticks come in the order of their tasks' first turns in the run.
- Runs grow in order of time, and a call, interrupt or turn that would make its run cross an edge
  begins a new one. So one of no length on an edge joins the run before it, if that run is from the
  slice that ends there.
- A window includes both its ends.
- If FILE has changed and a line is damaged, it's the change that's reported.
- Only the file that was opened is checked for changes. If it's renamed, removed or replaced by
  another under its name, it's still thinned whole.
- If standard error is FILE, no message is printed, and only the exit code says what went wrong.
- The streams are found as /dev/stdout and /dev/stderr. Where those can't be looked at, the run goes
  ahead unchecked.
