# Notes

## Open questions
SPEC.md is a short brief, so these were decided here. The owner may want them otherwise.

- **Which trace format?** None is named. The input is a plain text format of our own, for one
  processor. A vendor's format needs a converter, and each core needs a trace of its own.
- **What is brief, and how far is "around"?** Both are options, in ticks. A call is brief by its
  running time, so one that was blocked for a long while can still be folded.
- **Are interrupts and task switches folded too?** A brief interrupt is folded like a brief call.
  Task switches are always kept.
- **Whose detail is kept around a missed deadline?** Every task's and every interrupt's, since the
  cause is usually outside the task that was late.
- **Who ran during a gap?** Nobody knows, so a gap's ticks are in nobody's total.
- **Who ran when an `irq` is missing?** A trace, or the part after a gap, can begin inside a
  handler. In `10 lost, 10 switch a, 50 iret x`, those 40 ticks go to `a`, though `x` must have been
  running. Giving them to `x` would mean holding rows back, in case such an `iret` comes.
- **And when an `iret` is missing, with no `lost`?** The interrupt gets every tick and call until it
  comes again, an outer one returns or there's a gap, even across switches. Ending it at a switch
  would be wrong for a system that switches inside its handlers.
- **Should a last line with no line ending be refused?** It's accepted, so a trace that's cut short
  in the middle of `500 miss control` gives a miss of the task `con`, and exits with 0. Refusing it
  would also refuse whole traces that just lack the ending.
- **Should lines that end with CR alone be read?** Such a file is one line. It's refused, unless it
  begins with `#`, when it's all a comment and gives no rows.
- **Should the JSON count from the start of the trace?** It has the trace's own ticks, exactly. A
  viewer that reads them as floats rounds those above 2^53, which is 104 days of nanoseconds, and
  its spans may then not nest. Counting from the start would avoid that, but wouldn't match the
  table.
- **Should the buffer have a limit in events?** It has none, so a huge `--before`, or a slow or
  stuck clock, can hold the whole trace, at about 30 bytes an event. At a limit, the tool would have
  to stop, or else fold calls that lead up to a missed deadline.

## Rules that must always hold
1. Each task's total running ticks are the same before and after thinning.
2. Output spans always nest properly.
3. A call still open when its task misses a deadline is never folded away, however short it is.
4. Nothing that happened just before or just after a missed deadline is folded.
5. A summary has the exact count and running time of its calls, without the time that they spent
   interrupted or switched out.
6. Lost events leave a marked gap, and no span reaches across it.

## Other rules
- An exit that skips over open calls, as a long jump does, ends them too, and they're cut at the
  end.
- An exit with no entry is cut at the start. If its task has no open call, it's drawn from the start
  of the trace or the end of the last gap. Otherwise it has no length.
- Calls of the unknown task are cut off at the next switch.
- An interrupt never nests in itself. If it comes again before its `iret`, or an outer one returns
  first, it's cut off there. An `iret` with no `irq` is cut at the start, and has no length.
- A call that's cut is never folded, since its length isn't known. Nor is any caller of a kept call.
- A brief call with no brief neighbor is a summary of one.
- Rows of different tracks come in no particular order.
- A window includes both its ends, and no summary reaches across one.
