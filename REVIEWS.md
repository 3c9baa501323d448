# Reviews

## 2027-01-08, at e52be8e (after `--fold`)
**No bug found.**

### What was tried
- 40,000 random traces, half of them with gaps and unmatched events, against a separate model that
  isn't committed. They mixed all the options, with many ties, ticks near 2^63 and names such as
  `cpu`, `irq:a` and `5 miss a`. Every track's rows matched. For 8,000 of them, the JSON was read
  back and matched the table. The order of rows across tracks was checked only by the 16 given cases.
- `--fold` with empty, missing, repeated, dashed, spaced and non-ASCII names, and bad numbers.
- Input that's empty, cut short, given twice, reached by a link or a pipe, or the tool's own output.
  A byte-order mark, CR LF and a full disk.
- Ten million events, a million nested calls, a million tasks, a million gaps, 300,000 nested
  interrupts and a 64 MB name. None took over 3 s. Five million calls in a named call took 2 MB.

The JSON still hasn't been opened in a viewer.

### For the owner to decide
Each of these was seen and could hurt a user, but follows the ticket, README.md or NOTES.md. Commas
separate a trace's lines.

1. **Should a named call whose exit is missing hide the slow calls after it?** With `--fold log`,
   `0 switch a, 1 enter log, 10 enter slow, 9000 exit slow` folds `slow`, as the ticket asks. That
   lasts until a caller exits or there's a gap, so it can be the rest of the task's trace. The only
   sign is that `log`'s row is cut. A long jump out of `log` does the same if it goes to a function
   that was entered before the trace began: `3 exit main` doesn't end `log`.
2. **Should `--fold` give way to a window or an edge?** This is NOTES.md's open question.
   `0 switch a, 1 enter log, 500 exit log` keeps `log`'s row with `--fold log --slice 100`, or if
   `600 miss a` follows. So a trace with frequent misses may shrink little.
3. **Should the rest of a named call be folded after a gap?** With `--fold log`,
   `0 switch a, 1 enter log, 5 lost, 5 switch a, 10 enter put, 500 exit put, 501 exit log` keeps
   `put`'s row, though it's drawn inside `log`.
4. **Should NOTES.md's rule 10, on memory inside a named call, give its exceptions?** Five million
   calls at one tick took 300 MB, and two million with different names took 210 MB. README.md says
   that the buffer and the names are held.
5. **Should an exit with no entry reach back to the start?** In
   `0 switch a, 10 enter g, 500 exit g, 9000 exit h`, `h` gets all 9,000 ticks and is marked as cut.
   That's right if the trace began inside `h`, but not if its `enter` was dropped with no `lost`.

Tried again, and unchanged since the owner settled them in the ticket for `--turns`: a missing `irq`
or `iret` gives time to the wrong track, a last line that's cut short can name the wrong task, a
CR-only file that begins with `#` gives no rows, a stuck clock fills the buffer, and the JSON has
ticks above 2^53 that a viewer may round.

## 2027-01-08, at 00120c4 (where the review above didn't look)
**One minor bug, in memory use.** No wrong row was found.

### The bug: a task takes several times the memory that README.md allows
In this trace, 50,000 tasks run one after another. Each goes 20 calls deep and returns from them all.

    awk 'BEGIN { for (i = 0; i < 50000; i++) {
      print ++t, "switch w" i
      for (d = 1; d <= 20; d++) print ++t, "enter f" d
      for (d = 20; d; d--) print ++t, "exit f" d
    } }' > workers.trace
    env time -f '%M KB' tmp/main workers.trace > /dev/null

- **The right answer** is about 50 MB at most. README.md says that it holds only the buffer, the open
  calls, the names and a line, and that "each task or interrupt takes under 1 KB more". No more than
  20 calls are ever open here.
- **It took 165 MB,** or 3.3 KB a task, where the same calls in one task took under 2 MB. The excess
  grows with the depth of calls that have already ended: a task took 1.1 KB at depth 5, 1.9 KB at 10
  and 6.4 KB at 40. A thousand tasks that each recursed 2,000 deep, one at a time, took 87 MB.

It only matters for a trace with thousands of tasks, as when each request has its own thread.

### What was tried
- 5,000 traces from a simulated system whose true calls and times were known, with switches inside
  interrupts. The whole calls, totals and misses were right. In 4,106 of them, a stretch that ends
  outside any handler was then lost. Every uncut `call` on a named track was still a true one.
- The order of rows across tracks, on those traces. With `--turns`, the whole output was the one
  without it, rewritten as that ticket says. With the interrupts taken out, naming every function in
  `--fold` gave the same bytes as a huge `--brief`, in both formats.
- Every allowed Unicode character at both ends of a name, through `--fold`, the table and the JSON.
  Names such as `f(int, char)` and `operator==`. Characters and CR LFs split between reads.
- Pipes and FIFOs that stall for 130 s, non-blocking and closed streams, signals and a limit on file
  size. A file that's emptied, renamed over, deleted, extended or rewritten while it's being read.
- A 4.8 GB file of 150 million events, which took 10 s and gave exact totals. Stacks 200,000 deep
  with many slices or misses, 200,000 tasks with many slices, and long names that are nearly alike
  each took under 1 s.

The JSON still hasn't been opened in a viewer.

### For the owner to decide
Each was seen, and none breaks a written rule. The numbers go on from the list above.

6. **Should it warn when the file changes while it's being read?** Lines that are added meanwhile are
   left out, even a `miss`. A file that's overwritten with another trace of the same size can give
   rows from both. Both exit with 0. A file that's emptied does exit with 2, saying "it's busy".
7. **Should it refuse to write to its own input?** `thin-trace t >> t` adds the table to the trace,
   and exits with 0. `thin-trace t > t` exits with 0 too, though there the shell has already
   emptied the trace, so it could only say so.
8. **Should a gap have a window too?** The `miss` itself may be among the lost events, and the calls
   that led up to it are then folded. `0 switch a, 10 enter f, 15 exit f, 20 lost 1` folds `f`.
9. **Should the JSON say which of two equal spans is the caller?** For
   `0 switch a, 10 enter outer, 10 enter inner, 500 exit inner, 500 exit outer`, both have the same
   `ts` and `dur`, and `inner` comes first. A viewer that settles ties by their order would draw
   `outer` inside `inner`. That's worth trying when a viewer is at hand.
10. **Should README.md say that the table has no quoting?** With a function named `"x`, Python's `csv`
    reader takes all the later rows, misses and totals too, as part of that name, unless its quoting
    is turned off.

## Since those reviews
The bug in memory use is fixed, and so are 6, 7 and 9. NOTES.md now answers 4, and README.md 10. The
owner settled 1, 2, 3, 5 and 8 as they were.
