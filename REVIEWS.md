# Reviews

## 2027-01-08, at e52be8e (after `--fold`)
**No bug found.**

### What was tried
- 40,000 random traces, half of them with gaps and unmatched events, against a separate model that
  isn't committed. They mixed all the options, with many ties, ticks near 2^63 and names such as
  `cpu`, `irq:a` and `5 miss a`. Every track's rows matched. For 8,000 of them, the JSON was read
  back and matched the table. The order of rows across tracks was checked only by the 16 given cases.
- `--fold` with empty, missing, repeated, dashed, spaced and non-ASCII names, and bad numbers.
- Input that's empty, cut short, given twice, reached by a link or a pipe, or the tool's own output.
  A byte-order mark, CR LF and a full disk.
- Ten million events, a million nested calls, a million tasks, a million gaps, 300,000 nested
  interrupts and a 64 MB name. None took over 3 s. Five million calls in a named call took 2 MB.

The JSON still hasn't been opened in a viewer.

### For the owner to decide
Each of these was seen and could hurt a user, but follows the ticket, README.md or NOTES.md. Commas
separate a trace's lines.

1. **Should a named call whose exit is missing hide the slow calls after it?** With `--fold log`,
   `0 switch a, 1 enter log, 10 enter slow, 9000 exit slow` folds `slow`, as the ticket asks. That
   lasts until a caller exits or there's a gap, so it can be the rest of the task's trace. The only
   sign is that `log`'s row is cut. A long jump out of `log` does the same if it goes to a function
   that was entered before the trace began: `3 exit main` doesn't end `log`.
2. **Should `--fold` give way to a window or an edge?** This is NOTES.md's open question.
   `0 switch a, 1 enter log, 500 exit log` keeps `log`'s row with `--fold log --slice 100`, or if
   `600 miss a` follows. So a trace with frequent misses may shrink little.
3. **Should the rest of a named call be folded after a gap?** With `--fold log`,
   `0 switch a, 1 enter log, 5 lost, 5 switch a, 10 enter put, 500 exit put, 501 exit log` keeps
   `put`'s row, though it's drawn inside `log`.
4. **Should NOTES.md's rule 10, on memory inside a named call, give its exceptions?** Five million
   calls at one tick took 300 MB, and two million with different names took 210 MB. README.md says
   that the buffer and the names are held.
5. **Should an exit with no entry reach back to the start?** In
   `0 switch a, 10 enter g, 500 exit g, 9000 exit h`, `h` gets all 9,000 ticks and is marked as cut.
   That's right if the trace began inside `h`, but not if its `enter` was dropped with no `lost`.

Tried again, and unchanged since the owner settled them in the ticket for `--turns`: a missing `irq`
or `iret` gives time to the wrong track, a last line that's cut short can name the wrong task, a
CR-only file that begins with `#` gives no rows, a stuck clock fills the buffer, and the JSON has
ticks above 2^53 that a viewer may round.
