# thin-trace

thin-trace shrinks a real-time system's execution trace that's too large for a viewer. It *folds*
each run of brief calls into one summary, which has their count and their running time. It keeps
full detail around missed deadlines, and each task's total running time stays exact.

## Thinning a trace
A trace has one event on each line, after the time in *ticks* of the system's clock. This one is
examples/late.trace:

    # A control task misses its deadline while a logger has the processor.
    0 switch control
    10 enter step
    12 enter read_sensor
    16 exit read_sensor
    18 enter read_sensor
    20 irq timer
    45 iret timer
    47 exit read_sensor
    50 enter read_sensor
    54 exit read_sensor
    300 enter lock
    302 switch logger
    480 enter put_char
    483 exit put_char
    500 miss control
    520 switch control
    521 exit lock
    530 exit step
    900 lost 14
    900 switch logger
    950 exit flush

These commands build the tool and thin that trace. `--before 50` keeps full detail for the 50 ticks
before a missed deadline. If you name no file, the tool reads standard input.

    stet release -o out/thin-trace
    out/thin-trace --before 50 examples/late.trace

It prints this table, with tabs between the columns:

    kind     track         start  end  ticks  own  count  nested  cut    name
    turn     cpu           0      302  277    -    -      -       -      task:control
    call     task:logger   480    483  3      3    1      -       -      put_char
    summary  task:control  12     54   12     12   3      0       -      read_sensor
    miss     task:control  500    500  -      -    -      -       -      -
    turn     cpu           302    520  218    -    -      -       -      task:logger
    call     task:control  300    521  3      3    1      -       -      lock
    call     task:control  10     530  277    262  1      -       -      step
    turn     cpu           520    530  10     -    -      -       -      task:control
    summary  irq:timer     20     45   25     25   1      0       -      irq:timer
    gap      cpu           530    900  370    -    14     -       -      -
    call     task:logger   900    950  50     50   1      -       start  flush
    turn     cpu           900    950  50     -    -      -       -      task:logger
    total    task:control  -      -    287    10   -      -       -      -
    total    irq:timer     -      -    25     0    -      -       -      -
    total    task:logger   -      -    268    215  -      -       -      -

Each row is on a *track*, which is one timeline. Every task and interrupt has its own, and the `cpu`
track shows which task had the processor. A row that lasts from a start to an end is a *span*.

- The three calls of `read_sensor` are *brief*, since each ran for under 100 ticks, so they became
  one `summary`. Its 12 `ticks` leave out the 25 that the timer's interrupt took.
- `put_char` and `lock` are brief too, but each keeps its `call` row. They touch the *window* around
  the `miss`, in which nothing is folded. `lock` was still open when the deadline was missed.
- A `turn` is a task's time from one switch to the next. Here the logger had the processor from 302
  to 520, so `control` wasn't running when it missed its deadline.
- `step` ran for 277 ticks. Of those, 262 were its `own`, and the rest went to its callees.
- The `gap` marks 14 lost events. The entry of `flush` is missing, so that call is *cut* at its
  start, which means that the trace doesn't show that end of it.
- Each `total` is all the running time of a task or an interrupt.

## Making JSON that's small enough for a viewer
`--format json` writes Chrome's Trace Event Format, which trace viewers open. If that's still too
large, three options help. In examples/busy.trace, two tasks keep taking turns of 125 ticks, and
spend most of each in a call of `poll` that's too long to be brief.

    out/thin-trace --format json --turns 200 --fold poll --slice 1000 examples/busy.trace > busy.json

- `--turns 200` folds runs of turns that each ran for under 200 ticks, and gives each task's share.
- `--fold poll` folds the calls of `poll`, and all the calls inside them, however long they run.
- `--slice 1000` makes each multiple of 1,000 ticks an *edge*, which nothing is folded across. That
  adds a few spans, but lets you see how the load changes over time.

That JSON has 7 spans, where it would have 33 without those options. If your own trace has many
missed deadlines, narrow their windows too, with `--before` and `--after`.

## The options
| Option | Default | Meaning |
|-|-|-|
| `--brief TICKS` | 100 | Fold calls that run for fewer ticks than this. With 0, no call is brief. |
| `--fold NAME` | | Fold this function's calls, and every call inside them, however long they run. Give it once for each function. |
| `--before TICKS` | 10000 | Fold nothing, in any task, for this long before a missed deadline. |
| `--after TICKS` | 1000 | Fold nothing for this long after one. |
| `--turns TICKS` | 0 | Fold turns that run for fewer ticks than this. 0 folds none. |
| `--slice TICKS` | 0 | Every multiple of this is an edge, and nothing is folded across one, so the rows show the load over time. A span may begin or end on an edge. 0 makes no edges. |
| `--format NAME` | `tsv` | `json` writes Chrome's Trace Event Format, with a tick as a microsecond. |

`--fold` takes a function's whole name, with the same case, as in `--fold 'log line'`. Write
`--fold=NAME` if the name begins with a dash. It matches that function in any task or interrupt, but
never a task or an interrupt itself. Those calls, and the calls inside them on the same track, then
count as brief. So like any brief call, one keeps its row if it's cut, holds a call that's cut,
touches the window around a missed deadline or crosses an edge. Any other caller is still judged by
its whole running time.

## The input
Each line is one event on one processor. Ticks go from 0 to 2^63 - 1, and never backward. A name is
the rest of its line, and may have spaces. Blank lines and those that begin with `#` are skipped.
Lines end with LF or CR LF, and the last one needn't. So a last line that's cut short may be read as
a shorter name: `500 miss con` is a miss of the task `con`. Lines that end with CR alone aren't
read. Such a file is one line, which is refused, or is skipped as a comment if it begins with `#`.

| Line | Meaning |
|-|-|
| `TICK enter FUNCTION`, `TICK exit FUNCTION` | The running task or interrupt begins or ends a call. |
| `TICK switch TASK` | This task runs now, or once the interrupts have returned. |
| `TICK irq NAME`, `TICK iret NAME` | An interrupt begins or returns. Interrupts can nest. |
| `TICK miss TASK` | This task misses a deadline, whether or not it's running. |
| `TICK lost`, `TICK lost COUNT` | Events were lost between the previous line and this tick. |

## The output
A track's rows come in order of their ends. At the start and after a gap, the running task is
`unknown` until the next switch.

| Row | Meaning |
|-|-|
| `call` | A call that was kept. `ticks` is its running time, and `own` is that without its callees'. `cut` names an end that the trace didn't show. |
| `summary` | `count` brief calls in a row, with `nested` more inside them. `ticks` is their running time. It has a name if those `count` calls share one. |
| `turn` | A task's time from one switch to the next. `ticks` leaves out interrupts. |
| `turns` | `count` brief turns in a row, and the sum of their `ticks`. |
| `share` | One task's `ticks` and `count` of turns in the `turns` row above it, with the most ticks first. It isn't a span, and in JSON it's one of that row's arguments. |
| `miss` | A missed deadline. |
| `gap` | Lost events, and their `count` if it's known. Every open call is cut off at a gap. |
| `total` | A track's running time. `own` is the part outside any call, so the track's `own` column adds up to it. |

The table has no quoting: a name is printed as it is, even if it has a `"`, and never has a tab or a
line break. So turn quoting off in whatever reads it, as with `quoting=csv.QUOTE_NONE` in Python.
Otherwise a name such as `"x` can swallow the rows after it.

A turn is never folded if it's `unknown`'s, is ended by a gap or the end of the trace, touches the
window around a missed deadline or crosses an edge. A run of turns keeps its `turn` rows unless
folding it would take fewer.

The JSON has the table's rows in the same order, except for *tied* spans: those of one track that
have the same start and end, and some length. They take one another's places in reverse, so the
outermost comes first.

## What's proved, and what's tested
The proofs cover the work between reading the events and printing the rows. These hold for any
events and options:
- Every event is used once and in order, and no row is dropped.
- Each task's and interrupt's `own` column adds up to exactly the ticks for which it ran, and its
  last row is a `total` with those ticks.
- Spans nest on every track: two are either apart, or one is a call that holds the other.
- A call that's open when a deadline is missed has a row of its own, on whichever track it is,
  including `unknown`.
- So has every call that crosses a `--slice` edge, or touches a missed deadline's window, which runs
  from `--before` ticks before it to `--after` ticks after it.
- No `summary` or `turns` row crosses an edge or touches a window. That each turn there keeps its
  own row is only tested.
- Every call that runs for at least `--brief` ticks has a `call` row, unless `--fold` names it or a
  call that it's inside. Matching the names is only tested.
- Every call is in just one row. A `call` has its function, start, end, `ticks` and `cut`. A
  `summary` covers its calls, none of which is cut, and has their exact `count`, `nested` and
  `ticks`.
- Each task's `turn` and `share` rows add up to exactly the ticks for which it ran, and to the
  number of switches to it. For `unknown`, just the ticks are proved. A `turns` row's `ticks` and
  `count` are the sums of its shares'.
- Each `lost` has its `gap`, with the right ends and count, and no span reaches into one.

All of that is about what the events show. If some are missing, that may not be what happened, as
"Damaged traces" explains below.

src/rules.stet states what's proved, which is rules 1 to 8 of NOTES.md, with the exceptions above.
src/replay.stet and src/activity.stet define who ran and which calls a trace has, so the proofs are
only as right as those files are.

The rest is only tested, mostly against a plain model on generated traces. That includes rules 9 to
12 of NOTES.md.
- The options and the lines are read correctly and handed to the proved code, and its rows are
  printed correctly.
- A FILE that changes is refused, and no row or message goes into FILE (test/file.sh). The help, or
  the message about a wrong option, still can.
- Brief calls and turns do get folded, as do named calls and those inside them, with the right ones
  in each run. A tool that folded nothing would keep all the proved rules.
- A turn is never folded if it isn't brief, is `unknown`'s, or is ended by a gap or the end of the
  trace.
- A summary has the right name and exact ends. Each `own` is right by itself, as is each `miss` row.
- Each `turn`, `turns` and `share` row has its exact ends, and counts the right turns.
- The shares are in order, and a run of turns is in the right place among other tracks' rows.
- `--turns` changes no row of any other track, and `--fold` changes no `total` or `cpu` row.
- The JSON has the table's rows, with tied spans outermost first and the rest in the same order. It
  hasn't been tried in a viewer, and one that reads numbers as floats will misplace spans whose
  ticks are above 2^53.
- Memory doesn't grow with the trace's length, however long a run or a named call is, or as the
  buffer is emptied, and a task keeps none for calls that have ended. It does grow with each new
  name, and while the clock is stuck. test/memory.sh needs GNU time, and is skipped without it.
- No kind of event is slowed by how many came before it (test/growth.sh), and empty slices cost no
  time (test/large.sh).

The tool checks as it runs that time never goes backward, that no number overflows and that no index
is out of range. The proofs say nothing of a run that such a check stops.

## Memory and speed
The tool holds only a buffer of the last `--before` ticks of events, the open calls, the names and
the line that it's reading, so a trace can be of any length. Ten million events (245 MB) took about
a second and under 15 MB, or about 300 MB when `--before` covered them all. Each task or interrupt
takes under 1 KB more, however deep its calls once went.

The buffer has no limit in events, so a stuck clock makes it hold the whole trace, at about 30 bytes
an event. For JSON, it may also hold one tick's rows until their order is known, at about 80 bytes
each.

## Exit codes
The tool exits with 1 for a damaged line, 2 for a wrong option or input that can't be read, and 3 if
output was lost, or 141 if that's because a pipe was closed. The output is then incomplete.

It also exits with 2 if the file's size or modification time changes while it's read, and the output
then has no `total` rows. And it writes nothing, and exits with 2, if standard output is that same
file, even by a link, though after `> FILE` the shell has already emptied it. Both checks cover only
a regular file that's named as FILE, and not standard input or a named pipe. So
`thin-trace < t >> t` still ruins `t`.

## Damaged traces
The tool stops at a line that it can't read, and gives that line's number. To get past it, replace
the line with `TICK lost`, which leaves a gap.

A missing event doesn't stop the tool, but it can change the rows:
- A call that a gap divides counts as two, each of them cut. So does one that begins on `unknown`
  and ends after a switch.
- If an `irq` or an `iret` is missing, time can go to the wrong track. NOTES.md says how.
- If a call that `--fold` names has no `exit`, the later calls on its track count as inside it until
  it's cut off, so even slow ones are folded.
