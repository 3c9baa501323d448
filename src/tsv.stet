// Writes rows as tab-separated values. A column that doesn't apply has a dash.
import ./rows { Row }
import ./trace { Names }

pub const header = "kind\ttrack\tstart\tend\tticks\town\tcount\tnested\tcut\tname\n"

pub fn add_row(edit text: Text, row: Row, names: Names) {
  track = row.track.label(names)
  match row.detail {
    :call(call) => {
      cut = call.cut?.name else "-"
      text.add("call\t{track}\t{row.start}\t{row.end}\t{call.ticks}\t{call.own}\t1\t-\t{cut}")
      text.add("\t{call.callee.label(track, names)}\n")
    }
    :summary(summary) => {
      name = if summary.callee is some(callee) { callee.label(track, names) } else { "-" }
      text.add("summary\t{track}\t{row.start}\t{row.end}\t{summary.ticks}\t{summary.ticks}")
      text.add("\t{summary.count}\t{summary.nested}\t-\t{name}\n")
    }
    :miss => text.add("miss\t{track}\t{row.start}\t{row.end}\t-\t-\t-\t-\t-\t-\n")
    :gap(lost) => {
      count = if lost is some(known) { "{known}" } else { "-" }
      text.add("gap\t{track}\t{row.start}\t{row.end}\t{row.end - row.start}\t-\t{count}\t-\t-\t-\n")
    }
    :turn(task, ticks) => {
      text.add("turn\t{track}\t{row.start}\t{row.end}\t{ticks}\t-\t-\t-\t-\t{task.label(names)}\n")
    }
    :turns(turns) => {
      place = "{track}\t{row.start}\t{row.end}"
      text.add("turns\t{place}\t{turns.ticks}\t-\t{turns.count}\t-\t-\t-\n")
      for share in turns.shares {
        name = share.task.label(names)
        text.add("share\t{place}\t{share.ticks}\t-\t{share.count}\t-\t-\t{name}\n")
      }
    }
    :total(ticks, own) => text.add("total\t{track}\t-\t-\t{ticks}\t{own}\t-\t-\t-\t-\n")
  }
}
