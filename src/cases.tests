// Generates traces, and options to thin them with.
import random
import ./model { Line, Model }
import ./settings { Settings }

pub type Few = Int where 0 <= it <= 12
pub type Length = Int where 0 <= it <= 150
pub type NameCount = Int where 0 <= it <= 3

// Out of every hundred lines, `damage` are of any kind at all, whether or not that makes sense.
// If it `is_busy`, half of the rest are switches, so that turns come in runs.
pub data Case {
  seed: u64,
  length: Length,
  damage: Few,
  is_busy: Bool,
  brief: Few,
  before: Few,
  after: Few,
  turns: Few,
  slice: Few,
  named: NameCount,  // how many of the three functions `--fold` names
}

const words: List<Text> = ["enter", "exit", "switch", "irq", "iret", "miss", "lost"]

pub fn Case.lines(self) -> List<Line> {
  var rng = random.new(@seed), lines = List<Line>(), at = rng.below(3)
  var task = "", interrupts = List<Text>(), stacks = Map<Text, List<Text>>()
  for _ in 0..@length {
    at += rng.below(3)
    name = "{1 + rng.below(3)}"  // This also does for a count of lost events.
    if rng.below(100) < @damage {
      word = words[rng.below(words.size)]
      is_uncounted = word == "lost" and name == "3"
      lines.push(Line { at, word, name: if is_uncounted { "" } else { name } })
      continue
    }

    edit stack =
      stacks.get_or_insert(if interrupts.last() is some(irq) { "irq{irq}" } else { task }, [])
    roll = rng.below(100)
    if roll < 2 {
      lines.push(Line { at, word: "miss", name })
    } else if roll < 12 or (@is_busy and rng.below(2) == 0) {
      task = name
      lines.push(Line { at, word: "switch", name })
    } else if roll < 18 and not interrupts.has(name) {
      interrupts.push(name)
      lines.push(Line { at, word: "irq", name })
    } else if roll >= 45 and stack.pop() is some(callee) {
      lines.push(Line { at, word: "exit", name: callee })
    } else if roll >= 45 and interrupts.pop() is some(irq) {
      lines.push(Line { at, word: "iret", name: irq })
    } else {
      stack.push(name)
      lines.push(Line { at, word: "enter", name })
    }
  }

  lines
}

// The same events by a clock that moves in steps, so that many spans tie.
pub fn Case.coarse_lines(self) -> List<Line> {
  step = 2 + Int(@seed % 15)
  @lines().map(line => Line { ..line, at: line.at / step * step })
}

pub fn Case.settings(self) -> Settings {
  Case { brief, before, after, turns, slice, named, .. } = self
  Settings { brief, before, after, turns, slice, fold: List.filled_by(named, i => "{i + 1}") }
}

pub fn Case.model(self) -> Model { Model(@lines(), @settings()) }

// Has a test try the case with `turns`, `slice` and `named` each on and off.
pub fn Case.with_each_option(self) -> Case {
  Case { ..self, turns: each(0, @turns), slice: each(0, @slice), named: each(0, @named) }
}

pub fn Case.text(self, separator: Str) -> Text { text_of(@lines(), separator) }

pub fn text_of(lines: [Line], separator: Str) -> Text {
  lines.map(line => "{line.at} {line.word} {line.name}").join(separator)
}

// Long cases that are the same in every run, so that a test can say what they have to reach.
pub fn fixed_cases() -> List<Case> {
  quiet = List.filled_by(10, seed => Case {
    seed: u64(seed),
    length: 150,
    damage: 5,
    is_busy: false,
    brief: 6,
    before: 3,
    after: 3,
    turns: 0,
    slice: 0,
    named: 0,
  })

  quiet
    + quiet[..3].map(case => Case { ..case, is_busy: true, turns: 6, slice: 12 })
    + quiet[..3].map(case => Case { ..case, brief: 0, named: 1 })
}
