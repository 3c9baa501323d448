// The events of a trace, and how they're read from its lines.

// A moment on the traced system's clock, or a length of time.
pub type Ticks = Int where it >= 0

// A name's position in `Names`. A trace repeats a few names millions of times.
pub type Name = Size

pub type Action =
  | enter(function: Name, is_named: Bool)  // named by `--fold` (see policy.stet)
  | exit(Name)
  | switch(Name)
  | irq(Name)
  | iret(Name)
  | miss(Name)
  | lost(count: Int?)

pub data Event { at: Ticks, action: Action }

pub table Problem | message: Str {
  bad_tick        | "expected a tick from 0 to 9223372036854775807"
  out_of_order    | "the tick is earlier than the one before it"
  bad_action      | "expected enter, exit, switch, irq, iret, miss or lost after the tick"
  missing_name    | "expected a name after the event"
  bad_name        | "a name must be UTF-8, with no tabs or other control characters"
  bad_count       | "expected nothing after lost, or a count from 1 to 9223372036854775807"
}

pub type Names {
  positions: Map<List<u8>, Name> = Map(),
  texts: List<Text> = [],

  // What `--fold` names. Giving these positions in advance would renumber the JSON's tracks.
  fold: Set<List<u8>>,
  is_named: List<Bool> = [],  // for each position
}

pub fn Names.text(self, name: Name) -> Str { @texts[name] }

fn Names.intern(edit self, bytes: [u8]) -> Name {
  if @positions.get(bytes) is some(known) { return known }

  if bytes.is_empty() { fail Problem.missing_name }
  text = bytes.utf8() else fail Problem.bad_name
  if text.char_list().any(is_control) { fail Problem.bad_name }

  name = @texts.size
  @positions[bytes] = name
  @texts.push(text)
  @is_named.push(@fold.has(bytes))
  name
}

fn is_control(c: Char) -> Bool { Int(c) is 0..=0x1f | 0x7f..=0x9f }

pub type Parser { pub readonly names: Names, latest: Ticks = 0 }

pub fn Parser.new(fold: [List<u8>] = []) -> Parser {
  Parser { names: Names { fold: Set.of(fold) } }
}

// Returns none for a blank line or a comment.
pub fn Parser.parse(edit self, line: [u8]) -> Event? {
  content = line.trim()
  if content.is_empty() or content[0] == '#' { return none }

  (digits, after_tick) = first_word(content)
  at = digits.parse_digits(10) else fail Problem.bad_tick
  if at < @latest { fail Problem.out_of_order }

  (word, rest) = first_word(after_tick)
  action: Action = match word {
    "enter" => {
      function = @names.intern(rest)
      :enter(function, @names.is_named[function])
    }
    "exit" => :exit(@names.intern(rest))
    "switch" => :switch(@names.intern(rest))
    "irq" => :irq(@names.intern(rest))
    "iret" => :iret(@names.intern(rest))
    "miss" => :miss(@names.intern(rest))
    "lost" => :lost(parse_count(rest))
    else => fail Problem.bad_action
  }

  @latest = at
  Event { at, action }
}

const blank = ascii_set(" \t")

// Returns the first word, and what follows the blanks after it.
fn first_word(bytes: [u8]) -> ([u8], [u8]) {
  end = bytes.find_in(blank) else bytes.size
  (bytes[..end], bytes[bytes.skip(end, blank)..])
}

fn parse_count(digits: [u8]) -> Int? {
  if digits.is_empty() { return none }
  count = digits.parse_digits(10) else fail Problem.bad_count
  if count == 0 { fail Problem.bad_count }
  count
}
