fn parse_one(line: [u8]) -> Event? {
  var parser = Parser()
  parser.parse(line)
}

test "each kind of event is read" {
  expect parse_one("1 enter f") == Event { at: 1, action: :enter(0, false) }
  expect parse_one("2 exit f") == Event { at: 2, action: :exit(0) }
  expect parse_one("3 switch a") == Event { at: 3, action: :switch(0) }
  expect parse_one("4 irq timer") == Event { at: 4, action: :irq(0) }
  expect parse_one("5 iret timer") == Event { at: 5, action: :iret(0) }
  expect parse_one("6 miss a") == Event { at: 6, action: :miss(0) }
  expect parse_one("7 lost 12") == Event { at: 7, action: :lost(12) }
  expect parse_one("9223372036854775807 lost") == Event { at: Int.max_value(), action: :lost(none) }
}

test "blank lines and comments are skipped" {
  expect parse_one(each("", " \t", "# 1 enter f", "  #")) is none
}

test "a name is the rest of its line, and is stored once" {
  var parser = Parser()
  expect parser.parse(" 1\tswitch  Tmr Svc ") == Event { at: 1, action: :switch(0) }
  expect parser.parse("1 enter café") == Event { at: 1, action: :enter(1, false) }
  expect parser.parse("1 miss Tmr Svc") == Event { at: 1, action: :miss(0) }
  expect parser.names.text(0) == "Tmr Svc" and parser.names.text(1) == "café"
}

test "a damaged line is refused" {
  expect parse_one("{each("x", "-1", "+1", "1.5", "9223372036854775808")} exit f") fails :bad_tick
  expect parse_one(each("1", "1 call f", "1 Enter f")) fails :bad_action
  expect parse_one("1 enter ") fails :missing_name
  expect parse_one(each("1 enter a\tb", "1 enter \u{1b}[2J", "1 enter \u{9b}")) fails :bad_name
  expect parse_one(concat(["1 enter ", [u8(0xff)]])) fails :bad_name
  expect parse_one("1 lost {each("0", "-1", "many", "1 2")}") fails :bad_count
}

test "time never runs backward" {
  var parser = Parser()
  _ = parser.parse("5 enter f")
  expect parser.parse("4 exit f") fails :out_of_order
}
