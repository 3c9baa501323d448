// The options that say what to fold, as the tests pass them around. The defaults fold nothing.
pub data Settings {
  brief: Int = 0,
  before: Int = 0,
  after: Int = 0,
  turns: Int = 0,
  slice: Int = 0,
  fold: List<Text> = [],
}

pub fn Settings.arguments(self) -> Text {
  "--brief {@brief} --before {@before} --after {@after} --turns {@turns} --slice {@slice}"
    + @fold.map(name => " --fold {name}").join("")
}

// The same options, for a clock that ticks this many times as fast.
pub fn Settings.scaled(self, scale: Int) -> Settings {
  Settings {
    brief: @brief * scale,
    before: @before * scale,
    after: @after * scale,
    turns: @turns * scale,
    slice: @slice * scale,
    fold: @fold,
  }
}
