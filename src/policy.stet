// Decides which calls may be folded.
import ./trace { Ticks }

pub data Policy {
  brief: Ticks,  // a call is brief if it runs for fewer ticks than this
}

pub fn Policy.is_brief(self, ticks: Ticks) -> Bool { ticks < @brief }
