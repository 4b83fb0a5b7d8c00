// A value that changes on given days, such as a piece rate or the daily minimum.
import json { Json }
import time { Date }

// Each value is in force from its own day until the day of the next one.
pub type Schedule<T> { pub readonly changes: Map<Date, T> = Map() }
pub Schedule<T: Json> is Json

pub fn Schedule.new<T>() -> Schedule<T> { Schedule {} }

// The day on which the value that's in force on `day` began.
pub fn Schedule.start_for(self, day: Date) -> Date? {
  claim (result is none) == (every from, _ in @changes { from > day })
  claim if result is some(start) {
    @changes.has(start)
      and start <= day
      and every from, _ in @changes { from <= start or from > day }
  }

  var latest: Date? = none
  for from, _ in @changes {
    if from <= day and (latest else from) <= from { latest = from }
  }

  latest
}

// The value in force on `day`, which is none before the first one begins.
pub fn Schedule.on<T: Copy + Equal>(self, day: Date) -> T? {
  claim (result is none) == (every from, _ in @changes { from > day })
  claim every from, value in @changes {
    is_superseded = any later, _ in @changes { from < later and later <= day }
    if from <= day and not is_superseded { result == value }
  }

  @changes[try @start_for(day)]
}

// A value that already begins on that day is replaced.
pub fn Schedule.set<T: Copy + Equal>(edit self, from: Date, take value: T) {
  claim @on(from) == value

  // A change never reaches back to the days before it.
  claim every day: Date {
    if day < from { @on(day) == (old self).on(day) }
  }

  // Nor does it reach past the next change.
  claim every day: Date {
    @on(day) == (old self).on(day)
      or (@on(day) == value and (old self).on(day) == (old self).on(from))
  }

  @changes[from] = value
}

pub fn Schedule.remove(edit self, from: Date) { _ = @changes.swap_remove(from) }

pub fn Schedule.newest_first<T: Copy>(self) -> List<(Date, T)> {
  @changes.keys().sorted().reversed().map(from => (from, @changes[from]))
}
