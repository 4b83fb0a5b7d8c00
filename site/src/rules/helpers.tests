// Shorthand that the tests of the rules share.
import time { Date }

pub fn march(day: Int) -> Date { Date.of(2026, 3, day) else panic("March has no such day") }
