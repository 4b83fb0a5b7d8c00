// Shorthand that the tests of the rules share.
import time { Date }
import ./style { Rate, Style }

pub fn march(day: Int) -> Date { Date.of(2026, 3, day) else panic("March has no such day") }

// The collar (1) and the body (2) are made apart, joined (3), and then hemmed (4).
pub fn shirt() -> Style {
  var style = Style("SH-1", "Shirt")
  style.add_operation("Make collar", march(1), Rate { sewing: 2.00, repair: 0.50 })
  style.add_operation("Join shoulders", march(1), Rate { sewing: 1.50, repair: 0.75 })
  style.add_operation("Attach collar", march(1), Rate { sewing: 3.00, repair: 1.00 })
  style.add_operation("Hem", march(1), Rate { sewing: 1.25, repair: 0.25 })
  style.describe_operation(1, "Make collar", 3)
  style
}
