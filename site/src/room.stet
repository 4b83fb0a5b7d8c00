// How much room the register has in the browser.
import browser

pub port Disk {
  // The bytes that the browser will still let this site store, if it says.
  free_bytes() within 10s -> known(Int) | unknown
}

pub data BrowserDisk {}

pub BrowserDisk is Disk {
  fn free_bytes(self) -> Disk.free_bytes {
    if not window.is_secure_context { return :unknown }
    estimate = await navigator.storage.estimate() catch _ { return :unknown }
    (some(quota), some(usage)) = (estimate.quota, estimate.usage) else return :unknown
    :known((quota - usage).to_int() else return :unknown)
  }
}

// The register is read and written whole, and this is the most that the page is known to manage.
const max_bytes = 100_000_000

// A register this small is taken to fit in any browser.
const small_bytes = 1_000_000

// A save needs room for the new copy beside the old one.
fn limit(size: Int, free: Int?) -> Int { min(max_bytes, (size + (free else return max_bytes)) / 2) }

fn is_near_limit(size: Int, free: Int?) -> Bool { size > limit(size, free) / 5 * 4 }

pub fn is_running_out(file: File?) -> Bool {
  size = Files.size(file else return false)
  if size <= small_bytes { return false }
  is_near_limit(size, if await Disk.free_bytes() is :known(free) { free } else { none })
}

test "the warning comes past 80 MB, or sooner if the browser has less to give" {
  for free in [none, some(120_000_000), some(10_000_000_000)] {
    expect not is_near_limit(80_000_000, free) and is_near_limit(80_000_001, free)
  }

  expect not is_near_limit(20_000_000, 30_000_000) and is_near_limit(20_000_000, 29_000_000)
}
