import test_tabs { BrowserTab, css }
import ../office { open_with, put_on_shelf, saved_register }
import ../rules/helpers { crowded }
import ../rules/units { Taka }

with test_tabs

// The name of each button that Tab reaches, within that part of the page.
fn buttons_in(tab: BrowserTab, part: Str) -> List<Text> {
  var names = Set<Text>()
  for _ in 0..tab.count(css("a, button, input, select")) + 2 {
    tab.press("tab")
    if tab.count(css("{part} button:focus")) == 1 { names.add(tab.name_of(css(":focus"))) }
  }

  names.keys()
}

// `first` is a button that's clicked beforehand, and `dialogs` is how many buttons then open one.
table Place | address: Str | first: Str? | repaid: Taka | dialogs: Int {
  desk      | "/"          | none        | 20           | 7
  checks    | "/checks"    | none        | 20           | 2
  pay       | "/pay"       | none        | 20           | 2
  paid      | "/pay/4"     | none        | 20           | 1
  bundles   | "/bundles"   | none        | 20           | 1
  sewn      | "/bundles/1" | none        | 20           | 5
  unsewn    | "/bundles/2" | none        | 20           | 5
  styles    | "/styles"    | none        | 20           | 1
  style     | "/styles/1"  | none        | 20           | 9
  owing     | "/workers"   | none        | 20           | 4
  paid_up   | "/workers"   | none        | 48           | 4
  backup    | "/styles"    | "Backup"    | 20           | 3
}

test "whichever button opens a dialog, the focus starts in a field, or where Enter changes nothing" {
  set_time_limit(300s)
  place = each(Place.all)
  register = crowded(place.repaid)
  tab = open_with(register, place.address)
  if place.first is some(button) { tab.click(button) }
  (part, already_open) =
    (if place.first is none { "main" } else { "dialog" }, tab.count(css("dialog")))
  var opened = 0
  for name in buttons_in(tab, part) {
    tab.click(name)
    if tab.count(css("dialog")) > already_open {
      opened += 1
      if tab.count(css("dialog :is(input, select):focus")) == 0 { tab.press("enter") }
      expect saved_register(tab) == register
    }

    put_on_shelf(tab, register)
    tab.visit(place.address)
    if place.first is some(button) { tab.click(button) }
  }

  expect opened == place.dialogs
}
