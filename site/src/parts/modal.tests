import test_tabs { BrowserTab, css }
import ../office { open_with, put_on_shelf, saved_register }
import ../rules/helpers {
  amena, bilkis, claim_of, correct, hand_in, march, owing_48, repay, shirt, shirt_id, ticket,
}
import ../rules/register { Register }
import ../rules/style { Rate }
import ../rules/units { Taka }

with test_tabs

// It has one of everything that a dialog can remove, withdraw or release.
fn crowded(repaid: Taka) -> Register {
  var register = owing_48(), style = shirt()
  style.set_rate(1, march(15), Rate { sewing: 2.50, repair: 0.50 })
  register.revise_style(shirt_id, style)
  for operation in 1..=4 { hand_in(edit register, bilkis, ticket(3, operation)) }
  register.pay(march(20), march(20))
  hand_in(edit register, amena, ticket(1, 2), day: 6)
  register.set_minimum(march(6), 100)
  register.pay(march(20), march(20))
  correct(edit register, ticket(1, 2), 20)
  repay(edit register, repaid)
  hand_in(edit register, bilkis, ticket(1, 3))
  register.dispute(ticket(1, 3), claim_of(register, bilkis, ticket(1, 3)).id, "Short")
  register.write_off(ticket(1, 2), 4)
  register
}

// The name of each button that Tab reaches, within that part of the page.
fn buttons_in(tab: BrowserTab, part: Str) -> List<Text> {
  var names = Set<Text>()
  for _ in 0..tab.count(css("a, button, input, select")) + 2 {
    tab.press("tab")
    if tab.count(css("{part} button:focus")) == 1 { names.add(tab.name_of(css(":focus"))) }
  }

  names.keys()
}

// `first` is a button that's clicked beforehand, and `dialogs` is how many buttons then open one.
table Place | address: Str | first: Str? | repaid: Taka | dialogs: Int {
  desk      | "/"          | none        | 20           | 7
  checks    | "/checks"    | none        | 20           | 2
  pay       | "/pay"       | none        | 20           | 2
  paid      | "/pay/4"     | none        | 20           | 1
  bundles   | "/bundles"   | none        | 20           | 1
  sewn      | "/bundles/1" | none        | 20           | 5
  unsewn    | "/bundles/2" | none        | 20           | 5
  styles    | "/styles"    | none        | 20           | 1
  style     | "/styles/1"  | none        | 20           | 9
  owing     | "/workers"   | none        | 20           | 4
  paid_up   | "/workers"   | none        | 48           | 4
  backup    | "/styles"    | "Backup"    | 20           | 3
}

test "whichever button opens a dialog, the focus starts in a field, or where Enter changes nothing" {
  set_time_limit(300s)
  place = each(Place.all)
  register = crowded(place.repaid)
  tab = open_with(register, place.address)
  if place.first is some(button) { tab.click(button) }
  (part, already_open) =
    (if place.first is none { "main" } else { "dialog" }, tab.count(css("dialog")))
  var opened = 0
  for name in buttons_in(tab, part) {
    tab.click(name)
    if tab.count(css("dialog")) > already_open {
      opened += 1
      if tab.count(css("dialog :is(input, select):focus")) == 0 { tab.press("enter") }
      expect saved_register(tab) == register
    }

    put_on_shelf(tab, register)
    tab.visit(place.address)
    if place.first is some(button) { tab.click(button) }
  }

  expect opened == place.dialogs
}
