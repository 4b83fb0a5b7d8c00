import test_tabs { BrowserTab, css }
import ../office { open_with }
import ../rules/bundle { Label }
import ../rules/helpers { amena, bilkis, hand_in, march, shirt, shirt_id, ticket, workshop }
import ../rules/register { Register }
import ../rules/style { Rate, Style }

with test_tabs

fn listed(tab: BrowserTab, section: Str) -> List<Text> {
  tab.texts(css("section[aria-label='{section}'] :is(.code, .stamp)"))
}

// On bundle 1, 20 collars are attached, but only 5 were claimed as made.
fn with_a_gap() -> Register {
  var register = workshop()
  hand_in(edit register, bilkis, ticket(2, 1))
  hand_in(edit register, amena, ticket(1, 1), pieces: 5)
  hand_in(edit register, amena, ticket(1, 2))
  hand_in(edit register, amena, ticket(1, 3), pieces: 20, day: 7)
  register
}

test "each kind of trouble is listed with what it holds back" {
  var register = with_a_gap(), style = shirt()
  hand_in(edit register, amena, ticket(2, 1), pieces: 10)
  hand_in(edit register, amena, ticket(2, 2))
  register.dispute(ticket(2, 2), register.bundles[2].ticket(2).entries[0].id, "Skipped stitches")
  style.remove_rate(3, march(1))
  style.set_rate(3, march(8), Rate { sewing: 3, repair: 1 })
  register.revise_style(shirt_id, style)

  tab = open_with(register, "/checks")
  expect listed(tab, "Claimed twice") == ["2-01", "Tk 68.00 held"]
  expect tab.texts(css(".share, figcaption"))
    == ["24", "10", "34 of 24 pieces, which is 10 too many"]
  expect listed(tab, "Never claimed") == ["1-01", "15 missing"]
  expect listed(tab, "In dispute") == ["2-02", "Tk 36.00 held"]
    and tab.is_visible("Skipped stitches")
  expect listed(tab, "No rate") == ["1-03", "Held"]
  expect tab.texts(css("nav .count")) == ["4"]
}

test "unclaimed work is credited to whoever usually sews it, on the day that it was needed" {
  // Amena has sewn more of an operation with the same number, but on another style.
  var register = with_a_gap(), apron = Style("AP-1", "Apron")
  apron.add_operation("Hem", march(1), Rate { sewing: 1, repair: 1 })
  apron_id = register.add_style(apron)
  register.cut_bundles(9, 1, apron_id, Label { pieces: 99, cut_on: march(1) })
  hand_in(edit register, amena, ticket(9, 1), pieces: 99)

  tab = open_with(register, "/checks")
  expect tab.texts(css(".reason")) == [
    "“Attach collar” is claimed for 20 pieces, and needs this step first. Ask Bilkis, who usually sews it.",
  ]
  tab.click("Credit 1-01")
  tab.click("Credit")
  expect tab.is_visible("Every ticket adds up") and tab.count(css("nav .count")) == 0
  tab.visit("/bundles/1")
  expect tab.texts(css(".claimants li"))[1] == "Bilkis 15 on 7 Mar"
}

test "a write-off adds to an earlier one, and both can be taken back" {
  var register = with_a_gap()
  register.write_off(ticket(1, 1), 4)
  tab = open_with(register, "/checks")
  expect listed(tab, "Never claimed") == ["1-01", "11 missing"]
  tab.click("Write off 1-01")
  expect tab.is_visible("Every ticket adds up")
  tab.visit("/bundles/1")
  tab.click("Open 1-01")
  expect tab.has_text(css("dialog"), "paid to nobody: 15 pieces.")
  tab.click("Take back the write-off")
  tab.visit("/checks")
  expect listed(tab, "Never claimed") == ["1-01", "15 missing"]
}
