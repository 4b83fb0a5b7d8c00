import test_tabs { BrowserTab, css }
import ../office { open_with, record_as_paid, scan, table_rows }
import ../rules/bundle { Label }
import ../rules/helpers { amena, bilkis, hand_in, march, shirt, shirt_id, ticket, workshop }
import ../rules/register { Register }
import ../rules/style { Rate, Style }
import ../rules/units { Pieces }

with test_tabs

fn listed(tab: BrowserTab, section: Str) -> List<Text> {
  tab.texts(css("section[aria-label='{section}'] :is(.code, .stamp)"))
}

// On bundle 1, 20 collars are attached, but only 5 were claimed as made.
fn with_a_gap() -> Register {
  var register = workshop()
  hand_in(edit register, bilkis, ticket(2, 1))
  hand_in(edit register, amena, ticket(1, 1), pieces: 5)
  hand_in(edit register, amena, ticket(1, 2))
  hand_in(edit register, amena, ticket(1, 3), pieces: 20, day: 7)
  register
}

test "each kind of trouble is listed with what it holds back" {
  var register = with_a_gap(), style = shirt()
  hand_in(edit register, amena, ticket(2, 1), pieces: 10)
  hand_in(edit register, amena, ticket(2, 2))
  register.dispute(ticket(2, 2), register.bundles[2].ticket(2).entries[0].id, "Skipped stitches")
  style.remove_rate(3, march(1))
  style.set_rate(3, march(8), Rate { sewing: 3, repair: 1 })
  register.revise_style(shirt_id, style)

  tab = open_with(register, "/checks")
  expect listed(tab, "Claimed twice") == ["2-01", "Tk 68.00 held"]
  expect tab.texts(css(".share, figcaption"))
    == ["24", "10", "34 of 24 pieces, which is 10 too many"]
  expect listed(tab, "Never claimed") == ["1-01", "15 missing"]
  expect listed(tab, "In dispute") == ["2-02", "Tk 36.00 held"]
    and tab.is_visible("Skipped stitches")
  expect listed(tab, "No rate") == ["1-03", "Held"]
  expect tab.texts(css("nav .count")) == ["4"]
}

test "unclaimed work is credited to whoever usually sews it, on the day that it was needed" {
  // Amena has sewn more of an operation with the same number, but on another style.
  var register = with_a_gap(), apron = Style("AP-1", "Apron")
  apron.add_operation("Hem", march(1), Rate { sewing: 1, repair: 1 })
  apron_id = register.add_style(apron)
  register.cut_bundles(9, 1, apron_id, Label { pieces: 99, cut_on: march(1) })
  hand_in(edit register, amena, ticket(9, 1), pieces: 99)

  tab = open_with(register, "/checks")
  expect tab.texts(css(".reason")) == [
    "“Attach collar” is claimed for 20 pieces, and needs this step first. Ask Bilkis, who usually sews it.",
  ]
  tab.click("Credit 1-01")
  tab.click("Credit")
  expect tab.is_visible("Every ticket adds up") and tab.count(css("nav .count")) == 0
  tab.visit("/bundles/1")
  expect tab.texts(css(".claimants li"))[1] == "Bilkis 15 on 7 Mar"
}

test "a write-off adds to an earlier one, and both can be taken back" {
  var register = with_a_gap()
  register.write_off(ticket(1, 1), 4)
  tab = open_with(register, "/checks")
  expect listed(tab, "Never claimed") == ["1-01", "11 missing"]
  tab.click("Write off 1-01")
  expect tab.is_visible("Every ticket adds up")
  tab.visit("/bundles/1")
  tab.click("Open 1-01")
  expect tab.has_text(css("dialog"), "paid to nobody: 15 pieces.")
  tab.click("Take back the write-off")
  tab.visit("/checks")
  expect listed(tab, "Never claimed") == ["1-01", "15 missing"]
}

// Amena has attached this many collars on bundle 1, and the clerk has written off their making.
fn open_written_off(pieces: Pieces) -> BrowserTab {
  var register = workshop()
  hand_in(edit register, amena, ticket(1, 3), pieces: pieces)
  tab = open_with(register, "/checks")
  tab.click("Write off 1-01")
  tab.click("Desk")
  tab.type("Worker", "102")
  tab
}

test "a ticket that was written off is held when it's handed in, until that's taken back" {
  tab = open_written_off(24)
  tab.type("Ticket", "1-01")
  expect tab.has_text(css(".forecast"), "This ticket has no pieces left.")
  tab.press("enter")
  expect tab.is_visible("Ticket 1-01 is held: more is claimed than the bundle has.")
  tab.visit("/checks")
  expect listed(tab, "Claimed twice") == ["1-01", "Tk 48.00 held"]
  expect tab.texts(css("[aria-label='Claimed twice'] :is(figcaption, .claimants li)"))
    == ["48 of 24 pieces, which is 24 too many", "Bilkis 24 on 20 Mar", "Written off 24"]

  tab.click("Pay")
  record_as_paid(tab)
  expect table_rows(tab) == [
    "101 | Amena | 72.00 | – | – | – | – | – | 72.00 | – | – | – | –",
    "102 | Bilkis | – | – | – | – | – | – | 0.00 | – | – | – | 48.00",
  ]
  tab.visit("/checks")
  tab.click("Settle 1-01")
  tab.click("Take back the write-off")
  tab.visit("/pay")
  record_as_paid(tab)
  expect table_rows(tab) == ["102 | Bilkis | 48.00 | – | – | – | – | – | 48.00 | – | – | – | –"]
}

test "sewing is settled within what a write-off leaves, and a repair doesn't wait for that" {
  tab = open_written_off(10)
  tab.type("Pieces", "15")
  tab.type("Ticket", "1-01")
  expect tab.has_text(css(".forecast"), "room for only 14 pieces")
  tab.press("enter")
  tab.type("Pieces", "5")
  tab.click("Repair")
  scan(tab, "1-01")
  tab.visit("/checks")
  tab.click("Settle 1-01")
  expect tab.texts(css("dialog .stamp")) == ["Overclaimed", "To be paid"]
  expect tab.texts(css("dialog figcaption")) == ["25 of 24 pieces, which is 1 too many"]
  tab.click("Settle")
  expect tab.is_visible("That still adds up to more pieces than the bundle has.")
  tab.click(css("dialog li:first-child [aria-label='More for Bilkis']"))
  tab.click("Allow only this claim")
  expect tab.value(css("dialog li:first-child input")) == "14"
  tab.click("Settle")
  tab.visit("/pay?show=102")
  expect tab.texts(css(".totals dd")) == ["28.00", "2.50", "0.00", "Tk 30.50"]
}
