import test_tabs { BrowserTab, css, open_tab, role }
import ../office { open_with }
import ../rules/helpers { amena, hand_in, march, ticket, workshop }

with test_tabs

fn restore(tab: BrowserTab, contents: Str) {
  tab.add_file("backup.json", "application/json", contents.bytes)
  tab.type(css("input[type=file]"), "backup.json")
}

test "a backup carries the register to another browser, unless its payments have been tampered with" {
  var register = workshop()
  hand_in(edit register, amena, ticket(1, 3))
  register.pay(march(5), march(5))
  office = open_with(register, "/")
  office.click("Backup")
  office.click("Download a backup")
  backup = office.downloads()[0].text()

  home = open_tab("/", browser: "home")
  home.click("Backup")
  for damaged in [
    "\{}",
    backup.replace(`"pieces":24`, `"pieces":20`),
    backup.replace(`"rate":3.00`, `"rate":4.00`),
  ] {
    restore(home, damaged)
    expect home.has_text(role(:alert), "Nothing was changed.") and not home.is_visible("Replace")
  }

  restore(home, backup)
  home.click("Replace")
  expect home.texts(css(".claims li"))
    == ["1-03 Attach collar Amena · 5 Mar · 24 pieces Paid 72.00"]
  expect not home.is_visible("Start my own register")
}

test "a save that fails is announced, and the backup has the change" {
  tab = open_with(workshop(), "/workers")
  tab.set_storage_full(true)
  tab.click("Present: Amena on 18 Mar")
  expect tab.has_text(role(:alert), "couldn't save your last change")
  tab.click("Download a backup")
  expect tab.downloads()[0].text().contains("2027-03-18")
}

test "a register that can't be read isn't passed off as the sample" {
  tab = open_tab("/")
  tab.store(:unsent, book.storage_key, "half a register")
  tab.reload()
  tab.click("Download the damaged copy")
  expect tab.downloads()[0].text() == "half a register"
}

test "old bundles are backed up before they're cleared out, and their run keeps its total" {
  var register = workshop()
  for operation in 1..=4 { hand_in(edit register, amena, ticket(1, operation)) }
  register.pay(march(5), march(5))
  hand_in(edit register, amena, ticket(2, 1), day: 6)
  register.pay(march(6), march(6))
  tab = open_with(register, "/bundles")
  tab.click("Backup")
  tab.click("clear out old bundles")
  tab.click("Back up and clear out")
  expect json.decode<Saved>(tab.downloads()[0].text()).register == register
  tab.click("Close")
  expect tab.texts(css(".row-link")) == ["3", "2"]
  tab.click("Pay")
  expect tab.texts(css("[aria-label='Earlier runs'] strong")) == ["Tk 48.00", "Tk 186.00"]
  tab.click("Pay run 1")
  expect tab.has_text(css("main"), "this run's slips are in the backup")
}
