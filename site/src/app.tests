import test_tabs { css, open_tab }
import ./office { record_as_paid, slip_rows, table_rows }

with test_tabs

const screens = [
  "/", "/checks", "/pay", "/pay/1?show=101", "/bundles", "/bundles/1014", "/styles", "/styles/1",
  "/workers",
]

test "the first screen sums up the sample's troubles, and its suggestion works" {
  tab = open_tab("/")
  expect tab.texts(css(".stats dd")) == ["Tk 19,265.50", "Tk 541.60", "2 tickets", "104 pieces"]
  expect tab.has_text(css(".blank"), "Try worker 108 with 1019-08, and then with 1018-07")
  tab.type("Worker", "108")
  for number in ["1019-08", "1018-07"] {
    tab.type("Ticket", number)
    tab.press("enter")
  }

  expect tab.texts(css(".stats dd")) == ["Tk 19,266.50", "Tk 739.60", "3 tickets", "104 pieces"]
}

// README.md gives these steps as its example.
test "a clerk goes from an empty register to a pay slip" {
  tab = open_tab("/")
  tab.click("Start my own register")
  tab.click("Replace")
  for place in ["Checks", "Pay", "Bundles", "Styles", "Workers", "Desk"] { tab.click(place) }

  tab.click("Describe a style")
  tab.click("New style")
  tab.type("Code", "AP-1")
  tab.type("Name", "Apron")
  tab.click("Add")
  tab.type("Operation", "Hem")
  tab.type("Taka a piece", "2.25")
  tab.click("Add")

  tab.click("Workers")
  tab.click("New worker")
  tab.type("Name", "Amena")
  tab.click("Add")
  tab.click("Desk")
  expect tab.count(css("li.done")) == 2

  tab.click("Set the daily minimum")
  tab.click("Set the minimum")
  tab.type("Taka a day", "480")
  tab.click("Set minimum")
  tab.click("Bundles")
  tab.click("Add bundles")
  tab.type("Pieces in a bundle", "50")
  tab.click("Add")

  tab.click("Desk")
  tab.type("Worker", "101")
  tab.type("Ticket", "1-1")
  expect tab.is_visible("50 pieces at Tk 2.25 earns Tk 112.50.")
  tab.click("Enter ticket")
  tab.click("Pay")
  expect table_rows(tab)
    == ["101 | Amena | 112.50 | – | 367.50 | – | – | – | 480.00 | – | – | – | –"]
  record_as_paid(tab)
  tab.click("Amena")
  expect slip_rows(tab)[1..]
    == ["1-01 Hem 50 2.25 112.50", "Top-up to the daily minimum of Tk 480.00 367.50"]
  expect tab.texts(css(".total dd")) == ["Tk 480.00"]
}

test "an address that leads nowhere says so" {
  tab = open_tab("/")
  for address in ["/nowhere", "/pay/0", "/pay/9", "/styles/9", "/bundles/0"] {
    tab.visit(address)
    expect tab.is_visible("Back to the ticket desk")
  }
}

test "every screen fits a phone" {
  set_time_limit(120s)
  tab = open_tab("/")
  tab.resize(360, 740)
  for address in screens {
    tab.visit(address)
    expect not tab.overflows_horizontally(css("html"))
  }
}

test "a printed slip has nothing around it" {
  tab = open_tab("/pay/1?show=101")
  around = ["Start my own register", "Cancel this run", "Print", "Backup"]
  expect around.all(it => tab.is_visible(it))
  tab.set_printing(true)
  expect tab.is_visible("Rahima Begum") and not around.any(it => tab.is_visible(it))
}

test "a clerk who presses things at random never breaks the page" {
  set_time_limit(120s)
  tab = open_tab(each("/", "/checks", "/pay", "/styles/1"))
  tab.run_random_steps(40)
}
