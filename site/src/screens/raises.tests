// Raising a rate over work that has been paid, through the page.
import test_tabs { BrowserTab, css, open_tab }
import ../office {
  cash, correct_and_close, enter, go_to, is_rate_refused, open_rates, open_slip, open_ticket,
  open_with, pay, rates, record_as_paid, saved_register, set_rate,
}
import ../rules/helpers { amena, hand_in, march, shirt, shirt_id, ticket, workshop }

with test_tabs

fn agree_to(tab: BrowserTab, question: Str) {
  expect tab.is_visible(question)
  tab.click("Raise")
}

test "a raise is asked about, set against top-ups, and final once it's paid" {
  set_time_limit(5m)
  var register = workshop()
  register.set_minimum(march(1), 50)
  tab = open_with(register, "/")
  enter(tab, "101", ["1-01"])
  enter(tab, "101", ["2-01", "2-02"], day: 11)
  enter(tab, "102", ["3-01"], day: 5)
  expect pay(tab) == ["Amena | – | 134.00 | –", "Bilkis | – | 50.00 | –"]
  (paid, first_slip) = (saved_register(tab), open_slip(tab, 1))

  question = "Raise 2 paid claims by Tk 24.00?"
  open_rates(tab, "Make collar")
  set_rate(tab, "2.50", "2027-03-08")
  expect tab.is_visible(question)
  tab.press("escape")
  expect saved_register(tab) == paid
  tab.click("Set rate")
  agree_to(tab, question)
  open_rates(tab, "Make collar")
  tab.click("Remove the rate from 8 Mar 2027")
  expect saved_register(tab) == paid
  open_rates(tab, "Make collar")
  set_rate(tab, "2.50", "2027-03-08")
  agree_to(tab, question)

  expect pay(tab) == ["Amena | – | 22.00 | –"]
  expect open_slip(tab, 2) == [
    "Wed 10 Mar 2027 10.00",
    "1-01 Make collar, paid in run 1 24 2.00 → 2.50 12.00",
    "Less what this day was already paid as a top-up −2.00",
    "Thu 11 Mar 2027 12.00",
    "2-01 Make collar, paid in run 1 24 2.00 → 2.50 12.00",
  ]
  expect open_slip(tab, 1) == first_slip

  raised = saved_register(tab)
  open_rates(tab, "Make collar")
  set_rate(tab, "2.25", "2027-03-08")
  expect is_rate_refused(tab)
  open_rates(tab, "Make collar")
  tab.click("Remove the rate from 8 Mar 2027")
  expect is_rate_refused(tab) and saved_register(tab) == raised
}

test "arrears are on the corrected pieces, and recover a debt" {
  set_time_limit(5m)
  tab = open_with(workshop(), "/")
  enter(tab, "101", ["1-01"])
  enter(tab, "101", ["1-02"], pieces: "10", work: "Repair")
  expect pay(tab) == ["Amena | – | 55.50 | –"]
  correct_and_close(tab, "1-01", "18")
  correct_and_close(tab, "1-02", "4", work: "repair")
  open_rates(tab, "Make collar")
  set_rate(tab, "2.20", "2027-03-01")
  agree_to(tab, "Raise 1 paid claim by Tk 3.60?")
  enter(tab, "102", ["1-01"], day: 5, pieces: "6")

  go_to(tab, "Pay")
  tab.type("Work up to", "2027-03-05")
  tab.press("enter")
  record_as_paid(tab)
  expect cash(tab) == ["Amena | – | 0.00 | 12.90", "Bilkis | – | 13.20 | –"]
  expect open_slip(tab, 2) == [
    "Wed 10 Mar 2027 −12.90",
    "1-01 Make collar, paid in run 1 Wrong worker 24 → 18 2.00 → 2.20 −8.40",
    "1-02 Join shoulders (repair), paid in run 1 Wrong worker 10 → 4 0.75 −4.50",
  ]

  open_rates(tab, "Make collar")
  set_rate(tab, "3.00", "2027-03-01")
  agree_to(tab, "Raise 2 paid claims by Tk 19.20?")
  open_ticket(tab, "1-01")
  expect tab.texts(css(".history"))[..3] == [
    "Corrected from 24 to 18: Wrong worker (run 2)",
    "Raised from Tk 2.00 to 2.20 (run 2)",
    "Raised from Tk 2.20 to 3.00 (waiting for the next run)",
  ]
  tab.click("Close")
  expect pay(tab) == ["Amena | 12.90 | 1.50 | –", "Bilkis | – | 4.80 | –"]
}

test "removing a rate asks first too, if that raises paid claims" {
  var register = workshop(), style = shirt()
  style.enter_rate(4, march(3), 1.00, none)
  register.revise_style(shirt_id, style)
  hand_in(edit register, amena, ticket(1, 4))
  register.pay(march(5), march(5))
  tab = open_with(register, "/styles/1")
  tab.click("Rates for Hem")
  tab.click("Remove the rate from 3 Mar 2027")
  expect tab.is_visible("Raise 1 paid claim by Tk 6.00?")
  tab.click("Raise")
  expect rates(tab).size == 1
}

test "a raise isn't made if another tab pays more of its claims while the clerk is asked" {
  var register = workshop()
  hand_in(edit register, amena, ticket(1, 4))
  register.pay(march(5), march(5))
  hand_in(edit register, amena, ticket(2, 4))
  tab = open_with(register, "/styles/1")
  tab.click("Rates for Hem")
  set_rate(tab, "2", "2027-03-05")
  expect tab.is_visible("Raise 1 paid claim by Tk 18.00?")
  record_as_paid(open_tab("/pay"))
  tab.click("Raise")
  expect tab.has_text(css("body"), "The figures have just changed in another tab.")
  expect rates(tab).size == 1
}
