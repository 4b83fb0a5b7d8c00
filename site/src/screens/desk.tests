import test_tabs { BrowserTab, css, wait }
import ../office { choose_at_desk, draft, listed, open_with, saved_register, scan }
import ../rules/helpers { amena, bilkis, hand_in, march, shirt, shirt_id, ticket, workshop }
import ../rules/register { Worker }
import ../rules/style { Rate }
import ../rules/units { Number }

with test_tabs

fn open_desk(worker: Str) -> BrowserTab {
  var register = workshop()
  register.set_minimum(march(1), 100)
  hand_in(edit register, bilkis, ticket(2, 1), pieces: 10, day: 20)
  tab = open_with(register, "/")
  choose_at_desk(tab, worker)
  tab
}

fn enter(tab: BrowserTab, number: Str) {
  tab.type("Ticket", number)
  tab.press("enter")
}

fn claims(tab: BrowserTab) -> List<Text> { tab.texts(css(".claims li")) }

test "tickets are entered one after another from the keyboard, and add up toward the minimum" {
  tab = open_desk("ame")
  expect tab.value("Worker") == "101 Amena" and tab.is_focused("Ticket")
  tab.type("Ticket", "1-3")
  expect tab.is_visible("24 pieces at Tk 3.00 earns Tk 72.00.")
  tab.press("enter")
  expect tab.value("Ticket") == "" and tab.is_focused("Ticket")
  expect tab.is_visible("Tk 28.00 short of the Tk 100.00 minimum.")
  expect tab.attribute(css(".tape .filled"), "style")?.contains("57%") == true
  enter(tab, "1-04")
  expect claims(tab) == ["1-04 Hem 24 pieces 30.00", "1-03 Attach collar 24 pieces 72.00"]
  expect tab.texts(css(".earned")) == ["Tk 102.00"]
    and tab.is_visible("The Tk 100.00 minimum is met.")
}

test "a ticket that someone else has part of is held if it's claimed whole, but not if it's shared" {
  tab = open_desk("101")
  tab.type("Ticket", "2-1")
  expect tab.has_text(css(".forecast"), "room for only 14 pieces")
  tab.press("enter")
  expect claims(tab) == ["2-01 Make collar 24 pieces Overclaimed 48.00"]
  expect tab.is_visible("Ticket 2-01 is held: more is claimed than the bundle has.")
  expect tab.is_visible("Tk 100.00 short of the Tk 100.00 minimum. Tk 48.00 is held.")
  tab.click("Undo")
  tab.type("Pieces", "14")
  enter(tab, "2-1")
  expect claims(tab) == ["2-01 Make collar 14 pieces 28.00"] and tab.value("Pieces") == ""
}

test "a repair needs its pieces, pays its own rate, and is held if it's entered twice" {
  tab = open_desk("101")
  tab.click("Repair")
  enter(tab, "2-1")
  expect tab.is_visible("Enter how many pieces were repaired.")
  tab.type("Pieces", "20")
  tab.type("Ticket", "2-1")
  tab.click("Enter ticket")
  expect tab.attribute("Sewing", "aria-pressed") == "true"
  tab.click("Repair")
  tab.type("Pieces", "20")
  tab.type("Ticket", "2-1")
  expect tab.has_text(css(".forecast"), "already been entered")
  tab.press("enter")
  expect claims(tab) == [
    "2-01 Make collar (repair) 20 pieces Disputed 10.00",
    "2-01 Make collar (repair) 20 pieces 10.00",
  ]
}

test "a wrong worker, ticket, count or day enters nothing, and says why" {
  tab = open_desk("101")
  enter(tab, "1-9")
  expect tab.is_visible("There's no ticket “1-9”.")
  tab.type("Day of the work", "2027-02-28")
  tab.type("Ticket", "1-1")
  expect tab.texts(css(".forecast")) == ["Work can't be dated before its bundle was cut."]
  tab.press("enter")
  expect tab.texts(css(".refused .reason"))[0] == "Work can't be dated before its bundle was cut."
  tab.type("Day of the work", "2027-03-20")
  tab.type("Worker", "101 Amen")
  enter(tab, "1-1")
  expect tab.is_visible("Choose a worker first.")
  tab.type("Worker", "101")
  tab.type("Pieces", "1o")
  enter(tab, "1-1")
  expect tab.is_visible("Enter from 1 to 9,999 pieces.")
  tab.reload()
  expect claims(tab) == ["2-01 Make collar Bilkis · 20 Mar · 10 pieces 20.00"]
}

test "a desk that's left overnight moves on to the new day" {
  tab = open_desk("101")
  wait(24h)
  expect tab.value("Day of the work") == "2027-03-21" and tab.value("Worker") == ""
}

test "an earlier day shows its own tickets, paid or not, and its own rate and minimum" {
  var register = workshop(), style = shirt()
  style.set_rate(1, march(5), Rate { sewing: 2.50, repair: 1 })
  style.set_rate(1, march(6), Rate { sewing: 4, repair: 1 })
  register.revise_style(shirt_id, style)
  register.set_minimum(march(1), 72)
  register.set_minimum(march(6), 100)
  hand_in(edit register, amena, ticket(1, 3), day: 5)
  hand_in(edit register, amena, ticket(1, 4), day: 6)
  register.pay(march(5), march(6))

  tab = open_with(register, "/")
  tab.type("Worker", "101")
  tab.type("Day of the work", "2027-03-05")
  tab.type("Ticket", "1-1")
  expect claims(tab) == ["1-03 Attach collar 24 pieces Paid 72.00"]
  expect tab.is_visible("The Tk 72.00 minimum is met.")
  expect tab.is_visible("24 pieces at Tk 2.50 earns Tk 60.00.")
}

test "a whole card number or name chooses its own worker, or nobody" {
  var register = workshop()
  for card in [amena, bilkis] { register.remove_worker(card) }
  for (card, name) in [
    (1, "Rahima 2"), (2, "Salma"), (7, "Amena"), (106, "Sabina"), (107, "Bina"), (108, "Rina"),
    (109, "Rina"),
  ] {
    register.add_worker(card, Worker { name })
  }

  tab = open_with(register, "/")
  for (typed, chosen) in [
    ("2", "2 Salma"), ("07", "7 Amena"), ("bina", "107 Bina"), ("sab", "106 Sabina"),
  ] {
    choose_at_desk(tab, typed)
    expect tab.value("Worker") == chosen and tab.is_focused("Ticket")
  }

  for typed in ["10", "Rina"] {
    choose_at_desk(tab, typed)
    scan(tab, "1-01")
  }

  expect tab.texts(css(".refused li")) == List.filled(2, "1-01 Choose a worker first.")
  tab.type("Worker", "Rina")
  tab.click(css("[role=option]", text: "109 Rina"))
  scan(tab, "1-01")
  expect saved_register(tab).lines().map(it => it.entry.worker) == [109]
  expect tab.texts(css(".earned")) == ["Tk 48.00"]
}

// Most of these cards and names are inside another. Beside each name is another way to type it.
const cards: List<Number> = [1, 2, 7, 12, 70, 107, 700, 701, 1007, 2107]

const names: List<(Text, Text)> = [
  ("Rahima 2", "rahima 2"),
  ("Rahima 27", " RAHIMA 27 "),
  ("Sabina", "sABINA"),
  ("Bina", "bina"),
  ("Karina", "KARINA"),
  ("Rina", "rina"),
  ("RINA", "rina"),
  ("Nur-Jahan", "nur-jahan"),
  ("Nur-Jahan", "nur-jahan"),
  ("রহিমা ২", "রহিমা ২"),
]

// Types that and Enter, scans a ticket, and returns whose it became before it's undone.
fn ticket_goes_to(tab: BrowserTab, typed: Str) -> Number? {
  choose_at_desk(tab, typed)
  scan(tab, "1-01")
  if saved_register(tab).lines() is [line] {
    tab.click("Undo")
    return line.entry.worker
  }

  expect listed(tab) == ["1-01"]
  tab.click("Dismiss 1-01")
  none
}

test "whoever has which card, a ticket goes to the one worker who was typed in full, or nobody" {
  set_time_limit(300s)
  turn = each(0, 3, 5, 8)
  var register = workshop()
  for card in [amena, bilkis] { register.remove_worker(card) }
  roster = List.filled_by(cards.size, at => (cards[at], names[(at + turn) % names.size]))
  for (card, (name, _)) in roster { register.add_worker(card, Worker { name }) }
  tab = open_with(register, "/")
  for (card, (name, retyped)) in roster {
    for typed in ["{card}", "0{card}", "0{card} {name}"] {
      expect ticket_goes_to(tab, typed) == card
    }

    is_shared = roster.count(it => it.1.1 == retyped) > 1
    expect ticket_goes_to(tab, retyped) == if is_shared { none } else { some(card) }
  }

  for typed in ["0", "00", "10", "21", "27", "১০", "9999999"] {
    expect ticket_goes_to(tab, typed) is none
  }
}

test "the arrows pick anyone in the list, and a whole name needs no Enter" {
  var register = workshop()
  for (card, name) in [
    (103, "Karina"), (104, "Rina"), (105, "Rina"), (106, "Sabina"), (107, "Bina"),
  ] {
    register.add_worker(card, Worker { name })
  }

  tab = open_with(register, "/")
  for (typed, chosen) in [("Rina", "104 Rina"), ("10", "101 Amena"), ("Bina", "106 Sabina")] {
    tab.type("Worker", typed)
    for key in ["down", "enter"] { tab.press(key) }
    expect tab.value("Worker") == chosen
  }

  tab.type("Worker", "bina")
  tab.focus("Ticket")
  scan(tab, "1-01")
  expect saved_register(tab).lines().map(it => it.entry.worker) == [107]
}

test "the list of workers stops at 50, and has a whole match first" {
  var register = workshop()
  for card in [amena, bilkis] { register.remove_worker(card) }
  register.add_worker(7, Worker { name: "Amena" })
  register.add_worker(900, Worker { name: "Work" })
  for card in 101..=160 { register.add_worker(card, Worker { name: "Worker {card}" }) }

  tab = open_with(register, "/")
  tab.type("Worker", "work")
  expect tab.texts(css("[role=option]"))
    == ["900 Work"] + List.filled_by(49, at => "{101 + at} Worker {101 + at}")
  tab.press("enter")
  expect tab.value("Worker") == "900 Work"
  choose_at_desk(tab, "০৭")
  expect tab.value("Worker") == "7 Amena"
}

test "before a ticket is entered, the desk says what it earns, or why it will be held" {
  var register = workshop(), style = shirt()
  style.remove_rate(4, march(1))
  style.set_rate(4, march(15), Rate { sewing: 1.25, repair: 0.25 })
  register.revise_style(shirt_id, style)

  tab = open_with(register, "/")
  tab.type("Worker", "101")
  for (number, pieces, day, said) in [
    ("1-01", "১০", 20, "10 pieces at Tk 2.00 earns Tk 20.00."),
    ("1-01", "10", 20, "The same claim has already been entered, so this one will be held."),
    (
      "1-01",
      "",
      20,
      "This ticket has room for only 4 pieces. Entering it holds the ticket until you settle it.",
    ),
    ("1-04", "", 10, "There's no rate for that day, so this will be held until there is."),
  ] {
    tab.type("Day of the work", "{march(day)}")
    tab.type("Pieces", pieces)
    tab.type("Ticket", number)
    expect tab.texts(css(".forecast")) == [said]
    tab.press("enter")
  }

  expect saved_register(tab).entries().size == 4 and draft(tab) == "Tk 0.00"
}
