// A made-up week in a small factory, which the page shows until the clerk starts her own register.
import time { Date }
import ./rules/bundle { Label }
import ./rules/register { HandIn, Register, Worker }
import ./rules/style { Rate, Style, Work }
import ./rules/ticket { TicketId }
import ./rules/units { Number, Pieces, Price, Taka }
import ./rules/wages { Shift }

// Each operation has one worker who usually sews it.
data Station { operation: Str, rate: Price, worker: Str, goes_into: Number? = none }

const shirt_line = [
  Station { operation: "Make collar", rate: 2.90, worker: "Rahima Begum", goes_into: 5 },
  Station { operation: "Make cuffs", rate: 2.60, worker: "Shirin Akter", goes_into: 7 },
  Station { operation: "Attach pocket", rate: 2.30, worker: "Moushumi Das" },
  Station { operation: "Join shoulders", rate: 2.45, worker: "Abdul Karim" },
  Station { operation: "Attach collar", rate: 3.20, worker: "Nasrin Sultana" },
  Station { operation: "Set sleeves", rate: 3.10, worker: "Jahanara Khatun" },
  Station { operation: "Attach cuffs", rate: 2.75, worker: "Sumon Mia" },
  Station { operation: "Hem and finish", rate: 2.50, worker: "Parvin Akter" },
]

const polo_line = [
  Station { operation: "Make placket", rate: 3.40, worker: "Taslima Khanam" },
  Station { operation: "Attach rib collar", rate: 3.10, worker: "Rubel Hossain" },
  Station { operation: "Sleeves and sides", rate: 3.60, worker: "Mitu Chakma" },
  Station { operation: "Cover-stitch hem", rate: 2.70, worker: "Salma Begum" },
]

const week = 5
const sizes = ["S", "M", "L", "XL", "M"]

// These tickets were sewn, but never handed in as a whole by their usual workers.
const left_out = [(1016, 4), (1019, 1), (1013, 6), (2009, 2)]

pub fn factory(today: Date) -> Register {
  build(today) catch refusal { panic("the sample breaks a rule: {refusal.name}") }
}

fn build(today: Date) -> Register {
  days = working_days_before(today)
  var register = Register()
  register.set_minimum(days[0], 480)

  var shirt = style_of("SH-204", "Oxford shirt", shirt_line, days[0])
  shirt.set_rate(5, days[3], Rate { sewing: 3.50, repair: 1.75 })
  polo = style_of("PL-118", "Piqué polo", polo_line, days[0])
  run_line(
    edit register,
    shirt,
    shirt_line,
    Plan { line: 1, color: "Sky blue", daily: 5, pieces: 40 },
    days,
  )
  run_line(
    edit register,
    polo,
    polo_line,
    Plan { line: 2, color: "Navy", daily: 3, pieces: 60 },
    days,
  )

  register.pay(days[1], days[2])
  add_troubles(edit register, days)
  register
}

// Friday is the day of rest.
fn working_days_before(today: Date) -> List<Date> {
  recent = List.filled_by(week + 2, back => today.plus_days(-1 - back) else today)
  recent.filter(day => day.weekday() != 5)[..week].reversed()
}

fn style_of(code: Str, name: Str, stations: [Station], from: Date) -> Style {
  var style = Style(code, name)
  for station in stations {
    repair = Taka(station.rate).div(2, :up)
    style.add_operation(station.operation, from, Rate { sewing: station.rate, repair })
  }

  for at, station in stations {
    style.describe_operation(at + 1, station.operation, station.goes_into)
  }

  style
}

data Plan { line: Int, color: Str, daily: Int, pieces: Pieces }

// Bundles go down the line one behind another, so the last of them are still on their way.
fn run_line(edit register: Register, style: Style, stations: [Station], plan: Plan, days: [Date]) {
  id = register.add_style(style)
  for at, station in stations {
    register.add_worker(plan.line * 100 + at + 1, Worker {
      name: station.worker,
      line: "Line {plan.line}",
    })
  }

  for place in 0..plan.daily * week + 1 {
    bundle = plan.line * 1000 + place + 1
    pieces = plan.pieces - (if place % 7 == 3 { 4 } else { 0 })
    cut_on = days[min(place / plan.daily, week - 1)]
    register.cut_bundles(bundle, 1, id, Label {
      pieces,
      cut_on,
      size: sizes[place % 5],
      color: plan.color,
    })

    for operation in 1..=stations.size {
      day = days.get((place + operation - 1) / plan.daily) else break
      if left_out.has((bundle, operation)) { continue }
      hand_in(edit register, plan.line * 100 + operation, (bundle, operation), pieces, day, :sewing)
    }
  }
}

fn add_troubles(edit register: Register, days: [Date]) {
  // One ticket is claimed twice, and another turns up again after it has been paid.
  hand_in(edit register, 107, (1014, 6), 40, days[3], :sewing)
  hand_in(edit register, 101, (1005, 3), 40, days[2], :sewing)

  // One bundle is shared fairly, and of another only a part is claimed.
  hand_in(edit register, 106, (1013, 6), 25, days[3], :sewing)
  hand_in(edit register, 104, (1013, 6), 15, days[3], :sewing)
  hand_in(edit register, 202, (2009, 2), 36, days[3], :sewing)

  hand_in(edit register, 105, (1008, 5), 6, days[3], :repair)
  hand_in(edit register, 204, (2006, 4), 12, days[4], :repair)
  disputed = register.bundles[2011].ticket(3).entries[0]
  register.dispute(
    TicketId { bundle: 2011, operation: 3 },
    disputed.id,
    "The supervisor counted 48 pieces",
  )

  // A new worker came in, but her machine wasn't ready.
  register.add_worker(205, Worker { name: "Shapla Rani", line: "Line 2" })
  register.mark_present(Shift { worker: 205, day: days[4] }, days[4])
}

fn hand_in(
  edit register: Register,
  worker: Number,
  on: (Int, Int),
  pieces: Pieces,
  day: Date,
  work: Work,
) {
  ticket = TicketId { bundle: on.0, operation: on.1 }
  register.hand_in(HandIn { ticket, worker, work, day, pieces }, day)
}

test "the sample can be built on every day of the week" {
  register = factory(Date.of(2026, 3, each(1..8)) else panic("that's a date"))
  expect register.lines().count(it => it.is_held()) == 4
  expect register.entries().all(it => it.day.weekday() != 5)
}
