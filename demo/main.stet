// Plans a month of servicing for a building that's closed at weekends.
import time { Date }
import visits { Visit, Window }

data Machine { name: Text, window: Window }

fn march(day: Int) -> Int {
  date = Date.of(2027, 3, day) else panic("March has no day {day}")
  date.day_number()
}

fn machine(name: Str, first: Int, last: Int, needs: Size = 1) -> Machine {
  Machine { name, window: Window { first: march(first), last: march(last), needs } }
}

fn describe_leeway(visit: Visit) -> Text {
  if visit.is_booked { return "booked" }
  if visit.leeway.earliest == visit.day { return "can't move" }
  "as early as {Date.from_day_number(visit.leeway.earliest)}"
}

fn main() {
  machines = [
    machine("boiler", 1, 12),
    machine("lift", 8, 26, needs: 2),
    machine("fire alarm", 2, 5),
    machine("chiller", 6, 14),
    machine("generator", 20, 31),
    machine("roof fan", 13, 14),
  ]

  plan = visits.plan(
    machines.map(each_machine => each_machine.window),
    booked: [march(3)],
    unavailable: [6, 7, 13, 14, 20, 21, 27, 28].map(march),
  )

  for visit in plan.visits {
    names = visit.members.map(item => machines[item].name).join(", ")
    Console.print("{Date.from_day_number(visit.day)} ({describe_leeway(visit)}): {names}")
  }

  Console.print("{plan.added_count().with_noun("visit", "visits")} to book")
  for unserved in plan.unserved {
    days = unserved.available_days.with_noun("available day", "available days")
    Console.print("Can't serve the {machines[unserved.item].name}: its window has {days}")
  }
}
