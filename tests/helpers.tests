// Short ways to write a window, and to read a plan, for the tests that spell out their answers.
import visits { Plan, Visit, Window }

pub fn window(first: Int, last: Int, needs: Size = 1, interval: Int? = none) -> Window {
  Window { first, last, needs, interval }
}

// Each visit's day and members.
pub fn groups(plan: Plan) -> List<(Int, List<Size>)> {
  plan.visits.map(visit => (visit.day, visit.members))
}

// The two ends of each visit's leeway.
pub fn leeways(plan: Plan) -> List<(Int, Int)> {
  plan.visits.map(visit => (visit.leeway.earliest, visit.leeway.latest))
}

// What a program would show after asking for a move: the refusal, or else the new plan's days.
pub fn answer(plan: Plan, visit: Visit, day: Int) -> Text {
  moved = plan.move(visit, day) catch refusal { return "{refusal}" }
  "{moved.visits.map(own => own.day)}"
}
