// How much was on a shelf and how much will be, as the corners of a line to draw.
import ./amounts { Amount }
import ./days { Day }
import ./stretches { Movement }
import ./usage { Usage }

pub data Level { day: Day, amount: Amount }

// Runs from the first count to the last. Each stretch's use is spread evenly over its days.
pub fn past(trusted: [Movement]) -> List<Level> {
  var line = List<Level>(), deliveries = List<Movement>()
  for movement in trusted {
    if movement.kind == :delivered {
      deliveries.push(movement)
      continue
    }

    closing = Level { day: movement.day, amount: movement.amount }
    if line.last() is some(opening) { line.append(steps_between(opening, deliveries, closing)) }
    line.push(closing)
    deliveries.clear()
  }

  line
}

fn steps_between(opening: Level, deliveries: [Movement], closing: Level) -> List<Level> {
  used = max(0, opening.amount + deliveries.sum(it => it.amount) - closing.amount)
  var steps = List<Level>(), stocked = opening.amount
  for delivery in deliveries {
    used_so_far = used * (delivery.day - opening.day) / max(1, closing.day - opening.day)
    steps.push(Level { day: delivery.day, amount: max(0, stocked - used_so_far) })
    stocked += delivery.amount
    steps.push(Level { day: delivery.day, amount: max(0, stocked - used_so_far) })
  }

  steps
}

// Has a corner for each day, and two for a day with a delivery. `movements` begin with the last
// count, and may end with deliveries that are only expected.
pub fn forecast(movements: [Movement], usage: Usage, from: Day, to: Day) -> List<Level> {
  var line = List<Level>()
  for day in from..=to {
    before = usage.on_shelf(movements.filter(it => it.day < day), day)
    after = usage.on_shelf(movements.filter(it => it.day <= day), day) else continue
    if before is some(amount) and amount != after { line.push(Level { day, amount }) }
    line.push(Level { day, amount: after })
  }

  line
}
