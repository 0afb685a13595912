// Reads one shelf's counts and deliveries as stretches, each from one count to the next, and
// queries any count that the deliveries can't explain.
import ./amounts { Amount }
import ./calendar { Calendar, Load }
import ./days { Day }
import ./shelf_spec

// A `confirmed` count is one that was queried, and that the coordinator says is right. A `tick` is
// a delivery's "Shelf was empty", which is a count of 0 just before its goods came.
pub type Kind = counted | confirmed | tick | delivered

// Something that happened at one shelf. `entry` is its id in the diary. Goods that are "In that
// day's count" were logged after that count, so they're late, and so is any tick that's with them.
pub data Movement { entry: Int, day: Day, kind: Kind, amount: Amount, is_late: Bool = false }
  where (kind != :tick or amount == 0) and (kind is :tick | :delivered or not is_late)

// What a stretch says about how fast the supply is used. Only the first two are learned from.
pub type Evidence = measured | ran_out | in_doubt | stock_found | held_nothing

// Paint may go on shut days, or between two counts on one day, so there can be use with no `load`.
pub data Stretch { from: Day, to: Day, used: Amount, load: Load, evidence: Evidence }

// A count that's more than the last trusted count and all that was delivered since.
pub data Query { count: Movement, trusted: Movement, delivered: Amount }

// The stretch that began at the last trusted count, and hasn't ended yet.
data Unfinished {
  opening: Movement,
  stocked_from: Day,
  delivered: Amount = 0,
  has_query: Bool = false,
}

pub type History {
  pub readonly stretches: List<Stretch> = [],
  pub readonly queries: List<Query> = [],
  // Every movement but the queried counts, so that a slip of the finger can't shrink an order.
  pub readonly trusted: List<Movement> = [],
  unfinished: Unfinished? = none,
}

// `movements` are in the order that they happened.
pub fn History.of(movements: [Movement], studio: Calendar) -> History {
  claim result.stretches.map(shelf_spec.as_finding) == shelf_spec.findings(movements, studio)

  // Just those counts are queried that the deliveries can't explain, and all else is trusted.
  claim result.queries.map(it => it.count) == shelf_spec.queried(movements)
  claim result.trusted == shelf_spec.trusted(movements)

  // The figures that a query gives show a rise.
  claim every it in result.queries { it.count.amount > it.trusted.amount + it.delivered }

  // A count that rises with no delivery since the count before is queried, until it's confirmed.
  claim every i in 1..movements.size {
    if rises(movements[i - 1], movements[i]) { result.queries.any(it => it.count == movements[i]) }
  }

  var history = History {}
  for at, movement in movements {
    invariant (history.unfinished is none) == (shelf_spec.ceiling(movements[..at]) is none)
    invariant if history.unfinished is some(it) {
      shelf_spec.ceiling(movements[..at]) == it.opening.amount + it.delivered
        and shelf_spec.beginning(movements[..at]) == shelf_spec.Beginning {
          day: it.opening.day,
          stocked_from: it.stocked_from,
          has_query: it.has_query,
        }
    }

    if movement.kind == :delivered {
      history.deliver(movement)
    } else {
      history.count(movement, studio)
    }
  }

  history
}

pub spec fn rises(earlier: Movement, later: Movement) -> Bool {
  earlier.kind != :delivered and later.kind == :counted and later.amount > earlier.amount
}

pub fn History.last_count(self) -> Movement? { @unfinished?.opening }

fn History.deliver(edit self, delivery: Movement) {
  @trusted.push(delivery)
  if edit @unfinished is some(stretch) {
    // Nobody can use a bare shelf, so the days before it was refilled would water the rate down.
    if stretch.most() == 0 { stretch.stocked_from = delivery.day }
    stretch.delivered += delivery.amount
  }
}

fn History.count(edit self, count: Movement, studio: Calendar) {
  if edit @unfinished is some(stretch) {
    if count.kind == :counted and count.amount > stretch.most() {
      stretch.has_query = true
      @queries.push(Query { count, trusted: stretch.opening, delivered: stretch.delivered })
      return
    }

    @stretches.push(stretch.ended_by(count, studio))
  }

  @trusted.push(count)
  @unfinished = Unfinished { opening: count, stocked_from: count.day }
}

// The most that could be on the shelf now.
fn Unfinished.most(self) -> Amount { @opening.amount + @delivered }

fn Unfinished.ended_by(self, count: Movement, studio: Calendar) -> Stretch {
  // An empty shelf is taken as the least that was needed, and never as a full measure of it.
  claim if count.amount == 0 { result.evidence != :measured and result.used == @most() }
  claim (result.evidence == :ran_out) == (count.amount == 0 and @most() > 0)

  Stretch {
    from: @opening.day,
    to: count.day,
    used: max(0, @most() - count.amount),
    load: studio.load_between(@stocked_from, count.day),
    evidence: evidence(count.amount > @most(), @has_query, @most(), count.amount),
  }
}

// Whatever a query's answer, a shelf that ended empty needed at least what's known to have gone.
table evidence(has_risen: Bool, has_query: Bool, held: Amount, left: Amount) -> Evidence {
  true | _    | _ | _ => :stock_found
  _    | _    | 0 | _ => :held_nothing
  _    | _    | _ | 0 => :ran_out
  _    | true | _ | _ => :in_doubt
  _    | _    | _ | _ => :measured
}
