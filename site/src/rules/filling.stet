// How a delivery is shared among the orders for one supply, for the claims in orders.stet. `owed`
// has what each is still owed, oldest first, and `trucks` has the truck that each is expected on.
// None of this is built.

pub spec fn after_delivery(owed: [Int], trucks: [Int], delivered: Int) -> [Int] {
  require trucks.size == owed.size and delivered >= 0 and every it in owed { it >= 0 }

  // All that came is set against the orders, until there are none.
  claim result.size == owed.size and result.sum() == max(0, owed.sum() - delivered)
  claim every i, it in owed { 0 <= result[i] <= it }

  // No order gets any while one on an earlier truck, or an older one on its own, is still waiting.
  claim every i, it in owed {
    result[i] == it or every j in 0..owed.size { not is_ahead(j, i, trucks) or result[j] == 0 }
  }

  decreases delivered

  at = first_of(owed, trucks)
  if at < 0 or delivered == 0 { return owed }
  part = min(delivered, owed[at])
  after_delivery(owed[..at] + [owed[at] - part] + owed[at + 1..], trucks, delivered - part)
}

spec fn is_ahead(one: Int, other: Int, trucks: [Int]) -> Bool {
  trucks[one] < trucks[other] or (trucks[one] == trucks[other] and one < other)
}

// `at` is -1 if nothing is owed.
pub spec fn is_first(at: Int, owed: [Int], trucks: [Int]) -> Bool {
  (at == -1 or (0 <= at < owed.size and owed[at] > 0))
    and every i, it in owed { it <= 0 or i == at or (at >= 0 and is_ahead(at, i, trucks)) }
}

spec fn first_of(owed: [Int], trucks: [Int]) -> Int {
  require owed.size <= trucks.size
  claim is_first(result, owed, trucks)

  last = owed.last() else return -1
  older = first_of(owed[..owed.size - 1], trucks)
  if last > 0 and (older < 0 or is_ahead(owed.size - 1, older, trucks)) {
    owed.size - 1
  } else {
    older
  }
}
