// Proves what README.md says about swapping source and listener. The two `pub` proofs say it, and
// the argument has three steps, each in a part:
//
// 1. Each echo has a twin that takes the same path the other way. So the full lists of echoes have
//    the same arrivals, which are delays with their energies (twins.stet).
// 2. Given the same arrivals, `--strongest` keeps the same ones (ranks.stet).
// 3. A table's rows are those that are kept, in order of delay, so they have the same delays
//    (delays.stet).
part proofs/twins, proofs/ranks, proofs/delays

import ./acoustics { Energy }
import ./bouncing
import ./echoes { Echo }
import ./hearing { Hearing, is_by_delay }
import ./rays
import ./routes { Offset }
import ./strongest { Limit, are_at, are_kept, are_listed, outrank_the_rest }
import ./tables { Table }

spec fn swapped(rule: Hearing) -> Hearing {
  Hearing { ..rule, source: rule.listener, listener: rule.source }
}

spec fn delays_from(table: Table, source: Int) -> [Int] {
  table.rows.filter(row => row.source == source).map(row => row.delay)
}

spec fn delays_of(heard: [Echo]) -> [Int] { heard.map(echo => echo.delay) }

// The part of an echo that's the same in both directions.
data Arrival { delay: Int, energy: Energy }

spec fn Arrival.of(echo: Echo) -> Arrival { Arrival { delay: echo.delay, energy: echo.energy } }
spec fn arrivals(heard: [Echo]) -> [Arrival] { heard.map(echo => Arrival.of(echo)) }

// Take a source's rows in a listener's table. With the two swapped, in this scene or another with
// the same walls and limit, the rows have the same delays.
pub proof fn swapping_keeps_the_delays(
  rule: Hearing,
  limit: Limit?,
  there: Table,
  a: Size,
  back: Table,
  b: Size,
) {
  require there.follows(a, rule, limit), back.follows(b, swapped(rule), limit)
  claim delays_from(there, a) == delays_from(back, b)

  prove every kept: List<Echo> {
    every kept_back: List<Echo> {
      if are_listed(kept, rule, limit) and are_listed(kept_back, swapped(rule), limit) {
        delays_of(kept) == delays_of(kept_back)
      }
    }
  } by {
    listed_echoes_have_the_same_delays(rule, limit, kept, kept_back)
  }

  // Each table's rows have the delays of such a list.
  rows_have_the_delays(there, a, rule, limit)
  rows_have_the_delays(back, b, swapped(rule), limit)
}

// With no limit, each delay also comes with the same energies, though maybe in another order.
pub proof fn full_lists_have_the_same_arrivals(rule: Hearing, there: [Echo], back: [Echo]) {
  require rule.is_exactly(there), swapped(rule).is_exactly(back)
  claim is_permutation(arrivals(there), arrivals(back))

  prove every arrival: Arrival {
    arrivals(there).count_of(arrival) == arrivals(back).count_of(arrival)
  } by {
    // Neither list has more of them than the other.
    comes_back_as_often(rule, there, back, arrival)
    comes_back_as_often(swapped(rule), back, there, arrival)
  }
}

proof fn listed_echoes_have_the_same_delays(
  rule: Hearing,
  limit: Limit?,
  there: [Echo],
  back: [Echo],
) {
  require are_listed(there, rule, limit), are_listed(back, swapped(rule), limit)
  claim delays_of(there) == delays_of(back)

  prove every heard: List<Echo> {
    every heard_back: List<Echo> {
      if rule.is_exactly(heard)
          and swapped(rule).is_exactly(heard_back)
          and are_kept(there, heard, limit)
          and are_kept(back, heard_back, limit) {
        delays_of(there) == delays_of(back)
      }
    }
  } by {
    // These are the three steps.
    full_lists_have_the_same_arrivals(rule, heard, heard_back)
    if limit is some(most) { same_arrivals_are_kept(heard, there, heard_back, back, most) }
    same_arrivals_have_the_same_delays(there, back)
  }
}
