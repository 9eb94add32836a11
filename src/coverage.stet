// Finds the days that no audit report covers.
import time { DayNumber }

// Both ends are included.
pub data Days { first: DayNumber, last: DayNumber } where first <= last

pub spec fn includes(periods: [Days], day: Int) -> Bool {
  any period in periods { period.first <= day <= period.last }
}

// Returns the parts of `window` that are in none of the periods, which may overlap and be in any
// order.
pub fn gaps(take periods: List<Days>, window: Days) -> List<Days> {
  claim every day: Int {
    includes(result, day) == (window.first <= day <= window.last and not includes(old periods, day))
  }

  // They're in order, and no gap is split in two.
  claim every i in 1..result.size { result[i - 1].last + 1 < result[i].first }

  periods.sort_by(period => period.first)
  var found = List<Days>(), next: Int = window.first  // Every day before `next` has been settled.
  for at, period in periods {
    invariant next >= window.first
    invariant every earlier in periods[..at] { earlier.last < next }
    invariant every day: Int {
      includes(found, day)
        == (window.first <= day <= window.last and day < next and not includes(periods, day))
    }

    invariant every gap in found { gap.last + 1 < next }

    if next < period.first and next <= window.last {
      found.push(Days { first: next, last: min(period.first - 1, window.last) })
    }

    next = max(next, period.last + 1)
  }

  if next <= window.last { found.push(Days { first: next, last: window.last }) }
  found
}
