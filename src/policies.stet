// A policy's history, and the days that it covers.
import ./calendar { Day, Period }
import ./groups { Origins }

// A break in cover. `date` is the first day without cover, and `reinstated` the first day back.
pub data Lapse { date: Day, reinstated: Day? }

pub data Policy { origins: Origins, lapses: List<Lapse>, claims: List<Day> = [] }
  where is_in_order(lapses)

// Says whether each lapse ends before the next begins. Only the last may have no end.
pub fn is_in_order(lapses: [Lapse]) -> Bool {
  every i in 0..lapses.size {
    match lapses[i].reinstated {
      some(day) => lapses[i].date <= day and (i + 1 == lapses.size or day <= lapses[i + 1].date)
      none => i + 1 == lapses.size
    }
  }
}

proof fn dates_rise(lapses: [Lapse], at: Int) {
  require is_in_order(lapses), 0 <= at < lapses.size
  claim every later in at..lapses.size { lapses[at].date <= lapses[later].date }
  decreases lapses.size - at

  if at + 1 < lapses.size { dates_rise(lapses, at + 1) }
}

fn Lapse.includes(self, day: Day) -> Bool {
  @date <= day and not (@reinstated is some(back) and back <= day)
}

pub fn Policy.covers(self, day: Day) -> Bool {
  @origins.start.day_number() <= day and not @lapses.any(lapse => lapse.includes(day))
}

// Gives the same answer as `covers`, without going through the whole history.
pub fn Policy.covers_by_search(self, day: Day) -> Bool {
  claim result == @covers(day)

  // Only the latest lapse to have begun can still be going on.
  begun = @lapses.partition_point(lapse => lapse.date <= day)
  is_lapsed = @lapses[..begun].last() is some(latest) and latest.includes(day)
  @origins.start.day_number() <= day and not is_lapsed
}

// Returns the periods inside `window` that the policy covers, in order.
pub fn Policy.cover_within(self, window: Period) -> List<Period> {
  claim every day: Day {
    result.count(period => period.has(day)) == Int(window.has(day) and @covers(day))
  }

  // There's a gap between each period and the next.
  claim every i in 1..result.size { result[i - 1].last + 1 < result[i].first }

  var cover = List<Period>(), first = max(@origins.start.day_number(), window.first)
  for at, lapse in @lapses {
    invariant first >= @origins.start.day_number() and first >= window.first
    invariant every day: Day {
      cover.count(period => period.has(day))
        == Int(day < first and window.has(day) and @covers(day))
    }

    invariant every earlier in @lapses[..at] {
      earlier.reinstated is some(back) and (back <= first or back == earlier.date)
    }

    invariant every i in 1..cover.size { cover[i - 1].last + 1 < cover[i].first }
    invariant if cover.last() is some(latest) { latest.last + 1 < first }

    if lapse.reinstated == lapse.date { continue }  // It leaves no gap.
    proof dates_rise(@lapses, at)
    last = min(lapse.date - 1, window.last)
    if first <= last { cover.push(Period { first, last }) }
    reinstated = lapse.reinstated else return cover
    first = max(first, reinstated)
  }

  if first <= window.last { cover.push(Period { first, last: window.last }) }
  cover
}
