// A policy's history, and the days that it covers.
import ./calendar { Day, Period }
import ./groups { Origins }

// How many days of cover each lapse gets, beginning on its own date.
pub type Grace = Int where 0 <= it <= 365

// A break in cover. It begins on `date`, or after any days of grace, and `reinstated` is the first
// day back.
pub data Lapse { date: Day, reinstated: Day? }

// A policy has any number of ordinary claims, which leave its cover alone, or else one death, which
// ends it. The death's day is in an array so that `days` can lend it without making a list.
pub type Claims = ordinary(List<Day>) | death([Day; 1])

pub fn Claims.days(self) -> [Day] {
  match self {
    :ordinary(days) => days
    :death(days) => days
  }
}

// The lapses are as the file lists them, even if the customer's death has ended the cover.
pub data Policy { origins: Origins, lapses: List<Lapse>, claims: Claims = :ordinary([]) }
  where is_in_order(lapses)

pub fn Policy.death(self) -> Day? {
  if @claims is :death([day]) { day } else { none }
}

// Says whether each lapse ends before the next begins. Only the last may have no end.
pub fn is_in_order(lapses: [Lapse]) -> Bool {
  every i in 0..lapses.size {
    match lapses[i].reinstated {
      some(day) => lapses[i].date <= day and (i + 1 == lapses.size or day <= lapses[i + 1].date)
      none => i + 1 == lapses.size
    }
  }
}

proof fn dates_rise(lapses: [Lapse], at: Int) {
  require is_in_order(lapses), 0 <= at < lapses.size
  claim every later in at..lapses.size { lapses[at].date <= lapses[later].date }
  decreases lapses.size - at

  if at + 1 < lapses.size { dates_rise(lapses, at + 1) }
}

// Returns the first day after the days of grace. It isn't a Day, since it can be after the year
// 9999.
fn Lapse.takes_effect(self, grace: Grace) -> Int { @date + grace }

fn Lapse.includes(self, day: Day, grace: Grace) -> Bool {
  @takes_effect(grace) <= day and not (@reinstated is some(back) and back <= day)
}

fn Lapse.leaves_no_gap(self, grace: Grace) -> Bool {
  @reinstated is some(back) and back <= @takes_effect(grace)
}

// Says whether the policy has started by this day, and the customer hasn't died before it.
fn Policy.spans(self, day: Day) -> Bool {
  @origins.start.day_number() <= day and not (@death() is some(died) and died < day)
}

// A lapse on the day of death only records the death, and takes no cover away.
fn Policy.is_record_of_death(self, lapse: Lapse) -> Bool { @death() == lapse.date }

pub fn Policy.covers(self, day: Day, grace: Grace) -> Bool {
  @spans(day)
    and not @lapses.any(lapse => lapse.includes(day, grace) and not @is_record_of_death(lapse))
}

// A death changes nothing before its day, and leaves no cover after it. Its own day is covered
// unless the policy is still lapsed from an earlier date, and has run out of grace.
claim every policy: Policy, day: Day, grace: Grace {
  policy.covers(day, grace) == match policy.death() {
    some(died) if day > died => false
    some(died) if day == died => policy.origins.start.day_number() <= day
      and every lapse in policy.lapses {
        if lapse.date < day and day - lapse.date >= grace {
          lapse.reinstated is some(back) and back <= day
        }
      }
    else => Policy { ..policy, claims: :ordinary([]) }.covers(day, grace)
  }
}

// Grace takes no cover away. It adds just each lapse's first days, from the start up to any death.
claim every policy: Policy, day: Day, grace: Grace {
  is_day_of_grace = policy.origins.start.day_number() <= day
    and not (policy.death() is some(died) and died < day)
    and any lapse in policy.lapses { 0 <= day - lapse.date < grace }

  policy.covers(day, grace) == (policy.covers(day, grace: 0) or is_day_of_grace)
} by {
  // One lapse's days of grace never fall in another's gap.
  prove every at, lapse in policy.lapses {
    if lapse.includes(day, grace) {
      every other in policy.lapses { other.date <= lapse.date or day < other.date }
    }
  } by {
    prove every earlier in 0..at { policy.lapses[earlier].date <= lapse.date } by {
      dates_rise(policy.lapses, earlier)
    }

    if at + 1 < policy.lapses.size { dates_rise(policy.lapses, at + 1) }
  }
}

// Gives the same answer as `covers`, without going through the whole history.
pub fn Policy.covers_by_search(self, day: Day, grace: Grace) -> Bool {
  claim result == @covers(day, grace)

  if not @spans(day) { return false }

  // Only the latest lapse to have taken effect can still be going on.
  begun = @lapses.partition_point(
    lapse => lapse.takes_effect(grace) <= day and not @is_record_of_death(lapse)
  )
  not (@lapses[..begun].last() is some(latest) and latest.includes(day, grace))
}

// Returns the periods inside `window` that the policy covers, in order.
pub fn Policy.cover_within(self, window: Period, grace: Grace) -> List<Period> {
  claim every day: Day {
    result.count(period => period.has(day)) == Int(window.has(day) and @covers(day, grace))
  }

  // There's a gap between each period and the next.
  claim every i in 1..result.size { result[i - 1].last + 1 < result[i].first }

  end = if @death() is some(died) { min(died, window.last) } else { window.last }
  var cover = List<Period>(), first = max(@origins.start.day_number(), window.first)
  for at, lapse in @lapses {
    invariant first >= @origins.start.day_number() and first >= window.first
    invariant every day: Day {
      cover.count(period => period.has(day))
        == Int(day < first and window.has(day) and @covers(day, grace))
    }

    invariant every earlier in @lapses[..at] {
      @is_record_of_death(earlier)
        or earlier.leaves_no_gap(grace)
        or earlier.reinstated is some(back) and back <= first
    }

    // There's a gap between the periods so far, and before the next.
    invariant every i in 1..cover.size { cover[i - 1].last + 1 < cover[i].first }
    invariant if cover.last() is some(latest) { latest.last + 1 < first }

    if lapse.leaves_no_gap(grace) or @is_record_of_death(lapse) { continue }
    proof dates_rise(@lapses, at)
    last = min(lapse.takes_effect(grace) - 1, end)
    if first <= last { cover.push(Period { first, last }) }
    reinstated = lapse.reinstated else return cover
    first = max(first, reinstated)
  }

  if first <= end { cover.push(Period { first, last: end }) }
  cover
}
