// Finds the dated entries that act on a day, without looking at the others.

// The days that take a wall from one age to another. A day has the number of the age that it starts
// at, so the first is day 0.
pub data Period { from: Size, until: Size }

pub spec fn Period.has(self, day: Int) -> Bool { @from <= day < @until }

// The day that ends at an age. No day ends at age 0.
pub fn day_before(age: Size) -> Period {
  claim every day: Int { result.has(day) == (day >= 0 and day + 1 == age) }

  Period { from: max(age - 1, 0), until: age }
}

// It knows each entry by the position of its period.
pub type Agenda {
  pub readonly periods: List<Period>,
  pub readonly day: Int = -1,
  pub readonly due: List<Size> = [],  // The entries that act on that day, in the order given.
  waiting: List<Size>,                // Those that start later, with the soonest last.
}
  claim every entry in @due + @waiting { entry < @periods.size }
  claim @due.is_sorted()
  claim every entry, period in @periods { @due.count_of(entry) == Int(period.has(@day)) }
  claim every entry, period in @periods {
    @waiting.count_of(entry) == Int(@day < period.from < period.until)
  }
  claim every at, entry in @waiting {
    every earlier in 0..at { @periods[@waiting[earlier]].from >= @periods[entry].from }
  }
  claim every method { @periods == old @periods }

pub fn Agenda.new(take periods: List<Period>) -> Agenda {
  claim result.periods == periods

  var waiting = List<Size>()
  for entry, period in reverse periods {
    invariant every each, its in periods {
      waiting.count_of(each) == Int(each >= entry and its.from < its.until)
    }

    if period.from < period.until { waiting.push(entry) }
  }

  waiting.sort_by_int(entry => -periods[entry].from)
  Agenda { periods, waiting }
}

// Moves on to a day. It may skip any number of them.
pub fn Agenda.turn_to(edit self, day: Size) {
  require day >= @day

  claim @day == day

  @day = day
  @due.retain(entry => day < @periods[entry].until)
  continuing = @due.size
  while @waiting.last() is some(entry) and @periods[entry].from <= day {
    invariant @due.size > continuing or (@due.size == continuing and @due.is_sorted())
    invariant every each in @due + @waiting { each < @periods.size }

    // An entry that acts today is either due or still waiting, and one that starts later is
    // waiting.
    invariant every each, period in @periods {
      if period.from <= day {
        @due.count_of(each) + Int(day < period.until) * @waiting.count_of(each)
            == Int(period.has(day))
          and @waiting.count_of(each) <= Int(period.from < period.until)
      } else {
        @due.count_of(each) == 0 and @waiting.count_of(each) == Int(period.from < period.until)
      }
    }

    invariant every at, each in @waiting {
      every earlier in 0..at { @periods[@waiting[earlier]].from >= @periods[each].from }
    }

    if day < @periods[entry].until { @due.push(entry) }
    _ = @waiting.pop()
  }

  if @due.size > continuing { @due.sort() }
}
