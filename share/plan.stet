// A leader's plan, and the timetable that follows from it.
import time { Date, TimeOfDay }
import ./clock { change_begins, change_ends, clocks_change_on, minute_of, minutes_in_day, time_at }
import ./terrain { Pace, Place, Stretch }

pub type Party = Int where 1 <= it <= 99, "Enter a number of walkers from 1 to 99."
pub type Rest = Int where 0 <= it <= 120, "A rest can be up to two hours long."
pub type Delay = Int where 0 <= it < minutes_in_day

// `rest` is the minutes spent at the stretch's far end, before the next leg.
pub data Leg { stretch: Stretch, rest: Rest = 0 }

// A route may be unfinished, as it is in the planner. `problem` says whether it can be walked.
pub data Route { trailhead: Place, legs: List<Leg> = [] }

pub data Plan { date: Date, start: TimeOfDay, party: Party, pace: Pace, route: Route }

// What's asked of one stretch, which is all that its landholder is told about the plan.
pub data Ask { key stretch: Stretch, from: Place, date: Date, enters: Int, leaves: Int, party: Int }

pub fn Ask.to(self) -> Place { @stretch.other_end(@from) }

// The timetable, which has an ask for each leg, in order.
pub fn Plan.asks(self) -> List<Ask> {
  claim result.size == @route.legs.size
  claim every i in 0..result.size {
    result[i].stretch == @route.legs[i].stretch
      and result[i].date == @date
      and result[i].party == @party
  }

  // The group sets off at its start, and is on each stretch for as long as that takes to walk.
  // Between two stretches it only stops for the rest that's planned there.
  claim if result.first() is some(first) {
    first.from == @route.trailhead and first.enters == @start.hour * 60 + @start.minute
  }

  claim every ask in result {
    ask.leaves == ask.enters + ask.stretch.minutes(ask.from, @pace)
  }

  claim every i in 1..result.size {
    result[i].from == result[i - 1].to()
      and result[i].enters == result[i - 1].leaves + @route.legs[i - 1].rest
  }

  var asks = List<Ask>(), from = @route.trailhead, enters = minute_of(@start)
  for Leg { stretch, rest } in @route.legs {
    leaves = enters + stretch.minutes(from, @pace)
    asks.push(Ask { stretch, from, date: @date, enters, leaves, party: @party })
    from = stretch.other_end(from)
    enters = leaves + rest
  }

  asks
}

pub fn Plan.finish(self) -> Int { @asks().last()?.leaves else minute_of(@start) }

// Whether the clocks would change while the group was out, so that its timetable would be wrong.
pub fn Plan.meets_clock_change(self) -> Bool {
  clocks_change_on(@date) and minute_of(@start) < change_ends and @finish() >= change_begins
}

// Returns none if that start would be after midnight.
pub fn Plan.delayed(self, minutes: Delay) -> Plan? {
  claim (result is none) == (@start.hour * 60 + @start.minute + minutes >= minutes_in_day)

  // It moves the start by just that long, and alters nothing else.
  claim if result is some(late) {
    late == Plan { ..self, start: late.start }
      and (late.start.hour - @start.hour) * 60 + late.start.minute - @start.minute == minutes
      and late.start.second == @start.second
      and late.start.ms == @start.ms
  }

  later = try time_at(minute_of(@start) + minutes)
  Plan { ..self, start: TimeOfDay { ..@start, hour: later.hour, minute: later.minute } }
}

// Returns why the plan can't be walked, in words for its leader, or none if it can.
pub fn Plan.problem(self) -> Text? {
  if @route.problem() is some(problem) { return problem }
  if @finish() >= minutes_in_day { return "The walk has to be over before midnight." }
  none
}

pub fn Route.problem(self) -> Text? {
  // An answer is found by its stretch, so one that was used twice would share its permission.
  claim if result is none {
    @legs.size > 0 and every i in 0..@legs.size {
      every j in 0..i { @legs[i].stretch != @legs[j].stretch }
    }
  }

  if not @trailhead.is_trailhead { return "The route has to start at a trailhead." }
  if @legs.is_empty() { return "Add the route's first stretch." }
  var at = @trailhead
  for i, Leg { stretch, .. } in @legs {
    if not stretch.touches(at) { return "{stretch.title} doesn't start from {at.title}." }
    if @legs[..i].any(earlier => earlier.stretch == stretch) {
      return "The route uses {stretch.title} twice."
    }

    at = stretch.other_end(at)
  }

  if not at.is_trailhead {
    return "The route stops at {at.title}. Carry on to a trailhead."
  }

  none
}

// The trailhead, and then the far end of each leg.
pub fn Route.places(self) -> List<Place> {
  var places: List<Place> = [@trailhead], at = @trailhead
  for leg in @legs {
    at = leg.stretch.other_end(at)
    places.push(at)
  }

  places
}

pub fn Route.end(self) -> Place { @places().last() else @trailhead }

pub fn Route.has(self, stretch: Stretch) -> Bool { @legs.any(leg => leg.stretch == stretch) }

pub fn Route.stretches(self) -> List<Stretch> { @legs.map(leg => leg.stretch) }

// The stretches that the route could go on by.
pub fn Route.ways_on(self) -> List<Stretch> {
  end = @end()
  Stretch.all.filter(stretch => stretch.touches(end) and not @has(stretch))
}

pub fn Route.meters(self) -> Int { @legs.sum(leg => leg.stretch.meters) }

pub fn Plan.climb(self) -> Int { @asks().sum(ask => ask.stretch.climb(ask.from)) }
