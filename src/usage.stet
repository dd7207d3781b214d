// Processor minutes, and how their weight fades: it halves each Monday at 00:00 UTC.
import sql { Row }

// A million processors take 190 years to use this many.
pub const max_minutes = 100_000_000_000_000

pub type Minutes = Int where 0 <= it <= max_minutes

// Faded use is counted in ticks of about a millisecond, so that it's compared as whole numbers.
pub const ticks_per_minute = 65_536

pub type Ticks = Int where 0 <= it <= max_minutes * ticks_per_minute

// Weeks are counted from Monday 1970-01-05. This range has room for any Moment.
pub type Week = Int where -1_000_000 <= it <= 1_000_000

const seconds_per_day = 86_400

pub fn week_of(moment: Moment) -> Week {
  (moment.seconds() - 4 * seconds_per_day).floor_div(7 * seconds_per_day)
}

fn halved(ticks: Ticks, times: Int) -> Ticks {
  require times >= 0
  claim result <= ticks
  claim if times == 0 { result == ticks }

  if times < 63 { ticks >> times } else { 0 }
}

// What some finished jobs have used. `minutes` is exact and never fades. `ticks` is their weight in
// `week`, from which any later week's follows, so nothing has to run on Mondays.
pub data Usage is Row { minutes: Minutes, ticks: Ticks, week: Week }
  where ticks <= minutes * ticks_per_minute

pub const unused = Usage { minutes: 0, ticks: 0, week: 0 }

pub fn Usage.ticks_in(self, week: Week) -> Ticks {
  require week >= @week

  halved(@ticks, week - @week)
}

pub proof fn halves_each_week(used: Usage, week: Week, next: Week) {
  require used.week <= week, next == week + 1
  claim used.ticks_in(next) == used.ticks_in(week) / 2
}

// One job's minutes, and the week in which it finished.
pub data Charge { minutes: Minutes, week: Week }

pub data TooManyMinutes {}

// A job that's posted late has already faded.
pub fn Usage.plus(self, charge: Charge) -> Usage {
  claim fails == (@minutes + charge.minutes > max_minutes)
  claim if succeeds { result.minutes == @minutes + charge.minutes }

  // A job counts in full in its own week.
  claim if succeeds and charge.week >= @week {
    result.ticks_in(charge.week) == @ticks_in(charge.week) + charge.minutes * ticks_per_minute
  }

  // Finishing a job never makes a group look less busy.
  claim if succeeds {
    result.week >= @week and result.ticks >= @ticks_in(result.week)
  }

  minutes = Minutes.of(@minutes + charge.minutes) else fail TooManyMinutes {}
  week = max(@week, charge.week)
  added = halved(charge.minutes * ticks_per_minute, week - charge.week)
  Usage { minutes, ticks: @ticks_in(week) + added, week }
}

// For people to read. Ranking never uses this.
pub fn in_minutes(ticks: Ticks) -> F64 { F64(ticks) / F64(ticks_per_minute) }
