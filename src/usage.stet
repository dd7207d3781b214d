// Processor minutes, and how their weight fades: it halves each Monday at 00:00 UTC.
import sql { Row }

// A million processors take 190 years to use this many.
pub const max_total_minutes = 100_000_000_000_000

pub type Minutes = Int where 0 <= it <= max_total_minutes

// A running job holds the minutes that it asked for. They never fade.
pub const max_held = 10_000_000_000_000

pub type Held = Int where 0 <= it <= max_held

// Faded use is counted in ticks of about a millisecond, so that it's compared as whole numbers.
pub const ticks_per_minute = 65_536

pub type Ticks = Int where 0 <= it <= max_total_minutes * ticks_per_minute

// Weeks are counted from Monday 1970-01-05. This range has room for any Moment.
pub type Week = Int where -1_000_000 <= it <= 1_000_000

const seconds_per_day = 86_400

pub fn week_of(moment: Moment) -> Week {
  // The epoch was a Thursday, so week 0 began 96 hours after it.
  claim 96 + 168 * result <= moment.seconds().floor_div(3600) < 96 + 168 * (result + 1)

  (moment.seconds() - 4 * seconds_per_day).floor_div(7 * seconds_per_day)
}

// What's left of some ticks after so many Mondays.
pub spec fn faded(ticks: Int, weeks: Int) -> Int {
  if weeks <= 0 { ticks } else { faded(ticks, weeks - 1) / 2 }
}

proof fn fading_is_a_shift(ticks: Ticks, weeks: Int) {
  require weeks >= 0
  claim faded(ticks, weeks) == if weeks < 63 { ticks >> weeks } else { 0 }

  if weeks > 0 { fading_is_a_shift(ticks, weeks - 1) }
}

fn halved(ticks: Ticks, times: Int) -> Ticks {
  require times >= 0
  claim result == faded(ticks, times) by { fading_is_a_shift(ticks, times) }
  claim result <= ticks
  claim if times == 0 { result == ticks }

  if times < 63 { ticks >> times } else { 0 }
}

// What some finished jobs have used. `minutes` is exact and never fades. `ticks` is their weight in
// `week`, from which any later week's follows, so nothing has to run on Mondays.
pub data Usage is Row { minutes: Minutes, ticks: Ticks, week: Week }
  where ticks <= minutes * ticks_per_minute

pub const unused = Usage { minutes: 0, ticks: 0, week: 0 }

pub fn Usage.ticks_in(self, week: Week) -> Ticks {
  require week >= @week
  claim result == faded(@ticks, week - @week)

  halved(@ticks, week - @week)
}

pub proof fn halves_each_week(used: Usage, week: Week, next: Week) {
  require used.week <= week, next == week + 1
  claim used.ticks_in(next) == used.ticks_in(week) / 2
}

// One job's minutes, and the week in which it finished.
pub data Charge { minutes: Minutes, week: Week }

pub data TooManyMinutes {}

// A job that's posted late has already faded.
pub fn Usage.plus(self, charge: Charge) -> Usage {
  claim fails == (@minutes + charge.minutes > max_total_minutes)
  claim if succeeds { result.minutes == @minutes + charge.minutes }

  // A job counts in full in its own week.
  claim if succeeds and charge.week >= @week {
    result.ticks_in(charge.week) == @ticks_in(charge.week) + charge.minutes * ticks_per_minute
  }

  // One that's posted late adds what it would have faded to, had it been posted at once.
  claim if succeeds and charge.week < @week {
    result.ticks == @ticks + faded(charge.minutes * ticks_per_minute, @week - charge.week)
  }

  // Use is never dated after its latest job, or it couldn't be read in the present week.
  claim if succeeds { result.week == max(@week, charge.week) }

  // Finishing a job never makes a group look less busy.
  claim if succeeds {
    result.week >= @week and result.ticks >= @ticks_in(result.week)
  }

  minutes = Minutes.of(@minutes + charge.minutes) else fail TooManyMinutes {}
  week = max(@week, charge.week)
  added = halved(charge.minutes * ticks_per_minute, week - charge.week)
  Usage { minutes, ticks: @ticks_in(week) + added, week }
}

// ## Faded minutes, for people to read
// Ranking never uses these.

pub fn in_minutes(ticks: Ticks) -> F64 { F64(ticks) / F64(ticks_per_minute) }

pub fn in_hundredths(ticks: Ticks) -> Int {
  Int((i128(ticks) * 100 + ticks_per_minute / 2) / ticks_per_minute)
}

pub fn rounded_text(ticks: Ticks) -> Text {
  hundredths = in_hundredths(ticks)
  "{hundredths / 100}.{(hundredths % 100).zero_pad(2)}"
}

// A tick is 2^-16 minutes, so 16 places are enough.
pub fn exact_text(ticks: Ticks) -> Text {
  places = (ticks % ticks_per_minute) * (10.pow(16) / ticks_per_minute)
  "{ticks / ticks_per_minute}.{places.zero_pad(16)}".without_trailing_zeros()
}
