import time

fn week_at(text: Str) -> Week { week_of(time.parse(text) else panic("that's a time")) }

test "a week runs from Monday to Sunday, in UTC" {
  expect week_at("1970-01-05T00:00:00Z") == 0 and week_at("1970-01-04T23:59:59Z") == -1
  expect week_at("2027-03-07T23:59:59.999Z") == week_at("2027-03-01T00:00:00Z")
  expect week_at("2027-03-08T00:00:00Z") == week_at("2027-03-01T00:00:00Z") + 1
}

test "a job's weight halves each week, and its minutes stay" {
  used = unused.plus(Charge { minutes: 100, week: 10 })
  expect [10, 11, 13, 900].map(week => in_minutes(used.ticks_in(week))) == [100.0, 50.0, 12.5, 0.0]
  expect used.minutes == 100
}

test "the largest total fits, and fades to nothing" {
  full = unused.plus(Charge { minutes: max_total_minutes, week: 0 })
  expect full.ticks_in(62) == 1 and full.ticks_in(63) == 0
  expect full.plus(Charge { minutes: 1, week: 0 }) fails TooManyMinutes {}
}

type Gap = Int where 0 <= it <= 3
type Lateness = Int where 0 <= it <= 16

test "jobs posted up to 16 weeks late weigh their exact sum, rounded down once" (
  jobs: [(u32, Gap, Lateness); 12],
) {
  last_week = 52
  var used = unused, today = 16, exact = i128(0)
  for (minutes, gap, lateness) in jobs {
    today += gap
    used = used.plus(Charge { minutes, week: today - lateness })
    exact += i128(minutes) * ticks_per_minute * 2.pow(today - lateness)
  }

  for week in today..=last_week { expect used.ticks_in(week) == exact / 2.pow(week) }
}
