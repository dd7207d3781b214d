test "a large group may use more than a small one, and still beat it" {
  (large, small) = (Standing { ticks: 500, shares: 60 }, Standing { ticks: 400, shares: 40 })
  expect large.beats(small) and not small.beats(large)
  expect ground(large, small) == :less_use_per_share
}

test "one tick decides, even between the largest figures" {
  most = usage.max_total_minutes * usage.ticks_per_minute
  lighter = Standing {
    ticks: most - 1,
    held_minutes: each(0, usage.max_held),
    shares: 1_000_000_000,
  }

  expect lighter.beats(Standing { ..lighter, ticks: most })
}

test "a tie goes to more shares, and then to age" {
  ticks = each(0, 10)
  (large, small) = (Standing { ticks: 2 * ticks, shares: 2 }, Standing { ticks, shares: 1 })
  expect large.beats(small) and ground(large, small) == :more_shares
  expect not small.beats(small) and ground(small, small) == :older
}

test "a held minute weighs the same as a faded one" {
  holding = Standing { ticks: 0, held_minutes: 1, shares: 1 }
  expect ground(holding, Standing { ticks: 65_536, shares: 1 }) == :older
  expect holding.beats(Standing { ticks: 65_537, shares: 1 })
}
