// How two siblings compare.
import ./usage { Held, Ticks }

pub type Shares = Int where 1 <= it <= 1_000_000_000

// All that a sibling is judged by. It says nothing of subgroups, so they can't sway a comparison.
pub data Standing { ticks: Ticks, held_minutes: Held = 0, shares: Shares }

// Its faded use and its holds together, in ticks.
pub fn Standing.load(self) -> Int { @ticks + @held_minutes * usage.ticks_per_minute }

// What decides between two siblings, in the order that they're tried.
pub type Ground = less_use_per_share | more_shares | older

// Multiplying across compares the two ratios with no rounding. The siblings' total use and total
// shares would cancel out, so no third sibling matters.
fn Standing.weighed_against(self, other: Standing) -> i128 { i128(@load()) * other.shares }

pub fn ground(a: Standing, b: Standing) -> Ground {
  claim match result {
    :less_use_per_share => a.load() * b.shares != b.load() * a.shares
    :more_shares => a.load() * b.shares == b.load() * a.shares and a.shares != b.shares
    :older => a.load() == b.load() and a.shares == b.shares
  }

  if a.weighed_against(b) != b.weighed_against(a) { return :less_use_per_share }
  if a.shares != b.shares { :more_shares } else { :older }
}

// If neither of two siblings beats the other, their ages decide.
pub fn Standing.beats(self, other: Standing) -> Bool {
  claim if @load() * other.shares < other.load() * @shares { result }
  claim if @load() * other.shares > other.load() * @shares { not result }

  // A tie goes to more shares.
  claim if @load() * other.shares == other.load() * @shares { result == (@shares > other.shares) }

  match ground(self, other) {
    :less_use_per_share => @weighed_against(other) < other.weighed_against(self)
    :more_shares => @shares > other.shares
    :older => false
  }
}

// Siblings can always be put in a line: there's no circle in which each beats the next.
pub proof fn beats_is_an_order(a: Standing, b: Standing, c: Standing) {
  claim not (a.beats(b) and b.beats(a))
  claim if a.beats(c) { a.beats(b) or b.beats(c) }
}
