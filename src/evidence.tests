import random
import ./routing { Outcome }

fn day(on_time: Size, offered: Size) -> Tally {
  Tally.of(
    List.filled_by(offered, i => if i < on_time { Outcome.answered(0, 0) } else { :hung_up }),
    0,
  )
}

// Adds days until there's a verdict, or for 1,000 days. Returns the verdict and the days it took.
fn judge(target: Target, next_day: fn(Int) -> Tally) -> (Verdict, Int) {
  var evidence = Evidence.new()
  while evidence.days < 1000 and evidence.verdict(target) is :too_close {
    evidence = evidence.with_day(next_day(evidence.days))
  }

  (evidence.verdict(target), evidence.days)
}

test "days with no callers give no share and no verdict" {
  expect Evidence.new().with_day(day(0, 0)).estimate() is none
  expect judge(0.8, _ => day(0, 0)) == (:too_close, 1000)
}

// The misses' squares add up to 100 * 10^2, and 100 days need 4.2502 standard errors. So the
// margins are 4.2502 * sqrt(10000 + 3 * 80^2) / 10000 and 4.2502 * sqrt(10000 + 3 * 20^2) / 10000.
test "a range matches one that was worked out by hand" {
  var evidence = Evidence.new()
  for _ in 0..50 {
    evidence = evidence.with_day(day(70, 100)).with_day(day(90, 100))
  }

  expect evidence.estimate() == Estimate { share: 0.8, low: 0.7273, high: 0.8450 }
}

// Works from a list of the days, where the real code has only running sums.
fn plain_margin(days: [Tally], share: F64, toward: F64, targets: F64) -> F64 {
  count = F64(days.size)
  offered = F64(days.sum(each => each.offered))
  misses = days.sum(each => (F64(each.on_time) - share * F64(each.offered)).powi(2))
  typical_size = days.sum(each => F64(each.offered) * (F64(each.offered) / offered))
  imagined = (3.0 + targets.ln()) * ((share - toward) * typical_size).powi(2)
  odds = (1.0 + count / 30.0) * 250_000.0 * targets * targets
  ((misses + imagined) * (1.0 + 30.0 / count) * odds.ln()).sqrt() / offered
}

test "a range over days of different sizes matches a plain sum" (seed: Int) {
  busiest = each(1, 10, 200)
  targets: TargetCount = each(1, 2, 65)
  var rng = random.new(seed), days: List<Tally> = [day(1, 1)]
  for _ in 0..rng.below(300) {
    offered = rng.below(busiest + 1)
    days.push(day(rng.below(offered + 1), offered))
  }

  var evidence = Evidence.new(targets)
  for tally in days { evidence = evidence.with_day(tally) }

  range = evidence.estimate() else panic("somebody has called")
  share = F64(days.sum(tally => tally.on_time)) / F64(days.sum(tally => tally.offered))

  // The share and the margin are each rounded outward to four places.
  low = max(share - plain_margin(days, share, 0.0, F64(targets)), 0.0)
  high = min(share + plain_margin(days, share, 1.0, F64(targets)), 1.0)
  expect -1e-9 < low - F64(range.low) < 0.0002
  expect -1e-9 < F64(range.high) - high < 0.0002
}

test "the closer a roster is to the target, the longer it takes to judge" {
  (far, far_days) = judge(0.8, _ => day(95, 100))
  (near, near_days) = judge(0.8, _ => day(82, 100))
  expect far is :above and near is :above
  expect far_days == 51 and near_days > 4 * far_days
  expect judge(0.8, _ => day(78, 100)).0 is :below
  expect judge(0.8, _ => day(80, 100)) == (:too_close, 1000)
}

test "a handful of lucky callers isn't enough" {
  expect judge(0.8, n => if n % 200 == 0 { day(1, 1) } else { day(0, 0) }).0 is :too_close
}

test "a run of perfect days doesn't hide a rare bad one" {
  expect judge(0.99, n => day(if n % 80 == 79 { 0 } else { 20 }, 20)).0 is :too_close
}

test "a roster exactly on target gets a verdict in at most 1 run of 100" {
  // Each list averages 80%. The second is as lopsided as days can be.
  days = each([6, 7, 8, 9, 10], [0, 10, 10, 10, 10]).map(on_time => day(on_time, 10))
  var rng = random.new(1), verdicts = 0
  for _ in 0..400 {
    if judge(0.8, _ => days[rng.below(days.size)]).0 is not :too_close { verdicts += 1 }
  }

  expect verdicts <= 4
}

// Returns whether the range leaves out `share` on any of 500 days.
fn ever_misses(share: Target, targets: TargetCount = 1, next_day: fn() -> Tally) -> Bool {
  var evidence = Evidence.new(targets)
  for _ in 0..500 {
    evidence = evidence.with_day(next_day())
    if evidence.estimate() is some(range) and not (range.low <= share <= range.high) { return true }
  }

  false
}

// Each day's callers are all on time or all late, as when one long call can tie up the only agent.
// No days with the same share are further apart than those.
test "a range holds the true share in 99 runs of 100, however quiet or uneven the days are" {
  set_time_limit(120s)
  share: Target = each(0.05, 0.5, 0.8, 0.95, 0.98)
  sizes: List<Size> = each([1], [10], [0, 0, 0, 1], [0, 0, 1, 1, 3], [2, 2, 20])
  good = sizes.map(size => day(size, size))
  bad = sizes.map(size => day(0, size))
  var rng = random.new(1), misses = 0
  for _ in 0..2000 {
    has_missed = ever_misses(share, () => {
      at = rng.below(sizes.size)
      if rng.chance(F64(share)) { good[at] } else { bad[at] }
    })

    if has_missed { misses += 1 }
  }

  expect misses <= 20
}

// Returns the exact chance that the range leaves out `share` on any of 500 days, when each day has
// one caller. It follows every run at once, since runs with the same count have the same range.
fn chance_of_a_miss(share: Target, targets: TargetCount) -> F64 {
  var runs = Map.of_pairs([(0, (Evidence.new(targets), 1.0))]), missed = 0.0
  for _ in 0..500 {
    for _, (before, chance) in replace(edit runs, Map()) {
      for (on_time, odds) in [(1, F64(share)), (0, 1.0 - F64(share))] {
        evidence = before.with_day(day(on_time, 1))
        if evidence.estimate() is some(range) and range.low <= share <= range.high {
          runs.get_or_insert(evidence.total.on_time, (evidence, 0.0)).1 += chance * odds
        } else {
          missed += chance * odds
        }
      }
    }
  }

  missed
}

// The chance that any of them misses is at most the sum of their chances, however they're related.
test "the ranges of all of a roster's targets hold together in 99 runs of 100" {
  share: Target = each(0.02, 0.05, 0.5, 0.8, 0.95)
  targets: TargetCount = each(1, 2, 5, 17, 65)
  expect 0.0 < F64(targets) * chance_of_a_miss(share, targets) <= 0.01
}

test "17 ranges over uneven days hold together in 99 runs of 100" {
  set_time_limit(120s)
  sizes: List<Size> = each([0, 0, 1, 1, 3], [2, 2, 20])
  good = sizes.map(size => day(size, size))
  bad = sizes.map(size => day(0, size))
  var rng = random.new(1), misses = 0
  for _ in 0..1000 * 17 {
    has_missed = ever_misses(0.05, targets: 17, () => {
      at = rng.below(sizes.size)
      if rng.chance(0.05) { good[at] } else { bad[at] }
    })

    if has_missed { misses += 1 }
  }

  expect misses <= 10
}
