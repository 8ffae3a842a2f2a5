// What the days so far say about a roster's long-run share of calls answered on time.
import json { Json }
import ./tally { Tally }

// The chance that the range of any of a roster's targets would ever miss its true share, however
// many days it ran for, if its days were normally distributed. Lopsided days miss more often, so
// this is well under the 1% that is promised.
const error_rate = 0.002

// A larger number widens the ranges of the first days, and narrows the later ones.
const tuning_days = 30.0

pub type Fraction = Decimal(4)
pub type Target = Fraction where 0 < it < 1

// How many targets a roster is judged by. They share its chance of a wrong verdict.
pub type TargetCount = Int where it >= 1

pub data Estimate is Json { share: Fraction, low: Fraction, high: Fraction }

pub type Verdict = above | below | too_close

// The sums of products give the spread between days, without a list of the days.
pub type Evidence {
  pub readonly targets: TargetCount,
  pub readonly days: Size = 0,
  pub readonly total: Tally = Tally.new(),
  on_time_squares: Int = 0,
  offered_squares: Int = 0,
  products: Int = 0,
}

pub fn Evidence.new(targets: TargetCount = 1) -> Evidence {
  claim result.days == 0 and result.total.offered == 0 and result.targets == targets

  Evidence { targets }
}

pub fn Evidence.with_day(self, day: Tally) -> Evidence {
  claim result.days == @days + 1 and result.targets == @targets
  claim result.total == @total.plus(day)

  Evidence {
    targets: @targets,
    days: @days + 1,
    total: @total.plus(day),
    on_time_squares: @on_time_squares + day.on_time * day.on_time,
    offered_squares: @offered_squares + day.offered * day.offered,
    products: @products + day.on_time * day.offered,
  }
}

pub fn Evidence.verdict(self, target: Target) -> Verdict {
  claim (result is :above) == (@estimate() is some(range) and range.low > target)
  claim (result is :below) == (@estimate() is some(range) and range.high < target)

  // Whatever the statistics say, a verdict never contradicts the calls that were counted.
  claim if result is :above { @total.on_time * 10_000 > target.units * @total.offered }
  claim if result is :below { @total.on_time * 10_000 < target.units * @total.offered }

  range = @estimate() else return :too_close
  if range.low > target { :above } else if range.high < target { :below } else { :too_close }
}

// Returns none until somebody has called.
pub fn Evidence.estimate(self) -> Estimate? {
  claim is_share_of(result?.share, @total)
  claim if result is some(range) { 0 <= range.low <= range.share <= range.high <= 1 }

  Estimate {
    share: try on_time_share(@total),
    low: max(@share(:down) - @margin(toward: 0.0), 0),
    high: min(@share(:up) + @margin(toward: 1.0), 1),
  }
}

// Returns none if nobody called.
pub fn on_time_share(calls: Tally) -> Fraction? {
  claim is_share_of(result, calls)

  Fraction.from_ratio(calls.on_time, calls.offered, :half_even)
}

// The share is of all callers, to the nearest ten-thousandth.
pub spec fn is_share_of(share: Fraction?, calls: Tally) -> Bool {
  known = share else return calls.offered == 0
  calls.offered > 0
    and 2 * (known.units * calls.offered - 10_000 * calls.on_time).abs() <= calls.offered
}

fn Evidence.share(self, rounding: Round) -> Fraction {
  Fraction.from_ratio(@total.on_time, @total.offered, rounding) else panic("somebody has called")
}

type Margin = Fraction where it >= 0

// Returns how far the true share may lie from the measured one, toward 0 or toward 1.
//
// The samples are whole days, because callers on one day delay each other. A short run may have met
// none of a roster's rare extreme days, and so look steadier than it is. To allow for that, the
// spread includes some imagined days whose share is `toward`. Busy days sway the share most, so
// each is as busy as the average caller's day.
fn Evidence.margin(self, toward: F64) -> Margin {
  offered = F64(@total.offered)
  share = F64(@total.on_time) / offered
  imagined_miss = (share - toward) * F64(@offered_squares) / offered
  squares = @squared_misses(share) + imagined_days(@targets) * imagined_miss.powi(2)
  Fraction.from_float(standard_errors_needed(@days, @targets) * (squares.sqrt() / offered), :up)
    else panic("a margin is finite once somebody has called")
}

// Dividing the error rate among the targets is enough for normal days, but not for lopsided ones,
// whose long runs of bad luck are far likelier. With that alone, 65 targets can miss in 4 runs of
// 100. These extra days keep any number of targets near the rate of one.
fn imagined_days(targets: TargetCount) -> F64 { 3.0 + F64(targets).ln() }

// Returns the sum over the days of (on_time - share * offered)^2.
fn Evidence.squared_misses(self, share: F64) -> F64 {
  sum = F64(@on_time_squares) - 2.0 * share * F64(@products) + share * share * F64(@offered_squares)
  max(sum, 0.0)  // Rounding can leave a sum of zeros slightly negative.
}

// A roster is judged after every day, and an ordinary confidence interval would sooner or later
// clear the target by luck. This is Robbins's normal mixture bound, which holds for all days at
// once.
fn standard_errors_needed(days: Size, targets: TargetCount) -> F64 {
  padded = F64(days) + tuning_days
  rate = error_rate / F64(targets)
  (padded / F64(days) * (padded / (tuning_days * rate * rate)).ln()).sqrt()
}
