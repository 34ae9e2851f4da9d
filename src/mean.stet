// An exact geometric mean. With floats, a mean that's just at a limit could land on either side of
// it, so they only make the first guess here, and whole numbers decide.
import big { Nat, power }

// The largest count, in tenths.
pub type Factor = Int where 1 <= it <= 100_000_000

// Some factors, multiplied together.
type Word = Int where it >= 1

pub spec fn product(factors: [Word]) -> Int {
  claim result >= 1

  last = factors.last() else return 1
  product(factors[..factors.size - 1]) * last
}

// Whether the true geometric mean, with no rounding, is more than `level`.
pub spec fn mean_exceeds(factors: [Factor], level: Int) -> Bool {
  product(factors) > power(level, factors.size)
}

// A mean's factors, in at most four bytes each, since a full server leaves a request little memory.
// They're multiplied into `last_word` until the next won't fit.
pub type Factors {
  pub readonly all: ProofOnly<List<Factor>> = proof_only([]),
  pub readonly size: Size = 0,
  words: List<Word> = [],
  last_word: Word = 1,
}
  claim @size == @all.size and product(@words) * @last_word == product(@all)

pub fn Factors.new() -> Factors { Factors {} }

pub fn Factors.add(edit self, factor: Factor) {
  claim @all == old @all + [factor]

  if @last_word.checked_mul(factor) is some(word) {
    @last_word = word
  } else {
    @words.push(@last_word)
    @last_word = factor
  }

  @size += 1
  @all = proof_only(@all + [factor])
}

// Returns the mean rounded up, so it exceeds a whole number just when the true mean does.
pub fn Factors.geometric_mean(self) -> Factor? {
  claim (result is none) == @all.is_empty()
  claim if result is some(mean) {
    every level: Size { (mean > level) == mean_exceeds(@all, level) }
  }

  claim if result is some(mean) { @all.any(it => it <= mean) and @all.any(it => it >= mean) }

  if @size == 0 { return none }

  total = multiply(@words).mul(Nat.from_u64(u64(@last_word)))
  var mean = @estimate()
  if exceeds_power(total, mean, @size) {
    mean += 1
    while exceeds_power(total, mean, @size) { mean += 1 }
  } else {
    while not exceeds_power(total, mean - 1, @size) { mean -= 1 }
  }

  proof mean_decides_every_level(@all, mean)
  proof mean_is_between(@all, mean)
  mean
}

fn Factors.estimate(self) -> Int {
  claim result >= 1

  logarithm = (@words.sum(word => F64(word).ln()) + F64(@last_word).ln()) / F64(@size)
  logarithm.exp().ceil().to_int(1, 100_000_001) else panic("a mean is close to its factors' range")
}

fn exceeds_power(total: Nat, base: Int, exponent: Size) -> Bool {
  require base >= 0
  claim result == (total.value() > power(base, exponent))

  total.compare(Nat.from_u64(u64(base)).pow(exponent)) > 0
}

// Multiplies by halves, since taking one factor at a time would be quadratic.
// allow(deep-input): each call halves the list.
fn multiply(factors: [Word]) -> Nat {
  claim terminates
  claim result.value() == product(factors)

  if factors.is_empty() { return Nat.from_u64(1) }
  if factors.size == 1 { return Nat.from_u64(u64(factors[0])) }

  middle = factors.size / 2
  proof product_splits(factors, middle)
  multiply(factors[..middle]).mul(multiply(factors[middle..]))
}

proof fn mean_decides_every_level(factors: [Factor], mean: Int) {
  require mean >= 1, mean_exceeds(factors, mean - 1), not mean_exceeds(factors, mean)
  claim every level: Size { (mean > level) == mean_exceeds(factors, level) } by {
    if mean > level {
      power_never_falls(level, mean - 1, factors.size)
    } else {
      power_never_falls(mean, level, factors.size)
    }
  }
}

proof fn mean_is_between(factors: [Factor], mean: Int) {
  require factors.size >= 1,
    mean >= 1,
    mean_exceeds(factors, mean - 1),
    not mean_exceeds(factors, mean)
  claim factors.any(it => it <= mean) and factors.any(it => it >= mean)

  if factors.all(it => it > mean) {
    product_is_between(factors, mean + 1, 100_000_000)
    power_grows(mean, mean + 1, factors.size)
  }

  if factors.all(it => it < mean) { product_is_between(factors, 1, mean - 1) }
}

proof fn product_splits(factors: [Word], at: Int) {
  require 0 <= at <= factors.size
  claim product(factors) == product(factors[..at]) * product(factors[at..])

  if at < factors.size { product_splits(factors[..factors.size - 1], at) }
}

proof fn product_is_between(factors: [Factor], low: Int, high: Int) {
  require low >= 1, high >= 1, every factor in factors { low <= factor <= high }
  claim power(low, factors.size) <= product(factors) <= power(high, factors.size)

  if factors.size > 0 { product_is_between(factors[..factors.size - 1], low, high) }
}

proof fn power_never_falls(low: Int, high: Int, exponent: Int) {
  require 0 <= low <= high
  claim 0 <= power(low, exponent) <= power(high, exponent)

  if exponent > 0 { power_never_falls(low, high, exponent - 1) }
}

proof fn power_grows(low: Int, high: Int, exponent: Int) {
  require 0 <= low < high, exponent >= 1
  claim power(low, exponent) < power(high, exponent)
}
