fn geometric_mean(all: [Factor]) -> Factor? {
  var factors = Factors()
  for factor in all { factors.add(factor) }
  factors.geometric_mean()
}

expect geometric_mean([]) is none
expect geometric_mean([1]) == 1
expect geometric_mean([100, 1_000, 10_000]) == 1_000
expect geometric_mean([1, 100_000_000]) == 10_000

test "a mean that's exactly whole isn't rounded past itself" {
  expect geometric_mean([250, 490]) == 350

  factor: Factor = each(1, 350, 1_260, 100_000_000)
  expect geometric_mean(List.filled(each(1..40), factor)) == factor
}

test "a mean that's barely over a whole number is rounded up" {
  // The product is 1 more than 10,000 cubed.
  expect geometric_mean([10_001, 99_990_001, 1]) == 10_001
}

test "the mean agrees with the usual formula" (first: Factor, rest: List<Factor>) {
  factors = [first] + rest
  usual = (factors.sum(factor => F64(factor).ln()) / F64(factors.size)).exp()
  mean = geometric_mean(factors) else panic("there are factors")
  expect usual - 0.001 < F64(mean) < usual + 1.001
}
