fn sample_of(text: Str) -> Sample? {
  posted = try PostedCount.read(text)
  posted.to_sample(Moment.epoch(), Moment.epoch(), instrument_limit: 10) catch _ { return none }
}

fn kept(text: Str) -> Count? { sample_of(text)?.count }

test "a count that needs no rounding is kept as it is" {
  expect kept(each("104", "104.0", "104.000", "1.04e2", "1040E-1")) == 104
  expect kept(each("0", "-0", "-0.00", "0e999")) == 0
  expect kept("1e7") == 10_000_000
}

test "a count is rounded up, unless it's below the detection limit" {
  expect kept("2419.57") == 2_419.6
  expect kept("10.00000000000000000001") == 10.1
  expect kept("9.99999999999999999999") == 9.9
  expect kept(each("5e-324", "1e-400")) == 0
}

expect kept(each("-1e-400", "-0.05", "10000000.00000000000000000001", "1e19", "1e400")) is none
expect kept(each("", "many", "NaN", "1.2.3", " 12")) is none

test "less than a whole number has that as its detection limit" {
  sample = sample_of(each("<2", "< 2", "<   2.0", "<0.2e1")) else panic("it was refused")
  expect (sample.qualifier, sample.count, sample.detection_limit) == (:less_than, 2, 2)
  expect kept("<1") == 1 and kept("<1e7") == 10_000_000
  expect kept(each("<0", "<-0", "<0.9", "<2.5", "<2.00000000000000000001", "<1.99", "<10000001"))
    is none
}

test "greater than a number that's detected is rounded down" {
  sample = sample_of(each(">10", ">  10.09999999999999999999")) else panic("it was refused")
  expect (sample.qualifier, sample.count, sample.detection_limit) == (:greater_than, 10, 10)
  expect kept(">1e7") == 10_000_000
  expect kept(each(">0", ">9.99999999999999999999", ">10000000.00000000000000000001")) is none
}

expect kept(each(">", "< ", " <10", "<10 ", "<\t10", "<<10", "<>10", ">=10", "<+10", "≤10", "<é"))
  is none

type Thousandths = Int where -1_000 <= it <= 10_000_001_000

test "any count is read as the tenths on either side of it" (count: Thousandths) {
  posted = PostedCount.read("{each("", "<", "> ")}{count}e-3")
  expect posted.map(it => (it.floor.units, it.ceiling.units))
    == if 0 <= count <= 10_000_000_000 { (count / 100, count.ceil_div(100)) } else { none }
  if posted is some(it) { expect PostedCount.read(it.text()) == it }
}
