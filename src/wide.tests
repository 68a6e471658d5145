import random

test "arithmetic agrees with logarithms, within a scale and across them" (seed: u32) {
  var rng = random.new(seed)
  reach = each(1.0, 30.0, 600.0)
  for _ in 0..100 {
    low = 4000 * rng.float() - 2000
    high = low + 0.01 + reach * rng.float()
    (small, large) = (Wide.from_log(low), Wide.from_log(high))
    share = (low - high).exp()

    expect small.times(large).log().is_near(low + high, 1e-11)
    expect small.over(large).log().is_near(low - high, 1e-11)
    expect small.plus(large).log().is_near(high + share.log1p(), 1e-11)
    expect large.plus(small) == small.plus(large)
    expect large.minus(small).log().is_near(high + (-share).log1p(), 1e-9)
  }
}

test "zero adds nothing, even to a number that's far too small for a float" {
  number = each(zero, one, Wide.from_log(-5000.0), Wide.from_log(-2e18))
  expect zero.plus(number) == number and number.plus(zero) == number
  expect zero.times(number) == zero
  expect zero.log() == -F64.infinity()
}

test "a long product keeps its precision" {
  var product = one
  for count in 1..=1000 { product = product.over(Wide.of(count)) }
  expect product.log().is_near(-F64(1001).ln_gamma(), 1e-9)

  for count in 1..=1000 { product = product.times(Wide.of(count)) }
  expect product.log().is_near(0.0, 1e-13)
}
