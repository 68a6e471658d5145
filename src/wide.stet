// Numbers from 0 up, with a float's precision and no practical limit on their exponent.
//
// A phase multiplies up to 1,000 probabilities, which a float can't hold. Logarithms could, but a
// phase also makes billions of additions, and each would need an exp and an ln.

const radix = F64(2).powi(256)
const most_digits = radix.sqrt()

// Its value is `digits` times `radix` to the power of `scale`. Except in zero, `digits` is within a
// factor of `most_digits` of 1, and `scale` is whole. It can be too large for an Int.
pub type Wide { digits: F64, scale: F64 }

pub const zero: Wide = Wide { digits: 0.0, scale: -F64.infinity() }
pub const one: Wide = Wide { digits: 1.0, scale: 0.0 }

pub fn Wide.of(count: Int) -> Wide {
  require count > 0

  Wide { digits: F64(count), scale: 0.0 }
}

pub fn Wide.from_log(log: F64) -> Wide {
  power = log / radix.ln()
  scale = power.round()
  Wide { digits: ((power - scale) * radix.ln()).exp(), scale }
}

pub fn Wide.log(self) -> F64 { @digits.ln() + @scale * radix.ln() }

pub inline fn Wide.times(self, other: Wide) -> Wide {
  rescaled(@digits * other.digits, @scale + other.scale)
}

// The divisor can't be zero.
pub inline fn Wide.over(self, divisor: Wide) -> Wide {
  rescaled(@digits / divisor.digits, @scale - divisor.scale)
}

pub inline fn Wide.plus(self, other: Wide) -> Wide {
  if @scale >= other.scale {
    rescaled(@digits + other.digits_at(@scale), @scale)
  } else {
    rescaled(@digits_at(other.scale) + other.digits, other.scale)
  }
}

pub inline fn Wide.add(edit self, other: Wide) { self = @plus(other) }

// The difference has to be above zero.
pub fn Wide.minus(self, smaller: Wide) -> Wide {
  rescaled(@digits - smaller.digits_at(@scale), @scale)
}

// Takes a scale that's at least its own. At two or more above, it's too small to change a sum.
inline fn Wide.digits_at(self, scale: F64) -> F64 {
  if scale == @scale { @digits } else if scale == @scale + 1 { @digits / radix } else { 0.0 }
}

inline fn rescaled(digits: F64, scale: F64) -> Wide {
  if digits >= most_digits { return Wide { digits: digits / radix, scale: scale + 1 } }
  if digits < 1 / most_digits { return Wide { digits: digits * radix, scale: scale - 1 } }
  Wide { digits, scale }
}
