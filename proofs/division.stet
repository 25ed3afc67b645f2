// Why multiplying by a reciprocal gives the quotient.

part of dispatch

// The reciprocal is a little too large, by so little that no dividend reaches the next quotient.
proof fn reciprocal_is_close(n: Int, divisor: Int, reciprocal: Int, scale: Int) {
  require 0 <= n < 1 << 62, divisor > 0, divisor * (1 << 62) <= scale
  require scale < reciprocal * divisor <= scale + divisor
  claim (n / divisor) * scale <= n * reciprocal < (n / divisor + 1) * scale
  claim n == 0 or (n / divisor) * scale < n * reciprocal

  excess = reciprocal * divisor - scale
  prove 0 <= n * excess < scale

  // Past the quotient there's the remainder, which is at most divisor - 1, and less than one more.
  left_over = n * reciprocal - (n / divisor) * scale
  prove left_over * divisor == (n % divisor) * scale + n * excess
}

proof fn reciprocal_divides(n: Int, divisor: Int, reciprocal: Int, shift: Int) {
  require -(1 << 62) < n < 1 << 62, 0 <= shift < 64, 0 < divisor <= 2 * (1 << shift)
  require (1 << 63) * (1 << shift) < reciprocal * divisor <= (1 << 63) * (1 << shift) + divisor
  claim (((2 * n * reciprocal) >> 64) >> shift) + (if n < 0 { 1 } else { 0 }) == n / divisor

  power = 1 << shift
  reciprocal_is_close(if n < 0 { -n } else { n }, divisor, reciprocal, (1 << 63) * power)
  prove (-n) / divisor == -(n / divisor)
}
