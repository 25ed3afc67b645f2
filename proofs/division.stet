// Why multiplying by a reciprocal gives the quotient.

part of dispatch

// The reciprocal is a little too large, by so little that no dividend reaches the next quotient.
proof fn reciprocal_is_close(n: Int, divisor: Int, reciprocal: Int, scale: Int) {
  require 0 <= n < 1 << 62, divisor > 0, divisor * (1 << 62) <= scale
  require scale < reciprocal * divisor <= scale + divisor
  claim (n / divisor) * scale <= n * reciprocal < (n / divisor + 1) * scale
  claim n == 0 or (n / divisor) * scale < n * reciprocal

  excess = reciprocal * divisor - scale
  left_over = n * reciprocal - (n / divisor) * scale
  prove 0 <= n * excess < scale
  prove n == 0 or n * excess > 0
  prove left_over * divisor == (n % divisor) * scale + n * excess
  prove 0 <= (n % divisor) * scale <= (divisor - 1) * scale
  prove 0 <= left_over * divisor < scale * divisor
  prove 0 <= left_over < scale
}

proof fn reciprocal_divides(n: Int, divisor: Int, reciprocal: Int, shift: Int) {
  require -(1 << 62) < n < 1 << 62, 0 <= shift < 64, 0 < divisor <= 2 * (1 << shift)
  require (1 << 63) * (1 << shift) < reciprocal * divisor <= (1 << 63) * (1 << shift) + divisor
  claim (((2 * n * reciprocal) >> 64) >> shift) + (if n < 0 { 1 } else { 0 }) == n / divisor

  power = 1 << shift
  reciprocal_is_close(if n < 0 { -n } else { n }, divisor, reciprocal, (1 << 63) * power)
  prove (-n) / divisor == -(n / divisor)
  floor = n / divisor - if n < 0 { 1 } else { 0 }
  prove floor * power * (1 << 63) <= n * reciprocal < (floor + 1) * power * (1 << 63)
  prove floor * power <= (2 * n * reciprocal) >> 64 < (floor + 1) * power
}
