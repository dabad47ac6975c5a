// What a code's last two symbols are, and why they notice any one or two wrong symbols.
// code.stet works the sums out for itself, so that a slip there can't change what's promised here.
import ./code { Digit, base, row_count, symbol_count }

pub spec fn plain_sum(digits: [Digit], count: Int) -> Int {
  require 0 <= count <= digits.size

  range_list(0, count).sum(at => digits[at])
}

pub spec fn weighted_sum(digits: [Digit], count: Int) -> Int {
  require 0 <= count <= digits.size

  range_list(0, count).sum(at => (row_count - at) * digits[at])
}

pub spec fn sums_agree(digits: [Digit]) -> Bool {
  digits.size == symbol_count
    and digits[14] == plain_sum(digits, row_count) % base
    and digits[15] == weighted_sum(digits, row_count) % base
}

pub spec fn differ_only_at(given: [Digit], meant: [Digit], one: Int, other: Int) -> Bool {
  given.size == meant.size
    and 0 <= one < other < symbol_count
    and every at in 0..given.size { at == one or at == other or given[at] == meant[at] }
}

pub proof fn sums_tell_apart(given: [Digit], meant: [Digit], one: Int, other: Int) {
  require sums_agree(given) and sums_agree(meant) and differ_only_at(given, meant, one, other)
  claim given == meant

  sums_move(given, meant, one, other, row_count)
  if other < row_count {
    // The two slips cancel in the plain sum, so the weighted one is out by a slip times their gap.
    (slip, other_slip) = (given[one] - meant[one], given[other] - meant[other])
    slips_never_cancel(row_count - one, slip, row_count - other, other_slip)
  } else if one < row_count {
    base_is_prime(row_count - one, given[one] - meant[one])
  }
}

proof fn sums_move(given: [Digit], meant: [Digit], one: Int, other: Int, count: Int) {
  require differ_only_at(given, meant, one, other) and 0 <= count <= given.size

  spec slip = if one < count { given[one] - meant[one] } else { 0 }
  spec other_slip = if other < count { given[other] - meant[other] } else { 0 }
  claim plain_sum(given, count) - plain_sum(meant, count) == slip + other_slip
  claim weighted_sum(given, count) - weighted_sum(meant, count)
    == (row_count - one) * slip + (row_count - other) * other_slip

  if count > 0 { sums_move(given, meant, one, other, count - 1) }
}

proof fn slips_never_cancel(weight: Int, slip: Int, other_weight: Int, other_slip: Int) {
  require 0 < other_weight < weight < base and -base < slip < base
  require (slip + other_slip) % base == 0
  require (weight * slip + other_weight * other_slip) % base == 0
  claim slip == 0

  base_is_prime(weight - other_weight, slip)
}

proof fn base_is_prime(weight: Int, slip: Int) {
  require 0 < weight < base and -base < slip < base
  claim slip == 0 or (weight * slip) % base != 0

  prove slip == 0 or (weight * slip) % base != 0 by { cases weight }
}
