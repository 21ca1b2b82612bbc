// Lemmas about alignment.
part of shapes

internal proof fn smaller_power_divides(small: u32, large: u32) {
  require small.is_power_of_two(), large.is_power_of_two(), small <= large
  claim large % small == 0
}

// Two multiples of an alignment are never closer than it.
internal proof fn multiples_are_apart(low: Int, high: Int, align: Int) {
  require is_multiple(low, align), is_multiple(high, align), low < high + align
  claim low <= high
}

internal proof fn multiples_add(a: Int, b: Int, align: Int) {
  require is_multiple(a, align), is_multiple(b, align)
  claim is_multiple(a + b, align)
}

internal proof fn multiples_scale(number: Int, times: Int, align: Int) {
  require is_multiple(number, align), times >= 0
  claim is_multiple(number * times, align)
}

internal proof fn multiple_of_multiple(number: Int, large: Int, small: Int) {
  require is_multiple(number, large), is_multiple(large, small)
  claim is_multiple(number, small)
}

// Starting later by a multiple of the alignment adds no padding.
internal proof fn slack_adds_no_padding(offset: Int, tight: Int, slack: Int, align: Int) {
  require 0 <= offset <= tight + slack, tight >= 0, is_multiple(slack, align)
  claim rounded_up(offset, align) <= rounded_up(tight, align) + slack

  multiples_add(rounded_up(tight, align), slack, align)
}

// Padding is the same whether it's measured from 0 or from an aligned start.
internal proof fn padding_is_relative(start: Int, offset: Int, align: Int) {
  require offset >= 0, is_multiple(start, align)
  claim rounded_up(start + offset, align) == start + rounded_up(offset, align)
}
