// Gives out numbers, and keeps some of them in an order. It takes 8 bytes for each number given.
//
// The numbers in the order make a doubly linked list. The others are gone, and never come back.
// Consecutive gone numbers make a run, and the two ends of a run lead to each other, so that
// `highest` can pass the whole run in one step. Both uses share a number's Links:
//
//     the number is        previous                  next
//     in the order         the number before it      the number after it
//     at an end of a run   the run's other end       itself
//     inside a run         stale, and never read     itself

import ./headers { word_at }

// How many numbers can be given. That leaves one u32 over, for a link that leads nowhere.
pub const max_numbers = 0xffff_ffff

const nowhere: u32 = max_numbers

data Links { previous: u32, next: u32 }

internal type Order {
  links: List<Links>,
  head: u32,
  tail: u32,
  pub readonly count: Size,

  // The order as a plain list, which the claims are written in terms of.
  pub readonly numbers: ProofOnly<List<u32>>,
}
  claim @count == @numbers.size <= @links.size <= max_numbers
  claim @head == link_to(@numbers, 0) and @tail == link_to(@numbers, @numbers.size - 1)
  claim are_distinct(@numbers)
  claim are_linked(@links, @numbers)
  claim are_others_gone(@links, @numbers)
  claim are_runs_marked(@links, @links.size)

internal fn Order.new() -> Order {
  claim result.given() == 0 and result.numbers.size == 0
  claim never panics

  Order { links: [], head: nowhere, tail: nowhere, count: 0, numbers: proof_only([]) }
}

internal inline fn Order.given(self) -> Size { @links.size }

internal inline fn Order.has(self, number: Int) -> Bool {
  claim result == @holds(number)

  0 <= number < @links.size and not is_gone(@links, number)
}

internal inline fn Order.first(self) -> u32? {
  claim result == @numbers.first()

  followed(@head)
}

internal inline fn Order.last(self) -> u32? {
  claim result == @numbers.last()

  followed(@tail)
}

internal inline fn Order.before(self, number: Int) -> u32? {
  require @has(number)
  claim result == @numbers.get(@place_of(number) - 1)

  followed(@links[number].previous)
}

internal inline fn Order.after(self, number: Int) -> u32? {
  require @has(number)
  claim result == @numbers.get(@place_of(number) + 1)

  followed(@links[number].next)
}

// Returns the highest number that's in the order, or none if that's empty.
internal inline fn Order.highest(self) -> u32? {
  claim if result is some(number) { @holds(number) }
  claim every other: Int {
    if @holds(other) { result is some(number) and other <= number }
  }

  if @count == 0 { return none }

  // If the newest number is gone, the answer is just below its run.
  newest = u32(@links.size - 1)
  if is_gone(@links, newest) { other_end(@links, newest) - 1 } else { newest }
}

// Gives the next number, and puts it just before another, or last if that's none. Returns none if
// they've all been given.
internal fn Order.add(edit self, before: u32?) -> u32? {
  require if before is some(other) { @has(other) }
  spec at = if before is some(other) { (old self).place_of(other) } else { old @numbers.size }
  claim (result is none) == ((old self).given() == max_numbers)
  claim if result is some(number) {
    number == (old self).given()
      and @given() == number + 1
      and @numbers == (old @numbers)[..at] + [number] + (old @numbers)[at..]
  } else {
    identical(self, old self)
  }

  claim every other: Int {
    @holds(other) == ((result is some(number) and other == number) or (old self).holds(other))
  }

  claim never panics

  if @links.size >= max_numbers { return none }
  number = u32(@links.size)
  next = before else nowhere
  previous = if next == nowhere { @tail } else { @links[next].previous }
  @links.push(Links { previous, next })
  if previous == nowhere { @head = number } else { @links[previous].next = number }
  if next == nowhere { @tail = number } else { @links[next].previous = number }
  @count += 1
  @numbers = proof_only(@numbers[..at] + [number] + @numbers[at..])
  number
}

internal fn Order.remove(edit self, number: u32) {
  require @has(number)
  spec at = (old self).place_of(number)
  claim @numbers == (old @numbers).without(at) and @given() == (old self).given()
  claim every other: Int {
    @holds(other) == (other != number and (old self).holds(other))
  }

  claim never panics

  Links { previous, next } = @links[number]
  if previous == nowhere { @head = next } else { @links[previous].next = next }
  if next == nowhere { @tail = previous } else { @links[next].previous = previous }
  @links[number] = gone_links(number)
  @count -= 1
  @numbers = proof_only(@numbers.without(at))

  // The number joins any runs that are beside it.
  first = if is_gone(@links, Int(number) - 1) { other_end(@links, number - 1) } else { number }
  last = if is_gone(@links, Int(number) + 1) { other_end(@links, number + 1) } else { number }
  prove are_distinct(@numbers)
    and are_linked(@links, @numbers)
    and are_others_gone(@links, @numbers)
  prove is_run(@links, @links.size, first, last)
  mark_run(edit @links, first, last)
}

// Adds a byte for each number given, which is 1 if it's in the order and 0 if not, and then the
// order itself, as u32s.
internal fn Order.save(self, edit saved: List<u8>) {
  spec start = old saved.size
  spec listed_start = start + @given()
  claim (old saved).is_prefix_of(saved) and saved.size == listed_start + 4 * @count
  claim @is_saved_as(saved[start..listed_start], saved[listed_start..])
  claim never panics

  for number in 0..@given() {
    invariant every earlier in 0..number { saved[start + earlier] == @flag_of(earlier) }

    saved.push(u8(@has(number)))
  }

  var next = @first()
  spec flagged = saved
  spec var done = 0
  while next is some(number) {
    invariant 0 <= done <= @count and next == @numbers.get(done)
    invariant flagged.is_prefix_of(saved) and saved.size == listed_start + 4 * done
    invariant every at in 0..done { word_at(saved[listed_start..], 4 * at) == @numbers[at] }
    decreases @count - done

    saved.put_le32(number)
    next = @after(number)
    spec done += 1
  }
}

// Reads the two parts that `save` adds. Returns none unless they name the same numbers, once each.
internal fn Order.load(flags: [u8], listed: [u8]) -> Order? {
  require flags.size <= max_numbers, listed.size % 4 == 0
  claim if result is some(order) { order.is_saved_as(flags, listed) }
  claim every original: Order {
    if original.is_saved_as(flags, listed) { result is not none }
  }

  claim never panics

  var links = List.filled_by(flags.size, number => gone_links(u32(number)))
  Chain { head, tail, numbers } = try link_in_order(edit links, listed)
  prove every original: Order {
    if original.is_saved_as(flags, listed) { original.numbers == numbers }
  }

  if not flags_agree(flags, links) { return none }
  mark_runs(edit links, flags, numbers)
  proof pigeonhole_in_range(numbers, each => each, 0, links.size)
  Order { links, head, tail, count: listed.size / 4, numbers }
}

// The ends of a linked list, and its numbers.
data Chain { head: u32, tail: u32, numbers: ProofOnly<List<u32>> }

// Links the numbers that are listed, among links that all start out as gone. Returns none if one is
// listed twice, or was never given.
inline fn link_in_order(edit links: [Links], listed: [u8]) -> Chain? {
  proved require links.size <= max_numbers, are_others_gone(links, [])
  claim if result is some(chain) {
    are_linked(links, chain.numbers)
      and every at, number in chain.numbers { number == word_at(listed, 4 * at) }
  }

  var head = nowhere, tail = nowhere
  spec var numbers = List<u32>()
  for at in 0..listed.size / 4 {
    invariant links.size == old links.size and numbers.size == at
    invariant are_distinct(numbers)
      and are_linked(links, numbers)
      and are_others_gone(links, numbers)
    invariant head == link_to(numbers, 0) and tail == link_to(numbers, at - 1)

    number = listed.load_le32(4 * at)
    prove number == word_at(listed, 4 * at)
    if not is_gone(links, number) { return none }
    links[number] = Links { previous: tail, next: nowhere }
    if tail == nowhere { head = number } else { links[tail].next = number }
    tail = number
    spec numbers += [number]
  }

  Chain { head, tail, numbers: proof_only(numbers) }
}

// Whether each number's flag is 0 if it's gone, and 1 if it isn't.
inline fn flags_agree(flags: [u8], links: [Links]) -> Bool {
  require flags.size == links.size
  claim result == are_flagged(links, flags)

  // With no branch, this loop is vectorized.
  var differences = u8(0)
  for number, flag in flags { differences |= flag ^ u8(not is_gone(links, number)) }
  differences == 0
}

// Marks each run of numbers whose flags are 0, and leaves the linked list as it is.
inline fn mark_runs(edit links: [Links], flags: [u8], numbers: ProofOnly<List<u32>>) {
  proved require links.size <= max_numbers, are_flagged(links, flags)
  proved require are_linked(links, numbers), are_others_gone(links, numbers)
  claim are_linked(links, numbers) and are_others_gone(links, numbers)
  claim are_runs_marked(links, links.size)

  var first = 0
  for number, flag in flags {
    invariant are_linked(links, numbers)
      and are_others_gone(links, numbers)
      and are_flagged(links, flags)

    // A run is marked as far as it has been read, and marked again each time that it grows.
    invariant are_runs_marked(links, number)
    invariant first == number or is_run(links, number, first, number - 1)
    invariant not is_in_run(links, number, first - 1)

    if flag == 1 { first = number + 1 } else { mark_run(edit links, u32(first), u32(number)) }
  }
}

inline fn followed(link: u32) -> u32? {
  if link == nowhere { none } else { link }
}

// The links of a gone number that's a run by itself.
inline fn gone_links(number: u32) -> Links { Links { previous: number, next: number } }

// Whether a number was given, and has left the order.
inline fn is_gone(links: [Links], number: Int) -> Bool {
  0 <= number < links.size and links[number].next == number
}

// Returns the last number of a run, given its first, or the first, given its last.
inline fn other_end(links: [Links], end: u32) -> u32 { links[end].previous }

inline fn mark_run(edit links: [Links], first: u32, last: u32) {
  links[first].previous = last
  links[last].previous = first
}

// The claims are written in these terms.

spec fn link_to(numbers: [u32], at: Int) -> Int {
  if 0 <= at < numbers.size { numbers[at] } else { max_numbers }
}

spec fn are_distinct(numbers: [u32]) -> Bool {
  every later in 0..numbers.size {
    every earlier in 0..later { numbers[earlier] != numbers[later] }
  }
}

// Whether each of these numbers links to its neighbors.
spec fn are_linked(links: [Links], numbers: [u32]) -> Bool {
  every at, number in numbers {
    number < links.size
      and links[number].previous == link_to(numbers, at - 1)
      and links[number].next == link_to(numbers, at + 1)
  }
}

spec fn are_others_gone(links: [Links], numbers: [u32]) -> Bool {
  every number, each in links {
    each.next == number or (number <= max_numbers and numbers.has(u32(number)))
  }
}

// Whether each number has the flag 0 if it's gone, and 1 if it isn't.
spec fn are_flagged(links: [Links], flags: [u8]) -> Bool {
  flags.size == links.size and every number, flag in flags {
    flag == if links[number].next == number { 0 } else { 1 }
  }
}

// Whether each end of each run leads to the other, among the numbers below `end`.
spec fn are_runs_marked(links: [Links], end: Int) -> Bool {
  every number in 0..min(end, links.size) {
    if links[number].next == number {
      other = links[number].previous
      (is_in_run(links, end, number - 1) or is_run(links, end, number, other))
        and (is_in_run(links, end, number + 1) or is_run(links, end, other, number))
    }
  }
}

// Whether the numbers from `first` to `last` are all gone, and those on either side of them aren't.
spec fn is_run(links: [Links], end: Int, first: Int, last: Int) -> Bool {
  first <= last
    and (every number in first..=last { is_in_run(links, end, number) })
    and not is_in_run(links, end, first - 1)
    and not is_in_run(links, end, last + 1)
}

spec fn is_in_run(links: [Links], end: Int, number: Int) -> Bool {
  0 <= number < min(end, links.size) and links[number].next == number
}

internal spec fn Order.holds(self, number: Int) -> Bool { @place_of(number) < @numbers.size }

// Where a number is in the order, or the order's size if it isn't there.
internal spec fn Order.place_of(self, number: Int) -> Int {
  @numbers.find_where(each => each == number) else @numbers.size
}

internal spec fn Order.is_saved_as(self, flags: [u8], listed: [u8]) -> Bool {
  flags.size == @links.size
    and listed.size == 4 * @numbers.size
    and (every number, flag in flags { flag == @flag_of(number) })
    and every at, number in @numbers { word_at(listed, 4 * at) == number }
}

spec fn Order.flag_of(self, number: Int) -> Int {
  if @holds(number) { 1 } else { 0 }
}
