// Gives out numbers, and keeps some of them in an order. It's a doubly linked list that takes 8
// bytes for each number given.

import ./headers { word_at }

// How many numbers can be given. That leaves one u32 over, for a link that leads nowhere.
pub const max_numbers = 0xffff_ffff

const nowhere: u32 = max_numbers

// A number that has left the order has itself as `next`. Consecutive ones make a run, and each end
// of a run has the other end as `previous`, so that the whole run can be passed in one step.
data Links { previous: u32, next: u32 }

internal type Order {
  links: List<Links>,
  head: u32,
  tail: u32,
  pub readonly count: Size,

  // The order as a plain list, which the claims are written in terms of.
  pub readonly numbers: ProofOnly<List<u32>>,
}
  claim @count == @numbers.size <= @links.size <= max_numbers
  claim @head == link_to(@numbers, 0) and @tail == link_to(@numbers, @numbers.size - 1)
  claim are_distinct(@numbers)
  claim are_linked(@links, @numbers)
  claim are_others_gone(@links, @numbers)
  claim are_runs_marked(@links, @links.size)

internal fn Order.new() -> Order {
  claim result.given() == 0 and result.numbers.size == 0
  claim never panics

  Order { links: [], head: nowhere, tail: nowhere, count: 0, numbers: proof_only([]) }
}

inline fn unlinked(number: u32) -> Links { Links { previous: number, next: number } }

inline fn is_gone(links: [Links], number: Int) -> Bool {
  0 <= number < links.size and links[number].next == number
}

inline fn mark_run(edit links: [Links], first: u32, last: u32) {
  links[first].previous = last
  links[last].previous = first
}

internal inline fn Order.given(self) -> Size { @links.size }

internal inline fn Order.has(self, number: Int) -> Bool {
  claim result == @holds(number)

  0 <= number < @links.size and @links[number].next != number
}

internal inline fn Order.first(self) -> u32? {
  claim result == @numbers.first()

  followed(@head)
}

internal inline fn Order.last(self) -> u32? {
  claim result == @numbers.last()

  followed(@tail)
}

internal inline fn Order.before(self, number: Int) -> u32? {
  require @has(number)
  claim result == @numbers.get(@place_of(number) - 1)

  followed(@links[number].previous)
}

internal inline fn Order.after(self, number: Int) -> u32? {
  require @has(number)
  claim result == @numbers.get(@place_of(number) + 1)

  followed(@links[number].next)
}

// Returns the highest number that's in the order.
internal inline fn Order.highest(self) -> u32? {
  claim if result is some(number) { @holds(number) }
  claim every other: Int {
    if @holds(other) { result is some(number) and other <= number }
  }

  top = @links.size - 1
  u32.of(if is_gone(@links, top) { Int(@links[top].previous) - 1 } else { top })
}

inline fn followed(link: u32) -> u32? {
  if link == nowhere { none } else { link }
}

// Gives the next number, and puts it just before another, or last if that's none. Returns none if
// they've all been given.
internal fn Order.add(edit self, before: u32?) -> u32? {
  require if before is some(other) { @has(other) }
  spec at = if before is some(other) { (old self).place_of(other) } else { old @numbers.size }
  claim (result is none) == ((old self).given() == max_numbers)
  claim if result is some(number) {
    number == (old self).given()
      and @given() == number + 1
      and @numbers == (old @numbers)[..at] + [number] + (old @numbers)[at..]
  } else {
    identical(self, old self)
  }

  claim every other: Int {
    @holds(other) == ((result is some(number) and other == number) or (old self).holds(other))
  }

  claim never panics

  if @links.size >= max_numbers { return none }
  number = u32(@links.size)
  next = before else nowhere
  previous = if next == nowhere { @tail } else { @links[next].previous }
  @links.push(Links { previous, next })
  if previous == nowhere { @head = number } else { @links[previous].next = number }
  if next == nowhere { @tail = number } else { @links[next].previous = number }
  @count += 1
  @numbers = proof_only(@numbers[..at] + [number] + @numbers[at..])
  number
}

internal fn Order.remove(edit self, number: u32) {
  require @has(number)
  spec at = (old self).place_of(number)
  claim @numbers == (old @numbers).without(at) and @given() == (old self).given()
  claim every other: Int {
    @holds(other) == (other != number and (old self).holds(other))
  }

  claim never panics

  Links { previous, next } = @links[number]
  if previous == nowhere { @head = next } else { @links[previous].next = next }
  if next == nowhere { @tail = previous } else { @links[next].previous = previous }
  @links[number] = unlinked(number)
  @count -= 1
  @numbers = proof_only(@numbers.without(at))

  // The number joins any runs that are beside it.
  first = if is_gone(@links, Int(number) - 1) { @links[number - 1].previous } else { number }
  last = if is_gone(@links, Int(number) + 1) { @links[number + 1].previous } else { number }
  prove are_distinct(@numbers)
    and are_linked(@links, @numbers)
    and are_others_gone(@links, @numbers)
  prove is_run(@links, @links.size, first, last)
  mark_run(edit @links, first, last)
}

// Adds a byte for each number given, which is 1 if it's in the order and 0 if not, and then the
// order itself, as u32s.
internal fn Order.save(self, edit saved: List<u8>) {
  spec start = old saved.size
  spec listed_start = start + @given()
  claim (old saved).is_prefix_of(saved) and saved.size == listed_start + 4 * @count
  claim @is_saved_as(saved[start..listed_start], saved[listed_start..])
  claim never panics

  for number in 0..@given() {
    invariant every earlier in 0..number { saved[start + earlier] == @flag_of(earlier) }

    saved.push(u8(@has(number)))
  }

  var next = @first()
  spec flagged = saved
  spec var done = 0
  while next is some(number) {
    invariant 0 <= done <= @count and next == @numbers.get(done)
    invariant flagged.is_prefix_of(saved) and saved.size == listed_start + 4 * done
    invariant every at in 0..done { word_at(saved[listed_start..], 4 * at) == @numbers[at] }
    decreases @count - done

    saved.put_le32(number)
    next = @after(number)
    spec done += 1
  }
}

// Reads the two parts that `save` adds. Returns none unless they name the same numbers, once each.
internal fn Order.load(flags: [u8], listed: [u8]) -> Order? {
  require flags.size <= max_numbers, listed.size % 4 == 0
  claim if result is some(order) { order.is_saved_as(flags, listed) }
  claim every original: Order {
    if original.is_saved_as(flags, listed) { result is not none }
  }

  claim never panics

  var links = List.filled_by(flags.size, number => unlinked(u32(number)))
  var head = nowhere, tail = nowhere
  spec var numbers = List<u32>()
  for at in 0..listed.size / 4 {
    invariant links.size == flags.size and numbers.size == at
    invariant are_distinct(numbers)
      and are_linked(links, numbers)
      and are_others_gone(links, numbers)
    invariant head == link_to(numbers, 0) and tail == link_to(numbers, at - 1)

    number = listed.load_le32(4 * at)
    prove number == word_at(listed, 4 * at)
    if not is_gone(links, number) { return none }
    links[number] = Links { previous: tail, next: nowhere }
    if tail == nowhere { head = number } else { links[tail].next = number }
    tail = number
    spec numbers += [number]
  }

  prove every original: Order {
    if original.is_saved_as(flags, listed) { original.numbers == numbers }
  }

  var run_start = 0
  for number, flag in flags {
    invariant links.size == flags.size
      and are_linked(links, numbers)
      and are_others_gone(links, numbers)

    // A run is marked as far as it has been read, and marked again each time that it grows.
    invariant are_runs_marked(links, number)
    invariant run_start == number or is_run(links, number, run_start, number - 1)
    invariant not is_in_run(links, number, run_start - 1)

    if flag != u8(not is_gone(links, number)) { return none }
    if flag == 1 {
      run_start = number + 1
    } else {
      mark_run(edit links, u32(run_start), u32(number))
    }
  }

  proof pigeonhole_in_range(numbers, each => each, 0, links.size)
  Order { links, head, tail, count: listed.size / 4, numbers: proof_only(numbers) }
}

// The claims are written in these terms.

spec fn link_to(numbers: [u32], at: Int) -> Int {
  if 0 <= at < numbers.size { numbers[at] } else { max_numbers }
}

spec fn are_distinct(numbers: [u32]) -> Bool {
  every later in 0..numbers.size {
    every earlier in 0..later { numbers[earlier] != numbers[later] }
  }
}

// Whether each of these numbers links to its neighbors.
spec fn are_linked(links: [Links], numbers: [u32]) -> Bool {
  every at, number in numbers {
    number < links.size
      and links[number].previous == link_to(numbers, at - 1)
      and links[number].next == link_to(numbers, at + 1)
  }
}

spec fn are_others_gone(links: [Links], numbers: [u32]) -> Bool {
  every number, each in links {
    each.next == number or (number <= max_numbers and numbers.has(u32(number)))
  }
}

// Whether each end of each run leads to the other, among the numbers below `end`.
spec fn are_runs_marked(links: [Links], end: Int) -> Bool {
  every number in 0..min(end, links.size) {
    if links[number].next == number {
      other = links[number].previous
      (is_in_run(links, end, number - 1) or is_run(links, end, number, other))
        and (is_in_run(links, end, number + 1) or is_run(links, end, other, number))
    }
  }
}

// Whether the numbers from `first` to `last` are all gone, and those on either side of them aren't.
spec fn is_run(links: [Links], end: Int, first: Int, last: Int) -> Bool {
  first <= last
    and (every number in first..=last { is_in_run(links, end, number) })
    and not is_in_run(links, end, first - 1)
    and not is_in_run(links, end, last + 1)
}

spec fn is_in_run(links: [Links], end: Int, number: Int) -> Bool {
  0 <= number < min(end, links.size) and links[number].next == number
}

internal spec fn Order.holds(self, number: Int) -> Bool { @place_of(number) < @numbers.size }

// Where a number is in the order, or the order's size if it isn't there.
internal spec fn Order.place_of(self, number: Int) -> Int {
  @numbers.find_where(each => each == number) else @numbers.size
}

internal spec fn Order.is_saved_as(self, flags: [u8], listed: [u8]) -> Bool {
  flags.size == @links.size
    and listed.size == 4 * @numbers.size
    and (every number, flag in flags { flag == @flag_of(number) })
    and every at, number in @numbers { word_at(listed, 4 * at) == number }
}

spec fn Order.flag_of(self, number: Int) -> Int {
  if @holds(number) { 1 } else { 0 }
}
