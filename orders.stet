// Gives out numbers, and keeps some of them in an order. It's a doubly linked list that takes 8
// bytes for each number given.

import ./headers { word_at }

// How many numbers can be given. That leaves one u32 over, for a link that leads nowhere.
pub const max_numbers = 0xffff_ffff

const nowhere: u32 = max_numbers

// A number that isn't in the order links to itself.
data Links { previous: u32, next: u32 }

internal type Order {
  links: List<Links>,
  head: u32,
  tail: u32,
  pub readonly count: Size,

  // The order as a plain list, which the claims are written in terms of.
  pub readonly numbers: ProofOnly<List<u32>>,
}
  claim @count == @numbers.size <= @links.size <= max_numbers
  claim every later in 0..@numbers.size {
    every earlier in 0..later { @numbers[earlier] != @numbers[later] }
  }
  claim @head == link_to(@numbers, 0) and @tail == link_to(@numbers, @numbers.size - 1)
  claim every at, number in @numbers {
    number < @links.size
      and @links[number].previous == link_to(@numbers, at - 1)
      and @links[number].next == link_to(@numbers, at + 1)
  }
  claim every number, links in @links { links.next == number or @numbers.has(u32(number)) }

// Makes an empty order, which has already given some numbers.
internal fn Order.new(given: u32 = 0) -> Order {
  claim result.given() == given and result.numbers.size == 0
  claim never panics

  links = List.filled_by(given, number => unlinked(u32(number)))
  Order { links, head: nowhere, tail: nowhere, count: 0, numbers: proof_only([]) }
}

inline fn unlinked(number: u32) -> Links { Links { previous: number, next: number } }

internal inline fn Order.given(self) -> Size { @links.size }

// Returns the next number, which isn't in the order yet, or none if they've all been given.
internal inline fn Order.give(edit self) -> u32? {
  claim (result is none) == ((old self).given() == max_numbers)
  claim if result is some(number) {
    number == (old self).given() and @given() == number + 1 and @numbers == old @numbers
  } else {
    identical(self, old self)
  }

  if @links.size >= max_numbers { return none }
  number = u32(@links.size)
  @links.push(unlinked(number))
  number
}

internal inline fn Order.has(self, number: Int) -> Bool {
  claim result == @holds(number)

  0 <= number < @links.size and @links[number].next != number
}

internal inline fn Order.first(self) -> u32? {
  claim result == @numbers.first()

  followed(@head)
}

internal inline fn Order.last(self) -> u32? {
  claim result == @numbers.last()

  followed(@tail)
}

internal inline fn Order.before(self, number: Int) -> u32? {
  require @has(number)
  claim result == @numbers.get(@place_of(number) - 1)

  followed(@links[number].previous)
}

internal inline fn Order.after(self, number: Int) -> u32? {
  require @has(number)
  claim result == @numbers.get(@place_of(number) + 1)

  followed(@links[number].next)
}

inline fn followed(link: u32) -> u32? {
  if link == nowhere { none } else { link }
}

// Puts a number just before another, or last if that's none.
internal fn Order.insert(edit self, number: u32, before: u32?) {
  require number < @given(), not @has(number)
  require if before is some(other) { @has(other) }
  spec at = if before is some(other) { (old self).place_of(other) } else { old @numbers.size }
  claim @numbers == (old @numbers)[..at] + [number] + (old @numbers)[at..]
  claim @given() == (old self).given()
  claim every other: Int {
    @holds(other) == (other == number or (old self).holds(other))
  }

  claim never panics

  next = before else nowhere
  previous = if next == nowhere { @tail } else { @links[next].previous }
  @links[number] = Links { previous, next }
  if previous == nowhere { @head = number } else { @links[previous].next = number }
  if next == nowhere { @tail = number } else { @links[next].previous = number }
  @count += 1
  @numbers = proof_only(@numbers[..at] + [number] + @numbers[at..])
  proof pigeonhole_in_range(@numbers, each => each, 0, @links.size)
}

internal fn Order.remove(edit self, number: u32) {
  require @has(number)
  spec at = (old self).place_of(number)
  claim @numbers == (old @numbers).without(at) and @given() == (old self).given()
  claim every other: Int {
    @holds(other) == (other != number and (old self).holds(other))
  }

  claim never panics

  Links { previous, next } = @links[number]
  if previous == nowhere { @head = next } else { @links[previous].next = next }
  if next == nowhere { @tail = previous } else { @links[next].previous = previous }
  @links[number] = unlinked(number)
  @count -= 1
  @numbers = proof_only(@numbers.without(at))
}

// Adds a byte for each number given, which is 1 if it's in the order and 0 if not, and then the
// order itself, as u32s.
internal fn Order.save(self, edit saved: List<u8>) {
  spec start = old saved.size
  spec listed_start = start + @given()
  claim (old saved).is_prefix_of(saved) and saved.size == listed_start + 4 * @count
  claim @is_saved_as(saved[start..listed_start], saved[listed_start..])
  claim never panics

  for number in 0..@given() {
    invariant every earlier in 0..number { saved[start + earlier] == @flag_of(earlier) }

    saved.push(u8(@has(number)))
  }

  var next = @first()
  spec flagged = saved
  spec var done = 0
  while next is some(number) {
    invariant 0 <= done <= @count and next == @numbers.get(done)
    invariant flagged.is_prefix_of(saved) and saved.size == listed_start + 4 * done
    invariant every at in 0..done { word_at(saved[listed_start..], 4 * at) == @numbers[at] }
    decreases @count - done

    saved.put_le32(number)
    next = @after(number)
    spec done += 1
  }
}

// Reads the two parts that `save` adds. Returns none unless they name the same numbers, once each.
internal fn Order.load(flags: [u8], listed: [u8]) -> Order? {
  require flags.size <= max_numbers, listed.size % 4 == 0
  claim if result is some(order) { order.is_saved_as(flags, listed) }
  claim every original: Order {
    if original.is_saved_as(flags, listed) { result is not none }
  }

  claim never panics

  var order = Order.new(u32(flags.size))
  for at in 0..listed.size / 4 {
    invariant order.given() == flags.size and order.numbers.size == at
    invariant every earlier in 0..at { word_at(listed, 4 * earlier) == order.numbers[earlier] }

    number = listed.load_le32(4 * at)
    prove number == word_at(listed, 4 * at)
    if number >= flags.size or order.has(number) { return none }
    order.insert(number, before: none)
  }

  prove every original: Order {
    if original.is_saved_as(flags, listed) { original.numbers == order.numbers }
  }

  for number, flag in flags {
    invariant every earlier in 0..number { flags[earlier] == order.flag_of(earlier) }

    if flag != u8(order.has(number)) { return none }
  }

  order
}

// The claims are written in these terms.

spec fn link_to(numbers: [u32], at: Int) -> Int {
  if 0 <= at < numbers.size { numbers[at] } else { max_numbers }
}

internal spec fn Order.holds(self, number: Int) -> Bool { @place_of(number) < @numbers.size }

// Where a number is in the order, or the order's size if it isn't there.
internal spec fn Order.place_of(self, number: Int) -> Int {
  @numbers.find_where(each => each == number) else @numbers.size
}

internal spec fn Order.is_saved_as(self, flags: [u8], listed: [u8]) -> Bool {
  flags.size == @links.size
    and listed.size == 4 * @numbers.size
    and (every number, flag in flags { flag == @flag_of(number) })
    and every at, number in @numbers { word_at(listed, 4 * at) == number }
}

spec fn Order.flag_of(self, number: Int) -> Int {
  if @holds(number) { 1 } else { 0 }
}
