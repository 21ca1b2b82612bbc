// Gives out numbers, and keeps some of them in an order. It's a doubly linked list that takes 8
// bytes for each number given.

// How many numbers can be given. That leaves one u32 over, for a link that leads nowhere.
pub const max_numbers = 0xffff_ffff

const nowhere: u32 = max_numbers

// A number that isn't in the order links to itself.
data Links { previous: u32, next: u32 }

internal type Order { links: List<Links>, head: u32, tail: u32, pub readonly count: Size }

// Makes an empty order, which has already given some numbers.
internal fn Order.new(given: u32 = 0) -> Order {
  links = List.filled_by(given, number => unlinked(u32(number)))
  Order { links, head: nowhere, tail: nowhere, count: 0 }
}

inline fn unlinked(number: u32) -> Links { Links { previous: number, next: number } }

internal inline fn Order.given(self) -> Size { @links.size }

// Returns the next number, which isn't in the order yet, or none if they've all been given.
internal inline fn Order.give(edit self) -> u32? {
  if @links.size >= max_numbers { return none }
  number = u32(@links.size)
  @links.push(unlinked(number))
  number
}

internal inline fn Order.has(self, number: Int) -> Bool {
  0 <= number < @links.size and @links[number].next != number
}

internal inline fn Order.first(self) -> u32? { followed(@head) }

internal inline fn Order.last(self) -> u32? { followed(@tail) }

internal inline fn Order.before(self, number: Int) -> u32? {
  require @has(number)

  followed(@links[number].previous)
}

internal inline fn Order.after(self, number: Int) -> u32? {
  require @has(number)

  followed(@links[number].next)
}

inline fn followed(link: u32) -> u32? {
  if link == nowhere { none } else { link }
}

// Puts a number just before another, or last if that's none.
internal fn Order.insert(edit self, number: u32, before: u32?) {
  require number < @given(), not @has(number)
  require if before is some(other) { @has(other) }

  next = before else nowhere
  previous = if next == nowhere { @tail } else { @links[next].previous }
  @links[number] = Links { previous, next }
  if previous == nowhere { @head = number } else { @links[previous].next = number }
  if next == nowhere { @tail = number } else { @links[next].previous = number }
  @count += 1
}

internal fn Order.remove(edit self, number: u32) {
  require @has(number)

  Links { previous, next } = @links[number]
  if previous == nowhere { @head = next } else { @links[previous].next = next }
  if next == nowhere { @tail = previous } else { @links[next].previous = previous }
  @links[number] = unlinked(number)
  @count -= 1
}

// Adds a byte for each number given, which is 1 if it's in the order and 0 if not, and then the
// order itself, as u32s.
internal fn Order.save(self, edit saved: List<u8>) {
  for number in 0..@given() { saved.push(u8(@has(number))) }

  var next = @first()
  while next is some(number) {
    saved.put_le32(number)
    next = @after(number)
  }
}

// Reads the two parts that `save` adds. Returns none unless they name the same numbers, once each.
internal fn Order.load(flags: [u8], listed: [u8]) -> Order? {
  require flags.size <= max_numbers, listed.size % 4 == 0

  var order = Order.new(u32(flags.size))
  for at in 0..listed.size / 4 {
    number = listed.load_le32(4 * at)
    if number >= flags.size or order.has(number) { return none }
    order.insert(number, before: none)
  }

  for number, flag in flags {
    if flag != u8(order.has(number)) { return none }
  }

  order
}
