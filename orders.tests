type Step = append | insert(u8) | remove(u8) | save_and_load

test "an order behaves like a plain list of numbers" (already_given: u8, steps: List<Step>) {
  var order = Order.load(List.filled(already_given, u8(0)), []) else panic("it has no numbers")
  var model = List<u32>(), given = Int(already_given)
  for step in steps {
    match step {
      :remove(pick) => if not model.is_empty() {
        order.remove(model.remove(Int(pick) % model.size))
      }
      :save_and_load => {
        var saved = List<u8>()
        order.save(edit saved)
        order = Order.load(saved[..given], saved[given..]) else panic("it was just saved")
      }
      else => {
        at = if step is :insert(pick) { Int(pick) % (model.size + 1) } else { model.size }
        expect order.add(before: model.get(at)) == u32(given)
        model.insert(at, u32(given))
        given += 1
      }
    }

    expect order.count == model.size and order.given() == given
    expect order.first() == model.first() and order.last() == model.last()
    expect order.highest() == model.max()
    for number in -1..=given {
      expect order.has(number) == model.any(each => each == number)
    }

    for at, number in model {
      expect order.before(number) == model.get(at - 1) and order.after(number) == model.get(at + 1)
    }
  }
}
