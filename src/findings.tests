// A driver and a device that follow virtio, and whose ring must never be blamed.
import ./ring { Descriptor }
import ./samples {
  SmallSize, avail_bit, both_bits, descriptor, indirect_bit, next_bit, position_after, used_bit,
  write_bit,
}

type Few = Int where 0 <= it <= 2

type Step =
  | offer_chain(readable: Few, writable: Few)
  | offer_table(entries: SmallSize, has_write: Bool)
  | finish(choice: u8)  // The choice only counts if the device finishes out of order.
  | finish_batch(more: Few)

// A buffer that the device hasn't finished, and how many descriptors it took.
data Unfinished { id: u16, count: Size }

// `offered` and `finished` count descriptors from the start, without wrapping.
type Queue {
  descriptors: List<Descriptor>,
  is_in_order: Bool,
  unfinished: List<Unfinished> = [],
  offered: Int = 0,
  finished: Int = 0,
}

fn Queue.new(size: Size, is_in_order: Bool) -> Queue {
  Queue { descriptors: List.filled(size, descriptor(0, length: 0)), is_in_order }
}

fn Queue.ring(self) -> Ring {
  Ring {
    driver: position_after(@offered, @descriptors.size),
    device: position_after(@finished, @descriptors.size),
    descriptors: @descriptors,
  }
}

// The driver takes the lowest free id, and writes it only in the chain's last descriptor.
fn Queue.offer(edit self, chain: [Descriptor]) {
  if chain.is_empty() or @offered - @finished + chain.size > @descriptors.size { return }
  var id = u16(0)
  while @unfinished.any(buffer => buffer.id == id) { id += 1 }
  @unfinished.push(Unfinished { id, count: chain.size })
  for at, part in chain {
    driver = position_after(@offered, @descriptors.size)
    flags = part.flags | if driver.wrap { avail_bit } else { used_bit }
    @descriptors[driver.next] = if at + 1 < chain.size {
      descriptor(flags | next_bit, part.length)
    } else {
      descriptor(flags, part.length, id)
    }

    @offered += 1
  }
}

// The device writes one used descriptor at its own next index, wherever the buffers were, and moves
// on by as many descriptors as they took.
fn Queue.finish(edit self, from: Size, to: Size) {
  device = position_after(@finished, @descriptors.size)
  flags: u16 = if device.wrap { both_bits } else { 0 }
  @descriptors[device.next] = descriptor(flags, length: 1, id: @unfinished[to - 1].id)
  @finished += @unfinished[from..to].sum(buffer => buffer.count)
  @unfinished.remove_range(from, to)
}

fn Queue.step(edit self, step: Step) {
  match step {
    :offer_chain(readable, writable) => @offer(
      List.filled(readable, descriptor(0, 7)) + List.filled(writable, descriptor(write_bit, 0))
    )
    :offer_table(entries, has_write) =>
      @offer([descriptor(indirect_bit | if has_write { write_bit } else { 0 }, u32(16 * entries))])
    :finish(choice) => if not @unfinished.is_empty() {
      at = if @is_in_order { 0 } else { choice % @unfinished.size }
      @finish(at, at + 1)
    }
    :finish_batch(more) => if @is_in_order and more < @unfinished.size { @finish(0, more + 1) }
  }
}

test "a correct driver and device are never blamed" (
  size: SmallSize,
  is_in_order: Bool,
  steps: List<Step>,
) {
  var queue = Queue.new(size, is_in_order)

  // Going through the steps several times takes the queue through several laps.
  for step in steps + steps + steps {
    queue.step(step)
    expect check(queue.ring(), is_in_order: false).is_consistent()
    expect check(queue.ring(), is_in_order).is_consistent()
  }
}

test "a device that finishes out of order is blamed only if it's said to be in order" {
  var queue = Queue.new(6, is_in_order: false)
  queue.step(:offer_chain(1, 2))
  queue.step(:offer_chain(1, 0))
  queue.step(:finish(1))
  queue.step(:offer_chain(1, 0))

  // The first chain's tail is pending, and so is the finished buffer, whose id is in use again.
  expect check(queue.ring(), is_in_order: false).is_consistent()
  expect check(queue.ring(), is_in_order: true).report()[1..]
    == ["Descriptor 4 repeats buffer id 1 of descriptor 3."]
}
