// The descriptors that are ready, in a circular queue whose size is a power of two.

pub type ReadyQueue {
  slots: List<u32> = [0],
  front: u32 = 0,
  pub readonly count: Size = 0,
  pub readonly items: ProofOnly<List<u32>> = proof_only([]),  // Oldest first.
} where 1 <= slots.size <= 1 << 32
  claim (@slots.size & (@slots.size - 1)) == 0 and @front < @slots.size
  claim @count == @items.size and @count <= @slots.size
  claim every i, item in @items { @slots[wrapped(@front + i, @slots.size)] == item }

spec fn wrapped(at: Int, size: Int) -> Int {
  if at < size { at } else { at - size }
}

pub fn ReadyQueue.new() -> ReadyQueue {
  claim result.items.is_empty()

  ReadyQueue {}
}

pub fn ReadyQueue.capacity(self) -> Size { @slots.size }

pub fn ReadyQueue.grow(edit self) {
  require @capacity() < 1 << 32

  claim @capacity() > (old self).capacity() and @items == old @items

  var larger = List.filled(2 * @slots.size, u32(0))
  for i in 0..@count { larger[i] = @slots[@position(i)] }

  (@slots, @front) = (larger, 0)
}

pub inline fn ReadyQueue.push(edit self, descriptor: u32) {
  proved require @count < @capacity()

  claim @items == old @items + [descriptor] and @capacity() == (old self).capacity()

  @slots[@position(@count)] = descriptor
  @count += 1
  @items = proof_only(@items + [descriptor])
}

pub inline fn ReadyQueue.pop(edit self) -> u32? {
  claim result == (old @items).first() and @capacity() == (old self).capacity()
  claim @items == if result is none { old @items } else { (old @items)[1..] }

  if @count == 0 { return none }

  // An empty queue starts again from the top, so that the rest of it stays untouched.
  descriptor = @slots[@front]
  @front = if @count == 1 { 0 } else { @position(1) }
  @count -= 1
  @items = proof_only(@items[1..])
  descriptor
}

// The descriptor that has this many others ahead of it.
pub inline fn ReadyQueue.get(self, ahead: Size) -> u32? {
  claim result == @items.get(ahead)

  if ahead < @count { @slots[@position(ahead)] } else { none }
}

fn ReadyQueue.position(self, ahead: Size) -> u32 {
  claim result < @slots.size
  claim if ahead < @slots.size { result == wrapped(@front + ahead, @slots.size) } by bits

  (@front +% u32.wrap(ahead)) & u32.wrap(@slots.size - 1)
}
