// The positions of one tray, and which of them are in use.

// A tray may have any capacity, so only the positions that are in use are stored. No position below
// `lowest` is free.
pub type Slots { pub readonly capacity: Size, pub readonly used: Set<Int>, lowest: Int }
  claim every position in @used { 1 <= position <= @capacity }
  claim @used.size <= @capacity
  claim 1 <= @lowest <= @capacity + 1 and every position in 1..@lowest { @used.has(position) }

pub fn Slots.new(capacity: Size) -> Slots {
  claim result.capacity == capacity and result.used.size == 0

  Slots { capacity, used: Set(), lowest: 1 }
}

pub fn Slots.room(self) -> Size { @capacity - @used.size }

pub fn Slots.fill(edit self, position: Int) {
  proved require 1 <= position <= @capacity and not @used.has(position)
  claim @capacity == old @capacity and @used.size == (old @used).size + 1
  claim every other: Int {
    @used.has(other) == (other == position or (old @used).has(other))
  }

  @used.add(position)
  proof pigeonhole_in_range(@used.keys(), other => other, 1, @capacity + 1)
}

// Fills the lowest free position, and returns it.
pub fn Slots.fill_lowest(edit self) -> Int {
  proved require @room() > 0
  claim 1 <= result <= @capacity and not (old @used).has(result)
  claim every lower in 1..result { (old @used).has(lower) }
  claim @capacity == old @capacity and @used.size == (old @used).size + 1
  claim every other: Int {
    @used.has(other) == (other == result or (old @used).has(other))
  }

  var position = @lowest
  while @used.has(position) {
    decreases @capacity + 1 - position

    position += 1
  }

  proof holds_a_run(@used, position - 1)
  @lowest = position
  @fill(position)
  position
}

proof fn holds_a_run(used: Set<Int>, count: Int) {
  require 0 <= count <= 1 << 56, every position in 1..=count { used.has(position) }
  claim count <= used.size

  run = range_list(1, count + 1)
  prove every position in run { used.keys().has(position) } by { prove used.has(position) }
  pigeonhole(run, position => position, used.keys())
}
