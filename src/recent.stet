// An amount's latest value, and those from a fixed number of ticks before it.

pub type Recent { look_back: Size, values: Deque<Size> }

pub fn Recent.new(look_back: Size) -> Recent { Recent { look_back, values: Deque() } }

// Call this once in each tick.
pub fn Recent.record(edit self, value: Size) {
  if @values.size > @look_back { _ = @values.pop_front() }
  @values.push_back(value)
}

pub fn Recent.highest(self) -> Size {
  var highest: Size = 0
  for value in @values { highest = max(highest, value) }
  highest
}

pub fn Recent.lowest(self) -> Size {
  var lowest = @values.last() else panic("a value has been recorded")
  for value in @values { lowest = min(lowest, value) }
  lowest
}

test "a value counts in its own tick, and for look_back more" {
  var recent = Recent.new(2)
  ranges = [9, 1, 2, 3, 3, 3].map(value => {
    recent.record(value)
    (recent.lowest(), recent.highest())
  })

  expect ranges == [(9, 9), (1, 9), (1, 9), (1, 3), (2, 3), (3, 3)]
}
