// An amount's latest value, and those from a fixed number of ticks before it.

pub type Recent { pub readonly look_back: Size, values: Deque<Size> }
  claim @values.size <= @look_back + 1

// The oldest first.
pub spec fn Recent.recorded(self) -> [Size] { @values.items() }

pub fn Recent.new(look_back: Size) -> Recent { Recent { look_back, values: Deque() } }

// Call this once in each tick.
pub fn Recent.record(edit self, value: Size) {
  claim @look_back == old @look_back
  claim @recorded() == ((old self).recorded() + [value]).last_items(@look_back + 1)

  if @values.size > @look_back { _ = @values.pop_front() }
  @values.push_back(value)
}

pub fn Recent.highest(self) -> Size {
  var highest: Size = 0
  for value in @values { highest = max(highest, value) }
  highest
}

// The smallest of some values, or 0 if there are none.
pub spec fn least(values: [Size]) -> Int {
  claim every value in values { result <= value }
  claim if values.size == 0 {
    result == 0
  } else {
    any value in values { value == result }
  }

  last = values.last() else return 0
  if values.size == 1 { last } else { min(least(values[..values.size - 1]), last) }
}

pub fn Recent.lowest(self) -> Size {
  claim result == least(@recorded())

  var lowest = @values.last() else panic("a value has been recorded")
  for index, value in @values {
    invariant every earlier in @recorded()[..index] { lowest <= earlier }

    lowest = min(lowest, value)
  }

  lowest
}

test "a value counts in its own tick, and for look_back more" {
  var recent = Recent.new(2)
  ranges = [9, 1, 2, 3, 3, 3].map(value => {
    recent.record(value)
    (recent.lowest(), recent.highest())
  })

  expect ranges == [(9, 9), (1, 9), (1, 9), (1, 3), (2, 3), (3, 3)]
}
