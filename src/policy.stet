// The settings that every site follows.

pub type Positive = Size where it >= 1
pub type Percent = Int where 0 <= it <= 100

pub data Policy {
  // The most traffic that a site moves to hosts in a tick, and the most that it takes back.
  step: Positive,
  // The most that it brings home in a tick by its own choice.
  return_step: Positive,
  // How long room has to have been spare before a site relies on it.
  calm_ticks: Size = 10,
  // How long a request or a promise lasts, from the tick when it's sent.
  lease_ticks: Positive = 8,
  // How long before its maintenance a site starts to empty.
  notice_ticks: Size = 20,
  // A site sheds traffic above this much of its capacity, and lends what's spare below it.
  target_percent: Percent = 90,
} where return_step <= step, "return_step can't be more than step"

pub fn Policy.target(self, capacity: Size) -> Size { capacity * @target_percent / 100 }
