// A host's promises of room to one guest. The host and the guest each keep a record of them. The
// guest's can only lack some of the host's, so it never counts on room that the host doesn't hold.
import ./scenario { Tick }

// Room for `amount` requests in each tick before `until`. Promises to the same guest overlap and
// don't add up, so one that's delivered twice, late or out of order does no harm.
pub data Promise { amount: Size, until: Tick }

pub type Promises { pub readonly made: List<Promise> = [] }

pub fn Promises.new() -> Promises { Promises {} }

// Returns the largest promise that hasn't run out.
pub fn Promises.room_at(self, now: Tick) -> Size {
  claim every promise in @made { promise.until <= now or promise.amount <= result }
  claim result == 0 or any promise in @made { now < promise.until and promise.amount == result }

  var room: Size = 0
  for promise in @made {
    if now < promise.until { room = max(room, promise.amount) }
  }

  room
}

// Returns how many ticks, from `now`, there's room for more than `amount`.
pub fn Promises.ticks_above(self, amount: Size, now: Tick) -> Size {
  var until = now
  for promise in @made {
    if promise.amount > amount { until = max(until, promise.until) }
  }

  until - now
}

// Returns the amount of the promise that was added last, or 0 if there hasn't been one.
pub fn Promises.latest(self) -> Size { @made.last()?.amount else 0 }

// Also forgets the promises that have run out, or that the new one makes pointless.
pub fn Promises.add(edit self, promise: Promise, now: Tick) {
  claim every later: Tick {
    if later >= now {
      @room_at(later)
        == max((old self).room_at(later), if later < promise.until { promise.amount } else { 0 })
    }
  }

  @made.retain(kept => {
    now < kept.until and (kept.amount > promise.amount or kept.until > promise.until)
  })

  @made.push(promise)
}

test "a smaller promise doesn't cut a larger one short" {
  var promises = Promises.new()
  promises.add(Promise { amount: 9, until: 3 }, 0)
  promises.add(Promise { amount: 4, until: 5 }, 1)
  promises.add(Promise { amount: 4, until: 5 }, 1)
  expect [1, 2, 3, 4, 5].map(now => promises.room_at(now)) == [9, 9, 4, 4, 0]
  expect [0, 4, 9].map(amount => promises.ticks_above(amount, 1)) == [4, 2, 0]
}
