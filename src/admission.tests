import ./helpers { flow }

fn sent_to_site_0(home: SiteId, limit_ms: Size, amount: Size) -> Tally {
  var tally = Tally.new(flow(home, limit_ms, [1, 1]))
  tally.send(0, amount)
  tally
}

// Returns how many are refused of a site's own video, chat and bulk, and a guest's bulk and chat.
fn refused_with(capacity: Size) -> List<Size> {
  var tallies = [(0, 60), (0, 20), (0, 200), (1, 200), (1, 20)].map(
    ((home, limit_ms)) => sent_to_site_0(home, limit_ms, 10)
  )
  admit(edit tallies, 0, capacity)
  tallies.map(tally => tally.refused)
}

test "a site refuses its least sensitive traffic first" {
  expect refused_with(50) == [0, 0, 0, 0, 0]
  expect refused_with(49) == [0, 0, 1, 0, 0]
  expect refused_with(35) == [5, 0, 10, 0, 0]
}

test "guests are refused only once the site has refused all of its own" {
  expect refused_with(20) == [10, 10, 10, 0, 0]
  expect refused_with(13) == [10, 10, 10, 7, 0]
  expect refused_with(0) == [10, 10, 10, 10, 10]
}

test "within a class, the later flow is refused first" {
  var tallies = [sent_to_site_0(0, 60, 10), sent_to_site_0(0, 60, 10)]
  admit(edit tallies, 0, 14)
  expect tallies.map(tally => tally.refused) == [0, 6]
}
