import ./helpers { flow }

// Site 1 is home, and sites 0 and 3 each take 10.
fn spilling_route() -> Route {
  var route = Route.new(flow(1, 30, [30, 5, 31, 12, none]))
  route.raise(0, 10)
  route.raise(3, 10)
  route
}

test "the hosts are the other sites within the limit, nearest first" {
  expect spilling_route().hosts == [3, 0]
}

test "what isn't routed away stays home" {
  expect spilling_route().dispatch(27).served == [10, 7, 0, 10, 0]
  expect spilling_route().dispatch(13).served == [3, 0, 0, 10, 0]
  expect spilling_route().dispatch(0).served == [0, 0, 0, 0, 0]
}

test "traffic is withdrawn from the farthest host that has more than its goal" {
  var route = spilling_route()
  route.withdraw_to(15, [0, 0, 0, 0, 0])
  expect route.routed == [5, 0, 0, 10, 0]
  route.withdraw_to(8, [4, 0, 0, 0, 0])
  expect route.routed == [4, 0, 0, 4, 0]
}

test "only room that's empty and unplanned is given up as unused" {
  var route = spilling_route()
  route.withdraw_unused(4, 0, [7, 0, 0, 0, 0])
  expect route.routed == [7, 0, 0, 4, 0]
}
