test "every door works both ways" {
  room = each(Room.all)
  direction = each(Direction.all)
  if room.beyond(direction) is some(next) { expect next.beyond(direction.opposite) == room }
}

test "a route goes door by door to its goal" {
  var here = each(Room.all)
  goal = each(Room.all)
  for next in here.route_to(goal) {
    expect here.adjoins(next)
    here = next
  }

  expect here == goal
}

test "each room has one floor, which is its own" {
  room = each(Room.all)
  expect room.spots().filter(spot => spot.kind == :floor) == [room.floor]
}
