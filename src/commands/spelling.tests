test "every action can be typed" (deed: Action, room: Room) {
  // A typed message comes out in capitals, so writing.tests has those.
  if deed is :write(_, _) { return }
  expect in_room(room, spell(deed)) == :act(deed)
}
