test "picked onions gather at the front, in the order that they were picked" {
  var hanging = Hanging("least")
  hanging.toggle(3)
  hanging.toggle(4)
  expect hanging.word() == "stlea" and hanging.picked == 2
  hanging.toggle(3)
  expect hanging.word() == "tslea" and hanging.is_picked(4) and not hanging.is_picked(3)
}

test "a letter can be picked once for each onion that has it" {
  var hanging = Hanging("lee")
  expect hanging.pick_letter('e')
  expect hanging.pick_letter('e')
  expect not hanging.pick_letter('e')
  hanging.put_back_last()
  expect hanging.pick_letter('e')
  expect hanging.word() == "eel"
}

test "a sale takes just one of two onions that are alike" {
  var hanging = Hanging("seas")
  hanging.take_off('s')
  expect hanging.word() == "sea"
}

test "a dragged onion lands where it was dropped" {
  var hanging = Hanging("least")
  hanging.toggle(0)
  hanging.move(0, 4)
  expect hanging.word() == "eastl" and hanging.picked == 0
}
