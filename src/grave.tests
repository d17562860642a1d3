const double = Grave { depth: 2, ashes_spaces: 1 }

test "a grave goes from free to full" {
  expect double.status() == :free
  expect Grave { ..double, is_reserved: true }.status() == :reserved
  expect Grave { ..double, is_reserved: true, coffins_buried: 1 }.status() == :partly_used
  expect Grave { ..double, coffins_buried: 2 }.status() == :partly_used
  expect Grave { ..double, coffins_buried: 2, ashes_buried: 1 }.status() == :full
}

test "an unusable grave is only that, whatever is in it" (grave: Grave) {
  expect Grave { ..grave, is_unusable: true }.status() == :unusable
}

test "a refusal gives its reason" {
  used = Grave { ..double, ashes_buried: 1 }
  expect used.reservation_refusal(:coffin) == :grave_taken
  expect used.burial_refusal(:coffin, false) == :family_grave
  expect used.burial_refusal(:coffin, true) is none
  expect used.burial_refusal(:ashes, true) == :no_room
  expect Grave { depth: 0, ashes_spaces: 2 }.reservation_refusal(:coffin) == :no_room
  expect Grave { ..double, is_unusable: true }.burial_refusal(:coffin, true) == :grave_unusable
}
