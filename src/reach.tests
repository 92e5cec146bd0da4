import ./sketch { add_requirement, add_test, current }

test "an item is found once, even by a trillion paths" {
  var items = List<Item>()
  var top = add_test(edit items, :passing)
  for _ in 0..40 {
    left = add_requirement(edit items, [current(top)])
    right = add_requirement(edit items, [current(top)])
    top = add_requirement(edit items, [current(left), current(right)])
  }

  expect beneath(Dossier { items }, [top, top]).size == 121
}

test "what's above or beside an item isn't beneath it" {
  var items = List<Item>()
  first = add_test(edit items, :passing)
  second = add_test(edit items, :passing)
  lower = add_requirement(edit items, [current(first)])
  _ = add_requirement(edit items, [current(lower), current(second)])
  expect beneath(Dossier { items }, [lower]) == [lower, first]
  expect beneath(Dossier { items }, []).is_empty()
}
