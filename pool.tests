test "a removed value's slot is used again" {
  var pool = Pool<Int>.new()
  first = pool.add(1)
  second = pool.add(20)
  expect pool.remove(first) == 1 and pool.size() == 1 and pool.at(second) == 20

  third = pool.add(300)
  expect pool.at(second) == 20 and pool.at(third) == 300 and pool.slots.size == 2
}
