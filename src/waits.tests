const free = Waits { job: none, machine: none }

test "an operation comes after both of those that it waits for" {
  waits = [Waits { job: 2, machine: 1 }, Waits { job: none, machine: 2 }, free]
  expect order_or_circle(waits) == :order(Order { ids: [2, 1, 0], ranks: [2, 1, 0] })
}

test "a circle leaves out the operations that only lead to it" {
  waits = [
    Waits { job: 1, machine: none },
    Waits { job: 3, machine: 2 },
    Waits { job: 1, machine: none },
    free,
  ]

  expect order_or_circle(waits) == :circle([1, 2])
}

test "a very long line of waits doesn't run out of stack" {
  size = 200_000
  waits = List.filled_by(size, id => if id + 1 < size {
    Waits { job: id + 1, machine: none }
  } else {
    free
  })

  expect order_or_circle(waits) is :order(order) and order.ranks[0] == size - 1
}
