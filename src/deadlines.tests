import ./samples { service_with }

test "an order is late if it took longer than the deadline, or was never committed" {
  service = service_with(issued_at: [0s, 0s, 1s, 2s], delays: [250001us, 250ms, 0s])
  expect late_orders(service, 250ms) == [0, 3]
  expect late_orders(service, 1h) == [3]
  expect late_orders(Service {}, 1us).is_empty()
}

test "uncommitted orders come first, then the slowest, and ties go by lower number" {
  service = service_with(issued_at: List.filled(6, 0s), delays: [2s, 1h, 2s, 2000001us])
  expect worst_first(service, [5, 4, 3, 2, 1, 0]) == [4, 5, 1, 3, 0, 2]
}
