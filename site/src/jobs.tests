import ./transfers

fn orders_of(job: Job, rack: Rack, seed: u32) -> List<Order> {
  var rng = random.new(seed)
  job.orders(rack, edit rng)
}

test "a job starts at its own rack, and orders mice or transfers far over the threshold" (
  job: Job,
  rack: Rack,
  seed: u32,
) {
  orders = orders_of(job, rack, seed)
  expect orders[0].from == rack and orders[0].delay == 0
  expect orders.all(order => not order.is_huge() or order.size > 5 * transfers.threshold)
}

test "each job has the animals that its card promises" (rack: Rack, seed: u32) {
  counts = Job.all.map(job => {
    orders = orders_of(job, rack, seed)
    (orders.count(order => not order.is_huge()), orders.count(order => order.is_huge()))
  })

  expect counts == [(70, 0), (0, 1), (0, 4), (0, 4)]
}

test "training makes a ring through every pod" (rack: Rack, seed: u32) {
  ring = orders_of(:training, rack, seed)
  expect ring.map(order => order.from / 2).sorted() == [0, 1, 2, 3]
  for k, order in ring { expect order.to == ring[(k + 1) % 4].from }
}

test "a shuffle goes to four different racks in other pods, and a backup to one" (
  rack: Rack,
  seed: u32,
) {
  (job, count) = each((Job.shuffle, 4), (Job.backup, 1))
  orders = orders_of(job, rack, seed)
  expect orders.all(order => order.from == rack and order.to / 2 != rack / 2)
  expect Set.of(orders.map(order => order.to)).size == count
}
