// The jobs that can run on a rack, and the transfers that each one orders.
import random { Rng }
import ./tree { Rack, rack_count }

pub table Job | title: Str | summary: Str {
  search      | "Search"   | "A swarm of mice, out to other racks and back"
  backup      | "Backup"   | "One enormous elephant, to a far rack"
  shuffle     | "Shuffle"  | "Four elephants that share this rack's two cables"
  training    | "Training" | "A ring of four elephants, through every pod"
}

// A transfer that's due to start after `delay` beats.
pub data Order { from: Rack, to: Rack, size: Size, delay: Int = 0 } where from != to

const mice_in_a_search = 70
pub const largest_mouse = 3

pub fn Order.is_huge(self) -> Bool { @size > largest_mouse }

pub fn Job.orders(self, rack: Rack, edit rng: Rng) -> List<Order> {
  match self {
    :search => search(rack, edit rng)
    :backup => [Order { from: rack, to: rack_in_pod(rack, rng.between(1, 3), edit rng), size: 800 }]
    :shuffle => shuffle(rack, edit rng)
    :training => training(rack, edit rng)
  }
}

// The questions go out first, and then the answers come back.
fn search(rack: Rack, edit rng: Rng) -> List<Order> {
  var orders = List<Order>()
  for k in 0..mice_in_a_search / 2 {
    other = other_rack(rack, edit rng)
    orders.push(Order { from: rack, to: other, size: 1, delay: k / 6 })
    orders.push(Order { from: other, to: rack, size: mouse_size(edit rng), delay: k / 6 + 6 })
  }

  orders
}

fn shuffle(rack: Rack, edit rng: Rng) -> List<Order> {
  var far_racks = List.filled_by(rack_count, other => other).filter(other => other / 2 != rack / 2)
  rng.shuffle(edit far_racks)
  List.filled_by(4, k => Order {
    from: rack,
    to: far_racks[k],
    size: rng.between(240, 340),
    delay: k * 2,
  })
}

fn training(rack: Rack, edit rng: Rng) -> List<Order> {
  ring = List.filled_by(4, k => if k == 0 { rack } else { rack_in_pod(rack, k, edit rng) })
  List.filled_by(4, k => Order {
    from: ring[k],
    to: ring[(k + 1) % 4],
    size: rng.between(420, 600),
    delay: k,
  })
}

// The small talk that goes on between racks all the time.
pub fn stray_mouse(edit rng: Rng) -> Order {
  from = rng.below(rack_count)
  Order { from, to: other_rack(from, edit rng), size: mouse_size(edit rng) }
}

pub fn elephant_between(from: Rack, to: Rack) -> Order {
  require from != to

  Order { from, to, size: 600 }
}

fn mouse_size(edit rng: Rng) -> Size { rng.between(1, largest_mouse) }

fn other_rack(rack: Rack, edit rng: Rng) -> Rack {
  (rack + rng.between(1, rack_count - 1)) % rack_count
}

// Either rack of the pod that's this many to the right, counting on from the left after the last.
fn rack_in_pod(rack: Rack, pods_away: Int, edit rng: Rng) -> Rack {
  ((rack / 2 + pods_away) * 2 + rng.below(2)) % rack_count
}
