// One transfer, as its two racks see it. Its packets are numbered from 0.
import ./tree { Route }

// A transfer counts as an elephant once more than this many of its packets have arrived.
pub const threshold = 40

// The packets that are in neither list are on their way. The sender takes the last of `waiting`.
pub data Transfer { route: Route, size: Size, waiting: List<Int>, received: List<Int> = [] }

pub fn Transfer.new(route: Route, size: Size) -> Transfer {
  claim result.route == route and result.size == size and result.received.is_empty()
  claim every number: Int { result.copies(number) == result.began_with(number) }

  var waiting = List<Int>()
  for number in reverse 0..size {
    invariant every other: Int {
      waiting.count(n => n == other) == (if number <= other < size { 1 } else { 0 })
    }

    waiting.push(number)
  }

  Transfer { route, size, waiting }
}

// This is all that the scheduler knows of a transfer's size.
pub fn Transfer.running_total(self) -> Size { @received.size }

pub fn Transfer.is_elephant(self) -> Bool { @running_total() > threshold }

// How many packets with this number the transfer began with.
pub spec fn Transfer.began_with(self, number: Int) -> Int {
  if 0 <= number < @size { 1 } else { 0 }
}

// How many packets with this number its two racks hold.
pub spec fn Transfer.copies(self, number: Int) -> Int {
  @waiting.count(n => n == number) + @received.count(n => n == number)
}

// Each of its packets has arrived once, and nothing else has.
pub spec fn Transfer.is_whole(self) -> Bool {
  every number: Int { @received.count(n => n == number) == @began_with(number) }
}
