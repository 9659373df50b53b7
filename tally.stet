// A set of serial numbers that counts those up to any number, in logarithmic time.
//
// It's a Fenwick tree. A SortedSet would be simpler, but its counts take linear time.

// The nth node's `count` is how many remain, of the `span(n)` serial numbers that end with its own.
type Node { serial: Int, count: Int }

// The nodes are in rising order. Those of removed numbers stay until they're more than half.
pub type Tally { nodes: List<Node> = [] }

pub fn Tally.new() -> Tally { Tally {} }

pub fn Tally.is_empty(self) -> Bool { @nodes.is_empty() }

// The number has to be higher than any that was added before.
pub fn Tally.add(edit self, serial: Int) {
  n = @nodes.size + 1
  var count = 1, child = n - 1
  while child > 0 and child > n - span(n) {
    count = plus(count, @nodes[child - 1].count)
    child -= span(child)
  }

  @nodes.push(Node { serial, count })
}

// The number has to be here.
pub fn Tally.remove(edit self, serial: Int) {
  var n = @nodes.partition_point(node => node.serial < serial) + 1
  while n <= @nodes.size {
    @nodes[n - 1].count = plus(@nodes[n - 1].count, -1)
    n += span(n)
  }

  if @count_first(@nodes.size) < @nodes.size.ceil_div(2) { self = @compacted() }
}

// Counts the numbers that are at most this one.
pub fn Tally.count_up_to(self, serial: Int) -> Int {
  @count_first(@nodes.partition_point(node => node.serial <= serial))
}

// Finds by bisection the number at which `is_reached` turns true. It has to stay true from there
// on, and mustn't turn true at a number that has been removed.
pub fn Tally.first_reached(self, is_reached: fn(Int) -> Bool) -> Int? {
  @nodes.get(@nodes.partition_point(node => not is_reached(node.serial)))?.serial
}

fn Tally.count_first(self, size: Size) -> Int {
  require size <= @nodes.size

  var count = 0, n = size
  while n > 0 {
    count = plus(count, @nodes[n - 1].count)
    n -= span(n)
  }

  count
}

fn Tally.compacted(self) -> Tally {
  var tally = Tally.new()
  for at, node in @nodes {
    if @count_first(at + 1) > @count_first(at) { tally.add(node.serial) }
  }

  tally
}

// The lowest bit that's set in n.
fn span(n: Size) -> Size {
  require n > 0
  claim 1 <= result <= n

  n & -n
}

fn plus(a: Int, b: Int) -> Int { a.checked_add(b) else panic("counts of names are small") }
