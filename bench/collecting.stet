// Times collections, and creating objects with more or less room under the heap limit.
import dispatch { Limits }
import random
import ./heap_host { HeapHost }
import ./timing { time, time_each }

const live_cells = 500_000

// Makes a chain of Cells, and holds only its head. A scattered one goes through the heap in a
// random order, and had garbage between its Cells.
fn add_chain(edit host: HeapHost, size: Int, is_scattered: Bool = false) {
  var cells = List.filled_by(size, _ => {
    if is_scattered { host.program.release(host.chain(1)) }
    host.chain(1)
  })

  var rng = random.new(1)
  if is_scattered { rng.shuffle(edit cells) }
  for i in 1..size {
    host.link(cells[i - 1], cells[i])
    host.program.release(cells[i])
  }
}

fn time_collection(size: Int, is_scattered: Bool) {
  var host = HeapHost.new()
  add_chain(edit host, size, is_scattered)
  host.program.collect(host.machine)
  taken = time(() => host.program.collect(host.machine))
  order = if is_scattered { "scattered" } else { "in order" }
  Console.print("collecting {size.with_commas()} Cells, {order}: {taken}")
}

fn time_pairs(edit host: HeapHost, name: Str, count: Int, depth: Int = 0) {
  taken = time_each(count, () => host.churn(count, depth))
  Console.print("a Pair, {name}: {taken}")
}

fn main() {
  for size in [1, 5000, live_cells, 5_000_000] { time_collection(size, is_scattered: false) }
  time_collection(5_000_000, is_scattered: true)

  var host = HeapHost.new()
  time_pairs(edit host, "with nothing live", 50_000_000)
  time_pairs(edit host, "under 300,000 calls", 50_000_000, depth: 300_000)

  live = 1 + 2 * live_cells
  for room in [1_000_000, 100_000, 10_000, 3] {
    host = HeapHost.new(Limits { max_heap: u32(live + room) })
    add_chain(edit host, live_cells)
    time_pairs(edit host, "with a million values live and room for {room.with_commas()}", room * 30)
  }
}
