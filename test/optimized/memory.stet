// Checks the built program's real memory, while it makes garbage and after a large heap has died.
import dispatch { Program }
import ../../bench/heap_host { HeapHost }
import ../../bench/timing { time }
import ./resident { memory }

const megabyte = 1_000_000

// Collects, and checks the numbers of objects, of values and of held objects that are left.
fn check_collection(edit host: HeapHost, expected: (Int, Int, Int)) {
  taken = time(() => host.program.collect(host.machine))
  report = host.program.report()
  Console.print("collected in {taken}, leaving {report}")
  if (report.objects, report.values, report.held) != expected { panic("expected {expected}") }
}

fn check(what: Str, bytes: Int, limit: Int) {
  Console.print("{what}: {bytes.with_commas()} bytes")
  if bytes >= limit { panic("that should be under {limit.with_commas()}") }
}

// The allocator keeps a few MB of freed blocks, so a program's own memory is what dropping it
// frees.
fn check_kept(edit host: HeapHost, after: Str) {
  with_program = memory("VmRSS")
  check("the host after {after}", with_program, 20 * megabyte)
  host.program = Program.new()
  check("the program's part of that", with_program - memory("VmRSS"), megabyte)
}

fn main() {
  var host = HeapHost.new()
  host.churn(200_000_000)
  check("the host's peak after 200 million Pairs", memory("VmHWM"), 20 * megabyte)

  head = host.chain(5_000_000)
  host.descend(300_000)
  host.program.release(host.runner)
  check_collection(edit host, (5_000_000, 10_000_000, 1))
  host.program.release(head)
  check_collection(edit host, (0, 0, 0))
  check_kept(edit host, "a chain of 5 million Cells")

  // The host never asks for a collection here, and the object that survives is the newest.
  host = HeapHost.new()
  held = List.filled_by(2_000_000, _ => host.chain(1))
  host.descend(300_000)
  for object in held[..held.size - 1] { host.program.release(object) }
  _ = take held
  host.churn(2_000_000)
  check_kept(edit host, "2 million holds")
}
