// Runs fused instructions. Each one either does all its work or changes nothing, and then the
// interpreter takes over, so faults, pauses and growing the stack are all dealt with there.

part of dispatch

// Where each Area begins in the program's cells.
type Starts = [Int; 3]

inline fn index_of(cell: Cell, starts: Starts) -> Int { starts[Int(cell.area)] + cell.offset }

// Returns the result of the host's call, or none on reaching an instruction that it can't finish.
fn run_fused(
  machine: Machine,
  edit cells: [Value],
  edit links: [Link],
  edit run: Run,
  heap_start: Size,
  stack_end: Size,
) -> Value? {
  code = machine.fused[..]
  var address: Size = run.address, steps: Steps = run.steps_left
  var starts: Starts = [0, run.base, fields_of(cells[run.base], heap_start)]
  loop {
    fused = code[address]
    if fused.steps > steps { break }

    match fused.action {
      :plain => break
      :move(to, from) => {
        cells[index_of(to, starts)] = cells[index_of(from, starts)]
        address += 1
      }
      :set_int(to, n) => {
        cells[index_of(to, starts)] = :int(n)
        address += 1
      }
      :calculate(to, operator, a, b) => {
        :int(x) = cells[index_of(a, starts)] else break
        :int(y) = cells[index_of(b, starts)] else break
        cells[index_of(to, starts)] = :int(arithmetic(operator, x, y) else break)
        address += 1
      }
      :calculate_int(to, operator, a, y) => {
        :int(x) = cells[index_of(a, starts)] else break
        cells[index_of(to, starts)] = :int(arithmetic(operator, x, y) else break)
        address += 1
      }
      :is_a(to, from, ancestor) => {
        passes = machine.is_instance(cells[index_of(from, starts)], ancestor)
        cells[index_of(to, starts)] = :int(Int(passes))
        address += 1
      }
      :jump(target) => address = target
      :branch(target, from, expected) => {
        :int(x) = cells[index_of(from, starts)] else break
        address = if (x != 0) == expected { target } else { address + 1 }
      }
      :branch_less(target, a, b, expected) => {
        :int(x) = cells[index_of(a, starts)] else break
        :int(y) = cells[index_of(b, starts)] else break
        address = if (x < y) == expected { target } else { address + 1 }
      }
      :branch_less_int(target, a, y, expected) => {
        :int(x) = cells[index_of(a, starts)] else break
        address = if (x < y) == expected { target } else { address + 1 }
      }
      :branch_equal(target, a, b, expected) => {
        is_equal = cells[index_of(a, starts)] == cells[index_of(b, starts)]
        address = if is_equal == expected { target } else { address + 1 }
      }
      :branch_is_a(target, from, ancestor, expected) => {
        passes = machine.is_instance(cells[index_of(from, starts)], ancestor)
        address = if passes == expected { target } else { address + 1 }
      }
      :call(first, passed, selector) => {
        receiver = cells[index_of(passed[0], starts)]
        callee = machine.methods[machine.dispatch(receiver, selector) else break]
        base = starts[1] + first
        if base + callee.frame_size > stack_end { break }
        pass(edit cells, base, passed, starts)
        links[base] = Link { address: u32(address + 1), distance: first }
        (starts[1], starts[2]) = (base, fields_of(receiver, heap_start))
        address = callee.address
      }
      :call_method(first, passed, entry) => {
        callee = machine.methods[entry]
        base = starts[1] + first
        if base + callee.frame_size > stack_end { break }
        pass(edit cells, base, passed, starts)
        links[base] = Link { address: u32(address + 1), distance: first }
        starts[1] = base
        address = callee.address
      }
      :return(from) => {
        (result, base) = (cells[index_of(from, starts)], starts[1])
        if base == run.floor { return result }
        cells[base] = result
        link = links[base]
        starts[1] = base - link.distance
        starts[2] = fields_of(cells[base - link.distance], heap_start)
        address = link.address
      }
    }

    steps -= fused.steps
  }

  (run.address, run.base, run.steps_left) = (u32(address), starts[1], steps)
  none
}

// A source may be another's destination, so all are read first.
inline fn pass(edit cells: [Value], base: Int, passed: Passed, starts: Starts) {
  (a, b) = (cells[index_of(passed[0], starts)], cells[index_of(passed[1], starts)])
  (c, d) = (cells[index_of(passed[2], starts)], cells[index_of(passed[3], starts)])
  edit frame = cells[base..base + 4]
  (frame[0], frame[1], frame[2], frame[3]) = (a, b, c, d)
}

inline fn fields_of(receiver: Value, heap_start: Size) -> Int {
  :object(object) = receiver else panic("only an object has methods")
  heap_start + object.address + 1
}
