// Runs fused instructions. Each one either does all its work or changes nothing, and then the
// interpreter takes over, so faults, pauses and growing the stack are all dealt with there.

part of dispatch

// Where each Area begins in the program's cells.
type Starts = [Int; 3]

inline fn index_of(cell: Cell, starts: Starts) -> Int { starts[Int(cell.area)] + cell.offset }

// Returns the result of the host's call, or none on reaching an instruction that it can't finish.
simd fn run_fused(machine: Machine, edit memory: Memory, edit run: Run, stack_end: Size) -> Value? {
  edit cells = memory.cells[..]
  edit links = memory.links[..]
  heap_start = memory.heap_start
  (code, divisions) = (machine.fused[..], machine.divisions.items[..])
  var address: Size = run.address
  var starts: Starts = [0, run.base, fields_of(cells[run.base], heap_start)]
  run.steps_left -= code[address].steps
  if run.steps_left < 0 {
    run.steps_left += code[address].steps
    return none
  }

  loop {
    fused = code[address]
    source = cells[index_of(fused.source, starts)]
    address = match fused.action {
      :owner(_) | :header(_, _) | :plain => break
      :move(to) => {
        cells[index_of(to, starts)] = source
        address += 1
        continue
      }
      :set_int(to, high, low) => {
        cells[index_of(to, starts)] = :int((Int(high) << 32) + low)
        address += 1
        continue
      }
      :linear(to, other, y_factor, numbers) => {
        :int(x) = source else {
          if other != move_marker { break }
          cells[index_of(to, starts)] = source
          address += 1
          continue
        }

        :int(y) = cells[index_of(other, starts)] else break
        sum = numbers.sum(x, y, y_factor) else break
        result = divisions[numbers.division].apply(sum)
        cells[index_of(to, starts)] = :int(result)
        address += 1
        continue
      }
      :product(to, other, numbers) => {
        :int(x) = source else break
        :int(y) = cells[index_of(other, starts)] else break
        product = numbers.product(x, y) else break
        result = divisions[numbers.division].apply(product)
        cells[index_of(to, starts)] = :int(result)
        address += 1
        continue
      }
      :sum(to, other, y_factor, numbers) => {
        :int(x) = source else break
        :int(y) = cells[index_of(other, starts)] else break
        result = numbers.sum(x, y, y_factor) else break
        cells[index_of(to, starts)] = :int(result)
        address += 1
        continue
      }
      :add_int(to, offset) => {
        :int(x) = source else break
        result = incremented(x, offset) else break
        cells[index_of(to, starts)] = :int(result)
        address += 1
        continue
      }
      :calculate(to, operator, other) => {
        :int(x) = source else break
        :int(y) = cells[index_of(other, starts)] else break
        cells[index_of(to, starts)] = :int(arithmetic(operator, x, y) else break)
        address += 1
        continue
      }
      :is_a(to, ancestor) => {
        cells[index_of(to, starts)] = :int(Int(machine.is_instance(source, ancestor)))
        address += 1
        continue
      }
      :new(to, class) => {
        info = machine.types[class.index]
        if info.kind != :class { break }
        object = place_object(
          edit cells,
          heap_start,
          edit memory.heap_size,
          class,
          info.field_count,
        ) else break
        cells[index_of(to, starts)] = :object(object)
        address += 1
        continue
      }
      :jump(target) => target
      :branch(target, expected) => {
        :int(x) = source else break
        if (x != 0) == expected { target } else { address + 1 }
      }
      :branch_less(target, other, expected) => {
        :int(x) = source else break
        :int(y) = cells[index_of(other, starts)] else break
        if (x < y) == expected { target } else { address + 1 }
      }
      :branch_less_int(target, y, expected) => {
        :int(x) = source else break
        if (x < y) == expected { target } else { address + 1 }
      }
      :branch_equal(target, other, expected) => {
        is_equal = source == cells[index_of(other, starts)]
        if is_equal == expected { target } else { address + 1 }
      }
      :branch_is_a(target, ancestor, expected) => if machine.is_instance(source, ancestor)
          == expected {
        target
      } else {
        address + 1
      }
      :call(first, passed, selector) => {
        :object(receiver) = source else break
        fields = heap_start + receiver.address + 1

        cells.prefetch(fields + 3)  // They can arrive while the method is being found.
        callee = machine.find_method(receiver.class, selector) else break

        base = starts[1] + first
        if base + callee.frame_size > stack_end { break }
        pass(edit cells, base, source, passed, starts)
        links[base] = Link { address: u32(address + 1), distance: first }
        (starts[1], starts[2]) = (base, fields)
        Int(callee.address) + 1
      }
      :call_method(first, passed, method) => {
        (_, callee) = header_at(code, method)
        base = starts[1] + first
        if base + callee.frame_size > stack_end { break }
        pass(edit cells, base, source, passed, starts)
        links[base] = Link { address: u32(address + 1), distance: first }
        starts[1] = base
        Int(callee.address) + 1
      }
      :return => {
        base = starts[1]
        if base == run.floor { return source }
        cells[base] = source
        link = links[base]
        starts[1] = base - link.distance
        starts[2] = fields_of(cells[base - link.distance], heap_start)
        link.address
      }
    }

    run.steps_left -= code[address].steps
    if run.steps_left < 0 { break }
  }

  run.steps_left += code[address].steps
  (run.address, run.base) = (u32(address), starts[1])
  none
}

// A source may be another's destination, so all are read first.
inline fn pass(edit cells: [Value], base: Int, receiver: Value, passed: Passed, starts: Starts) {
  a = cells[index_of(passed[0], starts)]
  b = cells[index_of(passed[1], starts)]
  c = cells[index_of(passed[2], starts)]
  edit frame = cells[base..base + 4]
  (frame[0], frame[1], frame[2], frame[3]) = (receiver, a, b, c)
}

inline fn fields_of(receiver: Value, heap_start: Size) -> Int {
  :object(object) = receiver else panic("only an object has methods")
  heap_start + object.address + 1
}
