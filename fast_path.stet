// Runs fused instructions. Each one either does all its work or changes nothing, and then the
// interpreter takes over, so faults, pauses, collections and growing the stack are all dealt with
// there.

part of dispatch

// Where each Area begins in the program's cells. The constants come first and never move. The
// registers are the running method's, and the fields are those of its receiver.
type Starts = [Int; 3]

const register_area = Int(Area.registers)
const field_area = Int(Area.fields)

inline fn index_of(cell: Cell, starts: Starts) -> Int { starts[Int(cell.area)] + cell.offset }

// Whether the run is at the start of a fused instruction, and can pay for the stretch from there.
inline fn Run.can_run_fused(self, code: Code) -> Bool {
  if @cursor.offset > 0 { return false }

  fused = code.fused[@cursor.address]
  fused.steps <= @steps_left and fused.action is not :plain
}

// Returns the result of the host's call, or none on reaching an instruction that it can't finish.
// Ask `can_run_fused` first.
simd fn run_fused(machine: Machine, edit memory: Memory, edit run: Run) -> Word? {
  stack_end = min(memory.stack_end(), run.ceiling)
  edit cells = memory.cells[..]
  edit links = memory.links[..]
  heap_start = memory.heap_start
  (code, divisions) = (machine.code.fused[..], machine.code.divisions.items[..])
  var address: Size = run.cursor.address
  var starts: Starts = [0; 3]
  starts[register_area] = run.base
  starts[field_area] = fields_of(cells[run.base], heap_start)
  run.steps_left -= code[address].steps

  // An action either continues with its stretch, or gives the address where the next one starts.
  loop {
    fused = code[address]
    source = cells[index_of(fused.source, starts)]
    address = match fused.action {
      :owner(_) | :header(_, _) | :plain => break
      :move(to) => {
        cells[index_of(to, starts)] = source
        address += 1
        continue
      }
      :set_int(to, high, low) => {
        cells[index_of(to, starts)] = :int((Int(high) << 32) + low)
        address += 1
        continue
      }
      :linear(to, other, y_factor, numbers) => {
        :int(x) = source else {
          if other != move_marker { break }
          cells[index_of(to, starts)] = source
          address += 1
          continue
        }

        :int(y) = cells[index_of(other, starts)] else break
        sum = numbers.sum(x, y, y_factor) else break
        result = divisions[numbers.division].apply(sum)
        cells[index_of(to, starts)] = :int(result)
        address += 1
        continue
      }
      :product(to, other, numbers) => {
        :int(x) = source else break
        :int(y) = cells[index_of(other, starts)] else break
        product = numbers.product(x, y) else break
        result = divisions[numbers.division].apply(product)
        cells[index_of(to, starts)] = :int(result)
        address += 1
        continue
      }
      :sum(to, other, y_factor, numbers) => {
        :int(x) = source else break
        :int(y) = cells[index_of(other, starts)] else break
        result = numbers.sum(x, y, y_factor) else break
        cells[index_of(to, starts)] = :int(result)
        address += 1
        continue
      }
      :add_int(to, offset) => {
        :int(x) = source else break
        result = incremented(x, offset) else break
        cells[index_of(to, starts)] = :int(result)
        address += 1
        continue
      }
      :calculate(to, operator, other) => {
        :int(x) = source else break
        :int(y) = cells[index_of(other, starts)] else break
        cells[index_of(to, starts)] = :int(arithmetic(operator, x, y) else break)
        address += 1
        continue
      }
      :equal(to, other) => {
        cells[index_of(to, starts)] = :int(Int(source == cells[index_of(other, starts)]))
        address += 1
        continue
      }
      :get_field(to, field) => {
        cells[index_of(to, starts)] = cells[starts[field_area] + field]
        address += 1
        continue
      }
      :set_field(field) => {
        cells[starts[field_area] + field] = source
        address += 1
        continue
      }
      :is_a(to, ancestor) => {
        cells[index_of(to, starts)] = :int(Int(machine.is_instance(source, ancestor)))
        address += 1
        continue
      }
      :new(to, class) => {
        info = machine.types[class.index]
        if info.kind != :class { break }
        object = place_object(
          edit cells,
          heap_start,
          edit memory.used,
          class,
          info.field_count,
          proof_only(machine.types),
        ) else break
        cells[index_of(to, starts)] = :object(object)
        address += 1
        continue
      }
      :jump(target) => target
      :branch(target, expected) => {
        :int(x) = source else break
        if (x != 0) == expected { target } else { address + 1 }
      }
      :branch_less(target, other, expected) => {
        :int(x) = source else break
        :int(y) = cells[index_of(other, starts)] else break
        if (x < y) == expected { target } else { address + 1 }
      }
      :branch_less_int(target, y, expected) => {
        :int(x) = source else break
        if (x < y) == expected { target } else { address + 1 }
      }
      :branch_equal(target, other, expected) => {
        is_equal = source == cells[index_of(other, starts)]
        if is_equal == expected { target } else { address + 1 }
      }
      :branch_is_a(target, ancestor, expected) => {
        passes = machine.is_instance(source, ancestor)
        if passes == expected { target } else { address + 1 }
      }
      :call(first, arguments, selector) => {
        :object(receiver) = source else break
        fields = heap_start + receiver.address + 1
        prefetch_object(machine, cells, receiver.class, fields)
        callee = machine.find_method(receiver.class, selector) else break
        if starts[register_area] + first + callee.frame_size > stack_end { break }
        push_link(edit cells, edit links, edit starts, address, first, source, arguments)
        starts[field_area] = fields
        first_instruction(code, callee)
      }
      :call_own(first, arguments, selector) => {
        callee = machine.dispatch(source, selector) else break
        if starts[register_area] + first + callee.frame_size > stack_end { break }
        push_link(edit cells, edit links, edit starts, address, first, source, arguments)
        first_instruction(code, callee)
      }
      :call_method(first, arguments, method) => {
        (_, callee) = header_at(code, method)
        if starts[register_area] + first + callee.frame_size > stack_end { break }
        push_link(edit cells, edit links, edit starts, address, first, source, arguments)
        first_instruction(code, callee)
      }
      :return => {
        base = starts[register_area]
        if base == run.floor { return source }
        cells[base] = source
        link = links[base]
        starts[register_area] = base - link.distance
        starts[field_area] = fields_of(cells[base - link.distance], heap_start)
        link.address
      }
    }

    run.steps_left -= code[address].steps
    if run.steps_left < 0 { break }
  }

  run.steps_left += code[address].steps
  (run.cursor, run.base) = (Cursor { address: u32(address) }, starts[register_area])
  none
}

// A method on another object is likely to read its fields, call it again and test its type. Among
// thousands of classes, each of those would wait for memory in turn.
inline fn prefetch_object(machine: Machine, cells: [Word], class: TypeId, fields: Int) {
  cells.prefetch(fields)
  cells.prefetch(fields + 7)
  machine.method_table.prefetch(class.index)
  machine.ancestry.prefetch(class.index)
}

inline fn first_instruction(code: [Fused], callee: Callee) -> Int {
  code.prefetch(Int(callee.address) + 4)
  code.prefetch(Int(callee.address) + 8)
  Int(callee.address) + 1
}

// Moves on to the registers of a call that's made at that address, and fills in the first four.
inline fn push_link(
  edit cells: [Word],
  edit links: [Link],
  edit starts: Starts,
  address: Int,
  first: u8,
  receiver: Word,
  arguments: Arguments,
) {
  // One argument may be where another is going, so all are read first.
  a = cells[index_of(arguments[0], starts)]
  b = cells[index_of(arguments[1], starts)]
  c = cells[index_of(arguments[2], starts)]
  base = starts[register_area] + first
  edit frame = cells[base..base + 4]
  (frame[0], frame[1], frame[2], frame[3]) = (receiver, a, b, c)
  links[base] = Link { address: u32(address + 1), distance: first }
  starts[register_area] = base
}

inline fn fields_of(receiver: Word, heap_start: Size) -> Int {
  :object(object) = receiver else panic("only an object has methods")
  heap_start + object.address + 1
}
