// A program prices shapes while its host loads classes for it, and then a conflict is reported.
import dispatch { Class, Interface, Machine, Method, Op, Program, TypeId }

// A shape has to know its area. Unless it says otherwise, it costs 3 for each unit of that.
fn define_shape(edit machine: Machine) -> TypeId {
  (area, price) = (machine.selector("area"), machine.selector("price"))
  by_area = Method { selector: price, code: [:receiver, :call(area), :int(3), :multiply, :return] }
  machine.define_interface("Shape", Interface { requires: [area], defaults: [by_area] })
}

fn define_square(edit machine: Machine, shape: TypeId) -> TypeId {
  area = Method {
    selector: machine.selector("area"),
    code: [:get_field(0), :duplicate, :multiply, :return],
  }

  machine.define_class("Square", Class { implements: [shape], field_count: 1, methods: [area] })
}

// A sample's own price beats Shape's default.
fn define_sample(edit machine: Machine, shape: TypeId) {
  area = Method { selector: machine.selector("area"), code: [:int(4), :return] }
  price = Method { selector: machine.selector("price"), code: [:int(1), :return] }
  _ = machine.define_class("Sample", Class { implements: [shape], methods: [area, price] })
}

// Starts with the price of a sample. Then it yields its total to ask for each further item, and
// stops at the first one that isn't a shape.
fn define_checkout(edit machine: Machine, shape: TypeId) -> TypeId {
  (price, sample) = (machine.selector("price"), machine.declare("Sample"))
  (total, item) = (u16(0), u16(1))
  (again, done) = (0, 1)
  var code: List<Op> = [:new(sample), :call(price), :store(total)]
  code.append([:label(again), :load(total), :yield, :store(item)])
  code.append([:load(item), :is_a(shape), :jump_unless(done)])
  code.append([:load(total), :load(item), :call(price), :add, :store(total), :jump(again)])
  code.append([:label(done), :load(total), :return])
  method = Method { selector: machine.selector("check_out"), code }
  machine.define_class("Checkout", Class { methods: [method] })
}

fn run_checkout(edit machine: Machine, shape: TypeId) {
  checkout_class = define_checkout(edit machine, shape)
  check_out = machine.selector("check_out")
  var program = Program.new(), sides: List<Int> = [5, 2]
  checkout = program.new_object(machine, checkout_class)
  program.start(machine, checkout, check_out)
  loop {
    match program.run(machine, steps: 1000) {
      :needs_class(class) => {
        Console.print("loading {machine.type_name(class)}")
        define_sample(edit machine, shape)  // It's the only class that the code creates.
      }
      :yielded(total) => {
        Console.print("so far: {total}")
        side = sides.pop() else continue  // With no answer, the program gets nil.
        square = machine.declare("Square")
        if not machine.is_defined(square) { _ = define_square(edit machine, shape) }
        item = program.new_object(machine, square, [:int(side)])
        program.answer(item)
        program.release(item)  // The run keeps it live for as long as it has it.
      }
      :out_of_steps => {}
      :returned(total) => {
        Console.print("total: {total}")
        program.release(checkout)
        return
      }
    }
  }
}

fn show_conflict(edit machine: Machine) {
  free = Method { selector: machine.selector("price"), code: [:int(0), :return] }
  gift = machine.define_interface("Gift", Interface { defaults: [free] })
  gift_square = Class { extends: machine.declare("Square"), implements: [gift] }
  _ = machine.define_class("GiftSquare", gift_square) catch refusal {
    Console.print("GiftSquare is refused: {refusal}")
  }
}

fn show_savings(edit machine: Machine, shape: TypeId) {
  area = Method { selector: machine.selector("area"), code: [:int(1), :return] }
  for n in 0..2000 {
    own = Method { selector: machine.selector("draw_tile_{n}"), code: [:nil, :return] }
    _ = machine.define_class("Tile{n}", Class { implements: [shape], methods: [copy area, own] })
  }

  Console.print("with 2,000 more classes:\n{machine.space()}")
}

fn main() {
  var machine = Machine.new()
  shape = define_shape(edit machine)
  run_checkout(edit machine, shape)
  show_conflict(edit machine)
  show_savings(edit machine, shape)
}
