# dispatch
This package is a small virtual machine for a language with classes and interfaces. Your program,
the *host*, defines types and their bytecode methods, and then runs those methods. It can add more
types while they run. Method calls and type tests take constant time, in little memory, even among
thousands of classes.

A *selector* is a method's name with its number of arguments. Each class has a *row* in a table,
with a slot for each selector that it understands. A table with a column for every selector would be
nearly empty, so selectors that no class uses together share a column, which is called their
*color*. If a new class brings two selectors of one color together, one of them moves. A second
table does the same for each type's ancestors, and answers the type tests.

## Defining classes and running a method
Add the package to a project with `stet add PATH/TO/dispatch vm/dispatch`, and put this in its main
file.

```stet
import vm/dispatch { Class, Interface, Machine, Method, Program }

fn main() {
  // A Machine holds types and their code.
  var machine = Machine.new()
  (area, price) = (machine.selector("area"), machine.selector("price"))

  // A Shape has to have an area. By default, its price is three times that.
  by_area = Method { selector: price, code: [:receiver, :call(area), :int(3), :multiply, :return] }
  shape = machine.define_interface("Shape", Interface { requires: [area], defaults: [by_area] })

  // A Square has one field, which is the length of its side.
  squared = Method { selector: area, code: [:get_field(0), :duplicate, :multiply, :return] }
  class = Class { implements: [shape], field_count: 1, methods: [squared] }
  square = machine.define_class("Square", class)

  // A Program holds objects, and runs methods on them.
  var program = Program.new()
  tile = program.new_object(machine, square, [:int(5)])
  result = program.call(machine, tile, price)
  Console.print("The tile costs {result}.")
  Console.print("A Square is a Shape: {machine.is_subtype(square, shape)}.")

  // The host releases whatever it creates or is given back.
  program.release(result)
  program.release(tile)
}
```

It prints:

```text
The tile costs 75.
A Square is a Shape: true.
```

A value is nil, an int or an object. A method's code is a list of stack instructions, which
bytecode.stet describes under `Op`. A definition that's wrong fails with a `Refusal`, and a call
that goes wrong fails with a `Fault` that says where. `machine.declare(name)` gives you a type's id
before it's defined, so that classes can refer to each other.

`stet run demo/main.stet` shows a longer example, which loads classes while a program runs.

### Which method runs
A call runs the class's own method, or else the nearest superclass's. Failing that, it runs the
default whose interface extends all the others that have one. If there are defaults but none of them
wins, the class is refused with a `conflict`, and a method of its own settles that.
`machine.method_owner(class, selector)` says whose method would run.

A method can build on another with `:call_super(selector)`, or with
`:call_default(interface, selector)`, which takes as many steps. The second runs the default that
the interface has or inherits, whatever the receiver's class would run. The definition is refused if
its type doesn't implement or extend that interface, or if the interface has no such default. If the
interface inherits two unrelated ones, that's a `conflict` whose `caller` says where the call is.

## What every host needs
**Don't mix programs or machines.** An object belongs to one program, and an id to one machine. One
from elsewhere may be taken for a local one with no fault, which is likely if the two were set up
alike.

### Holding objects
A program reclaims the objects that aren't *live*, cycles included. An object is live if the host
has a *hold* on it, if it's the receiver, a local or an operand of a running or paused call, or if a
live object refers to it. A local counts until it's overwritten or its method ends.

- The host gets one more hold each time that it creates an object, or has it returned or yielded,
  and has to `release` each of them. Releasing an object that has none is the fault `not_held`.
  Holding or releasing nil or an int does nothing.
- Reading an object's `fields` gives no hold, so `hold` what you keep from them. What you pass in a
  request is live until that request ends.
- A reference works until its object is reclaimed. Then it's refused with `foreign_object`, `fields`
  returns none for it, and it never equals a later object.
- Garbage is collected only when an object is being created, or when the host calls `collect`.
  `report()` counts the objects that are left and the collections so far.

### Running in slices
`call` runs a method to its end. For code that might not end, or that has to pause, use `start` and
then `run`. Each `run` is a *slice* of a limited number of steps, and a step is about one
instruction. The host can define more types between slices.

```stet
fn run_untrusted(machine: Machine, edit program: Program) {
  loop {
    match program.run(machine, 10_000, stop_after_collection: true) {
      :returned(value) => return program.release(value)
      :yielded(value) => {
        program.release(value)
        program.answer(:int(1))  // This is the result of the code's `yield`.
      }
      :needs_class(_) => return  // Or define that class, and the run will carry on.
      :out_of_steps => {}  // Do the host's other work here, or give up on the run.
    }
  }
}
```

**Steps alone don't bound a slice's time.** Collections take no steps, and code with a nearly full
heap can cause one at each creation. So for code that you don't trust, pass `stop_after_collection`.
The slice then ends as `out_of_steps`, right after the first creation that needed a collection. That
changes no result or fault.

### Setting the limits
`Program.new` takes `Limits`, which are counted in values. `max_stack` bounds the calls in progress.
`max_heap` bounds the live objects, each of which takes one more value than it has fields. A
creation faults exactly when they and the new one would exceed it, and the program is still usable
afterward.

**Set the two limits together.** To keep collections rare, make `max_heap` at least twice what will
be live, plus `max_stack`. So if you lower `max_heap`, lower `max_stack` too. With a `max_heap` of
1,000 and the default stack, a method that makes garbage as it recurses can take a minute to reach
the stack limit.

Memory is only taken as it's needed, but allow for the peak, since a collection needs room to work.

| Memory for | Usually | At the peak, at most |
|-|-:|-:|
| Each value of `max_heap` | 9 bytes | 32 bytes |
| Each value of `max_stack` | 17 bytes | 80 bytes |
| Freed blocks that the allocator keeps | a few MB | 50 MB |

No limit counts holds. Each object that the host holds takes about 45 bytes more.

## Size and speed
`machine.space()` reports the tables' sizes beside those of full ones. The machine reassigns the
colors from time to time to keep them small, and `machine.compact()` does that at once. Meanwhile a
table can briefly take a few times its size.

These figures are for made-up libraries, on one core of a server. In an ordinary one, a class
understands about 60 selectors. In a mixed one, each has 4 of 200 interfaces with 50 defaults each.

| Library | Method table | Time to define |
|-|-:|-:|
| 5,000 ordinary classes | 2.9 MB in place of 380 MB | 0.1 s |
| 100,000 ordinary classes | 98 MB in place of 155 GB | 5 s |
| 20,000 mixed classes | 594 MB in place of 5.6 GB | 8 s |

Defining 100,000 classes that mix names freely can take over a minute. A call takes about 25 ns in a
tight recursion, and a call of a short method about 90 ns among thousands of classes. A collection
takes about 10 ms for a million live values, ten times that if they're linked in a random order, and
up to 50 ms for a full stack of the default size. To measure your own computer, build the programs
in bench/ with `stet build`.

**The saving can be negative,** and `space()` then says so. The ancestry can take more than a bit
for each pair of types if there are only a few hundred types, if there's a chain of thousands of
subclasses, or if classes have dozens of interfaces each. The method table can lose if it's tiny, or
if classes pick many of their names from one shared pool. One class that uses thousands of other
classes' names also makes all their rows long.

## What's proved
The proofs refer to the *plain search* in search.stet, which reads only the definitions that the
host gave. It works with ids, and that each name has an id of its own is only tested. The proofs are
about calls that return or fail, and none of them rules out a panic.

**That a running method does what its bytecode says is only tested.** The interpreter uses the
lookups, type tests and arithmetic below. But no proof says that it gives them the right operands,
runs the method that was found, faults in the right place, or carries on properly after a pause.

- **Lookups.** `method_owner` returns the type that the plain search finds, or none if it finds
  none. It and `is_subtype` always end, and allocate nothing.
- **Type tests.** `is_subtype` is true for exactly a defined type and all that it inherits from.
- **Conflicts.** A class that would have to pick between two unrelated defaults is never accepted.
  The only other type that's refused for a conflict is one with a `call_default` that would have to
  pick. What the refusal names is only tested, as is when the other refusals are given.
- **Changes.** No definition and no `compact()` changes a lookup or a type test for a type that was
  already defined. That its methods' code stays the same is only tested. A refused definition leaves
  the machine exactly as it was.
- **The tables.** Adding a type or changing a color loses no entry, and a lookup never takes another
  name's or another type's entry for the one that it wants.
- **Accepted bytecode** has no path that pops an empty stack, runs past the end, jumps to a missing
  label, names a missing field, or calls the default of an interface that its type doesn't have. For
  each `call_super` and `call_default` on a path, the method that's chosen is the one that the plain
  search finds. The check is told each instruction's number of operands, and the type's fields,
  superclass and interfaces. That those are right is only tested, as is that good code is accepted.
- **Arithmetic.** For speed, neighboring instructions are *fused* into one, and their arithmetic
  into one *formula*, such as `(3 * x + y) % 7`. If a formula gives a result, its operations would
  have given the same one singly, with no fault. Turning it into an instruction is only tested.
- **Objects** are only created for a defined class that the machine has recorded as not abstract.
  That a class with `is_abstract` is recorded as abstract is only tested.
- **References.** A reference holds an id, no two places in the heap have the same one, and ids
  aren't reused. What a collection keeps has the same id, ints and nils as before. It's only tested
  that a collection keeps the right objects, that fields and running calls still lead to the same
  ones, and that the host's references get the right ids and are refused once stale.
- **The heap limit.** A creation is refused only if it doesn't fit after a collection that has just
  run. That fused code keeps to the limit is only tested.
- **Slices.** One that's asked to stop after a collection raises the count of collections by one at
  most. That it stops no sooner or later than it should is only tested.
- **Holds.** A `hold` or a `release` that succeeds changes its object's count by one, and no other
  count. One that fails changes none. When they fail, and the holds that other calls give, are only
  tested.

Some things are checked on every call instead, and panic if they fail, which would take a foreign id
or a bug in the package. They are each index and sum that the compiler hasn't proved, that a row is
empty before it's filled, that a slot is free before a name moves into it, and that a collection
gives out ids in rising order. The proofs rely on the last three. A machine also panics if it runs
out of 32-bit ids or addresses.

## What's only tested
`stet test --scripts` runs all of these.

- Random hierarchies are compared with a plain model after each definition, refusals included.
- Random programs, and every sequence of three out of 30 instructions, are compared with a plain
  interpreter. They have to give its results and faults, and take the same steps however they're
  sliced. The random ones also run while classes are added and the host makes calls of its own.
- A collection at any pause leaves exactly the objects that the plain interpreter can reach, and a
  creation faults exactly where that runs out of room.
- Damaged code is refused or runs without a panic, and a program keeps to its `Limits`.
- Calls and type tests take constant time, even at the bottom of 2,000 subclasses.
- The tables save space, `space()` reports their real size, and a `call_default` takes no room in
  them. Mixed libraries are quick to define, and a definition takes memory in proportion to the
  tables.
- Full heaps of many shapes stay within the peak figures above, and garbage's memory is given back.
- A host that loads 20,000 classes while it runs them gets the answers that the first, unfused
  interpreter gave.
- The first example above prints what it says, and the second compiles.
