# dispatch
A class-based bytecode machine whose calls and type tests take constant time, in little memory.

A full table of which class runs which method would be nearly empty. Here each selector gets a
*color*, which is its slot in every class that understands it, and selectors that no class uses
together share one. Ancestry is colored in the same way, so a type test is three reads. If a new
class brings two names of one color together, one of them moves, even while programs are running.

Add it to a project with `stet add PATH/TO/dispatch vm/dispatch`.

```stet
import vm/dispatch { Class, Interface, Machine, Method, Program }

fn main() {
  var machine = Machine.new()
  (area, price) = (machine.selector("area"), machine.selector("price"))
  by_area = Method { selector: price, code: [:receiver, :call(area), :int(3), :multiply, :return] }
  shape = machine.define_interface("Shape", Interface { requires: [area], defaults: [by_area] })

  squared = Method { selector: area, code: [:get_field(0), :duplicate, :multiply, :return] }
  class = Class { implements: [shape], field_count: 1, methods: [squared] }
  square = machine.define_class("Square", class)

  var program = Program.new()
  tile = program.new_object(machine, square, [:int(5)])
  result = program.call(machine, tile, price)
  Console.print("{result}")  // 75
  Console.print("{machine.is_subtype(square, shape)}")  // true

  // Release all that's created, returned or yielded. That does nothing to nil or an int.
  program.release(result)
  program.release(tile)
  program.collect(machine)  // This also happens by itself.
  Console.print("{program.report().objects}")  // 0
}
```

demo/main.stet goes on to load classes while a program runs, report a conflict and show the space
saved. Run it with `stet run demo/main.stet`.

## The calls
| `Machine` | |
|-|-|
| `selector(name, arity)`, `declare(name)` | Return the id for a name. A declared type can be used in code before it's defined. |
| `define_class`, `define_interface` | Add a type, or fail with a `Refusal`, such as a conflict or bad code. |
| `method_owner(class, selector)` | Says whose method a call would run. |
| `is_subtype(type, ancestor)` | Tests a type. |
| `space()` | Reports the tables' sizes beside those of full ones, and has `saved_bytes()`. |
| `compact()` | Recolors the tables now, and frees the memory that's saved. That also happens by itself as they grow. |

| `Program` | |
|-|-|
| `new_object`, `fields` | Create an object, and return a copy of one's fields. |
| `call` | Runs a method to its end, or fails with a `Fault` that says where it went wrong. |
| `start`, `run(machine, steps)` | Run a method until it returns, yields, needs a class or uses up its steps. Define more classes between runs. Use these for code that might not end, and see "Bounding a slice's time". |
| `answer(value)` | Gives the program the result of its `yield`. |
| `hold(value)`, `release(value)` | Add a hold on an object, or give one up. |
| `collect(machine)` | Reclaims all garbage now and frees its memory, even during a pause. |
| `report()` | Counts the objects not yet reclaimed, their values, those that are held, and the collections so far. |

A method's code is a list of stack instructions, which bytecode.stet describes under `Op`.

A call runs the class's own method, or else the nearest superclass's, or else the default whose
interface extends all the others that have one. If there are defaults but no such one, the class is
refused with a `conflict` that names two of them. A method of its own settles that.

## Building on a default
`:call_default(interface, selector)` works as `:call_super` does, but runs the default that the
interface has or inherits, whatever the receiver's class would run. A class's method or an
interface's default can use it. With the example above, this class charges 5 more than Shape does:

```stet
plus_five = Method { selector: price, code: [:call_default(shape, price), :int(5), :add, :return] }
framed = machine.define_class("Framed", Class { extends: square, methods: [plus_five] })
picture = program.new_object(machine, framed, [:int(5)])
Console.print("{program.call(machine, picture, price)}")  // 80
```

The default is chosen when the type is defined, and the call takes no room in either table.

| The definition is refused if the instruction names | With |
|-|-|
| Anything but an interface that the type implements or extends, directly or through an ancestor | `bad_code`, for `not_own_interface` |
| An interface that has no default for the selector, even if it requires one | `bad_code`, for `no_default` |
| An interface that inherits two unrelated defaults, and has none that overrides both | `conflict`, whose `caller` gives the method and the position. Name one of those two instead |

## Objects and holds
An object is *live* if the host holds it, if it's the receiver, a local or an operand of a running
or paused call, or if a live object's field refers to it. A local counts until it's overwritten or
its method ends. The rest are reclaimed, cycles included, when an object is being created or the
host calls `collect`.

- The host gets one more hold each time that it creates an object, or has it returned or yielded,
  and has to release each of them. Releasing an object that has none is the fault `not_held`.
- Reading fields gives no hold, so `hold` what you keep from them. What you pass in a request is
  live until that request ends.
- A reference works until its object is reclaimed, held or not. Then it's refused with
  `foreign_object`, `fields` returns none for it, and it never equals a later object.
- `max_heap` bounds the live objects. A creation faults exactly when they and the new one would
  exceed it, and the program is still usable afterward.

**Don't mix programs or machines.** An object from another program, or an id from another machine,
may go undetected. It's then taken for a local one, with no fault, and that's likely if the two were
set up alike.

## Bounding a slice's time
A slice's time is that of its steps and of its collections. Collections take no steps, and code that
has little room under `max_heap` can cause one at each creation, so **steps alone don't bound it.**
For code that you don't trust, ask for the slice to stop after a collection:

```stet
program.start(machine, picture, price)
while program.run(machine, 10_000, stop_after_collection: true) == :out_of_steps {
  // Do the host's other work here, or give up on the run.
}
```

The slice then ends, as `out_of_steps`, right after the first creation that needed a collection. If
that creation doesn't fit, it's a fault as always. So a slice takes its steps, the time to fill the
heap's spare room, and one collection at most. That collection's time follows the live values, which
`max_heap` bounds, and the calls in progress, which `max_stack` bounds. It's about 10 ms for a
million values linked in order, and up to 50 ms for a full stack of the default size. The choice
changes no result or fault, and doesn't make the whole run any shorter.

**Set the two limits together.** To keep collections rare, make `max_heap` at least twice what will
be live, plus `max_stack`. So if you lower `max_heap`, lower `max_stack` too. With a `max_heap` of
1,000 and the default stack, a method that makes garbage as it recurses takes from 20 s to a minute
to reach the stack limit, with almost nothing live.

## Size and speed
These are from `stet build bench/main.stet -o tmp/bench && tmp/bench 5000`, on one core of a Xeon
virtual machine. Its made-up classes each understand about 60 selectors.

| Classes | Selectors | Method table | A full one | Ancestry | A bit matrix | Defining all | Random lookup | Random type test |
|-:|-:|-:|-:|-:|-:|-:|-:|-:|
| 5,000 | 18,986 | 2.9 MB | 380 MB | 0.59 MB | 3.8 MB | 0.1 s | 10 ns | 2 ns |
| 100,000 | 386,398 | 98 MB | 155 GB | 23 MB | 1.5 GB | 5 s | 39 ns | 11 ns |

bench/load.stet is a host that loads 20,000 classes and 2,000 interfaces, half of them while its
program is paused. It takes about 20 s and 140 MB.

| Part of that load | Time |
|-|-:|
| 205 million calls of methods with 5 to 50 instructions, among 5,000 classes | 18 s, or 88 ns each |
| All the definitions | 0.9 s |
| 5 million calls from the host | 1.1 s |
| 100 space reports, and the host's 5 million lookups and 5 million type tests | under 0.05 s |

A recursive Fibonacci in bytecode takes about 23 ns a call, and a new `Program` about 210 ns.

A method is translated to register instructions, and runs of those are fused, so that a statement
is usually one instruction. Whatever is rare is left to the register instructions, at about 15 ns
each: a fault, a `yield`, the last steps of a slice, arithmetic on numbers beyond about 2^60, and a
method's locals and operands past the 256th. bench/unusual.stet times programs that live there.

- The saving depends on the hierarchy. One class that uses thousands of other classes' names forces
  that many colors, and each of those classes then has a long row. A chain of thousands of
  subclasses, classes with dozens of interfaces each, or a few hundred types in all, can take more
  for their ancestry than a bit matrix would. `space()` shows that as a negative saving.
- A definition sometimes recolors a whole table, which takes about 10 ms at 5,000 classes. While a
  table is recolored or grows, it can briefly take a few times its size.

### Libraries that mix names freely
If classes combine interfaces or shared names at random, their rows are thousands of slots long and
names keep having to move. Such a table gives its rows room to grow, and keeps a bit for each slot
to find a free one by. `space()` counts both, and `compact()` takes most of that back. These are
from test/optimized/defining.stet.

| Classes | Each has | Defining all | Method table | After `compact()` |
|-:|-|-:|-:|-:|
| 5,000 | 3 names of its own, and 4 of 200 interfaces with 50 defaults each | 0.9 s | 60 MB | 52 MB |
| 20,000 | the same | 8 s | 594 MB | 547 MB |
| 20,000 | a random superclass, and 30 of 20,000 shared names | 3.3 s | 155 MB | 119 MB |

That time follows the table's size. 100,000 such classes, with a table of 700 MB or more, take from
half a minute to over a minute.

### Collections
A collection stops the program for a time that follows its live objects and its calls in progress.
One happens by itself once about as much has been created as was live or on the stack after the
last, or 4,096 values if that's more. So the heap holds about twice what was then live. These are
from bench/collecting.stet.

| Live objects, of one field each | A collection |
|-|-:|
| 5,000 | 0.1 ms |
| 500,000 | 10 ms |
| 5 million | 0.1 s |
| 5 million, linked in a random order | 0.9 s |

**Running close to `max_heap` is slow,** since there's a whole collection each time that the room
under it is used up. Set it as "Bounding a slice's time" says. Making and dropping an object of two
fields takes 11 ns with nothing live, and this long with a million values live:

| Room under the limit, in values | 1,000,000 | 100,000 | 10,000 | 3 |
|-|-:|-:|-:|-:|
| Each object | 35 ns | 250 ns | 2 µs | 6 ms |

Objects move, so each reference that the host passes or gets takes a binary search among the gaps
that collections have left. Running code doesn't need one.

### Memory
The heap takes 9 bytes a value, but **allow for 32 bytes a value of `max_heap` at the peak.** Each
gap between live objects needs a record, a collection briefly has two sets of those, and a heap is
copied when it's shrunk. At the default limit, a chain of one-field objects peaks at about 610 MB,
or at 1,400 MB if an object was dropped between each two links.

| | Usually | At the peak, at most |
|-|-:|-:|
| Each value of `max_heap` | 9 bytes | 32 bytes |
| Each value of `max_stack` | 17 bytes | 80 bytes |
| Freed blocks that the allocator keeps | a few MB | 50 MB |

No limit counts holds. Each object that the host holds takes about 45 bytes more.

## What's proved
The proofs are about calls that return or fail. None of them rules out a panic. The *plain search*
that they refer to is in search.stet, and reads only the definitions that the host gave. It works
with ids, and that each name has an id of its own is only tested.

**That a running method does what its bytecode says is only tested.** The interpreter uses the
lookups, type tests and arithmetic below. But no proof says that it gives them the right operands,
runs the method that was found for a `call`, `call_super` or `call_default`, faults in the right
place, or carries on properly after a pause.

- **Lookups.** `method_owner` returns the type that the plain search finds, or none if it finds
  none. A class's method beats every default, and a default is found only if its interface extends
  all the others that have one.
- **Type tests.** `is_subtype` is true for exactly a defined type and all that it inherits from.
- **Conflicts.** A class that would have to pick between two unrelated defaults is never accepted.
  The only other type that's refused for a conflict is one with a `call_default` that would have to
  pick. Which selector, interfaces and caller the report names is only tested, as is when the other
  refusals are given.
- **Calls of defaults.** For each `call_default` that a path reaches, an accepted definition chooses
  the default that the plain search finds from the named interface. That the call takes no room in
  the tables is only tested.
- **Changes.** No definition and no `compact()` changes a lookup or a type test for a type that was
  already defined. That its methods' code stays the same is only tested. A refused definition leaves
  the machine exactly as it was.
- **The tables.** Adding a type or moving names to other slots loses no entry, and a lookup never
  takes another name's or another type's entry for the one that it wants. That the tables save
  space, and what `space()` reports, are only tested.
- **Fused arithmetic.** Where several operations are merged into one formula and that gives a
  result, they'd have given the same one singly, with no fault. That includes dividing by a
  constant. Turning the formula into an instruction is only tested.
- **Accepted bytecode** has no path that pops an empty stack, runs past the end, jumps to a missing
  label, names a field or a super method that isn't there, or calls the default of an interface that
  its type doesn't have. The check is told how many operands each instruction has, and the type's
  fields, superclass and interfaces. That those are right is only tested, as is that good code is
  accepted.
- **Objects.** The host and running code only create objects of a defined class that the machine has
  recorded as not abstract. That a class with `is_abstract` is recorded as abstract is only tested.
- **References.** A reference holds an id, and no two places in the heap have the same one. What a
  collection keeps has the same id, ints and nils as before, and ids aren't reused. It's only tested
  that a collection keeps the right objects, that their fields and the running calls still lead to
  the same objects, and that the host's references are given the right ids and refused once stale.
- **The heap limit.** A creation is refused only if it doesn't fit after a collection that has just
  run. That this leaves exactly the live objects, and that fused code keeps to the limit, are only
  tested.
- **Slices.** One that's asked to stop after a collection raises the count of collections by one at
  most. That it stops no sooner or later than it should is only tested.
- **Holds.** A `hold` or a `release` that succeeds changes its object's count by one, and no other
  count. One that fails changes none. When they fail, and the holds that other calls give, are only
  tested.

## What's checked at run time
These panic if they fail, which would take a foreign id or a bug in the package: every index and sum
that the compiler hasn't proved, including the interpreter's, that a row is empty before it's
filled, and that a slot is free before a name moves into it. The tables' proofs rely on the last
two. A collection checks that it gives out ids in rising order, which the proof about references
relies on. A machine also panics if it runs out of 32-bit ids or addresses.

## What's only tested
- Calls and type tests take constant time. The lookups are proved to end and to allocate nothing,
  and test/constant_time.stet fails if one is 8 times as slow at the bottom of 2,000 subclasses.
- Conflicts and missing methods are reported where a plain search finds them, after each definition
  in random hierarchies. Lookups and type tests are compared with it too, and among 10,000 classes.
- In random hierarchies, a `call_default` is refused for the reason that a plain search gives, or
  still runs the default that it found once more types are defined. It takes as many steps as a
  super call.
- Random programs do what a plain interpreter does, while classes are added, slots move and the host
  makes calls of its own.
- Fused code gives the plain interpreter's results and faults, and takes the same number of steps
  however a run is sliced. Besides random code, that's tried for every sequence of three out of 30
  instructions, each operation on each kind of operand, and numbers at a formula's limits.
- In random programs, a collection at any pause leaves exactly the objects that the plain
  interpreter can reach, and changes no result or fault. A creation faults exactly where the plain
  interpreter runs out of room, in long and short slices. A collection takes no steps.
- In random programs under tight heap limits, a slice that stops after a collection ends just where
  a host that looked after each step would, and the run has the same results and faults.
- test/memory.sh makes and drops 200 million objects in under 20 MB, and a program keeps under
  1 MB once a chain of 5 million has been collected.
- test/peak.sh fills heaps of many shapes to their limits, and their peak memory is within the
  figures under "Memory".
- A twentieth of the load gives the answers that it gave before any code was fused.
- Damaged code is refused or runs without a panic, and a program keeps to its `Limits`. It takes no
  memory for methods that it doesn't run.
- A table's reported size is what a copy of it allocates, and a recoloring frees what it saves. At
  10,000 classes, the method table is under a hundredth of a full one.
- test/defining.sh defines the libraries above that mix names freely, and eight of drawn shapes.
  Each gives the right owners, and takes under 50 times as long to define as to compact.
- However many names a definition moves, it takes memory in proportion to the tables.
