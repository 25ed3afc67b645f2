# Notes

## Open questions about the spec
None.

## Rules that must always hold
1. A call reaches the method that a plain search of the hierarchy would find, or is reported as not
   understood if that search finds none. It never reaches a method that only shares its slot.
2. A class's method beats an interface's default, and a default beats those of the interfaces that
   it extends. Two unrelated defaults are reported as a conflict, and neither is picked.
3. A type test says yes for exactly the type itself, its superclasses and their interfaces.
4. Adding types changes no answer for those that were already there, even in the middle of a
   program, and even if slots are reassigned. A refused definition changes nothing.
5. An accepted call of a default always runs the same default, on a receiver that implements the
   named interface. It takes no room in the method table or the ancestry table.
6. A call or a type test takes a fixed few reads, however large the hierarchy is.
7. For a large library of ordinary shape, the tables are far smaller than full ones. The saving that
   the host sees is the real one, even when it's negative. A library whose classes each have dozens
   of interfaces isn't of ordinary shape.
8. A library of 20,000 classes is defined in seconds, even if they mix interfaces or share names
   freely.
9. A definition takes memory in proportion to the tables, and a program only for what it runs.
10. Bad bytecode is refused or ends in a fault. It never crashes the host.
11. However a run is sliced, and whenever garbage is collected, the run has the same live objects,
    results and faults, and takes the same steps in all.
12. A slice that's asked to stop after a collection runs one at most, and that never keeps the run
    from finishing.
13. In its own program, a reference never leads to or equals any object but the one that it was
    given for.
14. A program whose live objects always fit the heap limit never faults on it.

## Other rules
### Definitions
- A defined type never changes and is never removed. Its parents have to be defined before it.
- Classes and interfaces share one set of names.
- A name includes its number of arguments, so `add/1` and `add/2` never override or conflict.
- An abstract class can be refused for a conflict. An interface may extend both sides of one.
- A class that has a conflict of its own is refused for that, with no `caller`, even if one of its
  methods also has a call of a default that's a conflict.
- An interface that requires a selector doesn't cancel a default that it inherits for it.
- Code that no path reaches is checked only for repeated labels and unknown ids.
- A definition refuses an id that its machine never gave out, and other calls panic on one.
- `method_owner` is none for an interface, even one with a default, and for a type that's only
  declared.

### Running
- Nil and ints understand no selector, and fail every type test.
- A type test against a type that's only declared is false, and doesn't pause the program.
- Asking for an object of an abstract class or an interface is a fault, from the host or from code.
- A fault inside a default names the interface whose code it is, which may not be the one that a
  `call_default` named.
- A host's call has the whole of `max_stack`, even while another call is paused.
- By default a program has about a million values of stack, and 67 million of heap.

### Memory
- An argument of `call` is live until that call ends. One of `start` is then just a local, and an
  answer is just an operand.
- A run that's out of steps has already dropped the operands that it can drop without a step.
- A collection happens by itself once about as much has been created as was live or on the stack
  after the last, or 4,096 values if that's more.
- The report's `held` counts objects, however many holds each one has.
- A table's reported bytes include the gaps that rows leave when they grow, until `compact()`. Its
  reported slots include the room that long rows are given to grow into.
- Between recolorings, a table may keep up to about as much memory again as it reports, for reuse.
