# Notes

## Open questions about the spec
None.

## Rules that must always hold
1. A call reaches the method that a plain search of the hierarchy would find, or is reported as not
   understood if that search finds none. It never reaches a method that only shares its slot.
2. A class's method beats an interface's default, and a default beats those of the interfaces that
   it extends. Two unrelated defaults are reported as a conflict, and neither is picked.
3. A type test says yes for exactly the type itself, its superclasses and their interfaces.
4. Adding classes changes no answer for the classes that were already there, even in the middle of
   a program, and even if slots are reassigned. A refused definition changes nothing.
5. A call or a type test takes a fixed few reads, however large the hierarchy is.
6. For a large library of ordinary shape, the tables are far smaller than full ones. The saving that
   the host sees is the real one, even when it's negative. A library whose classes each have dozens
   of interfaces isn't of ordinary shape.
7. Bad bytecode is refused or ends in a fault. It never crashes the host.
8. How a run is sliced changes none of its results or faults, nor the steps that it takes in all.
9. A definition takes memory in proportion to the tables, and a program only for what it runs.
10. Collecting never changes a live object, nor a run's results, faults or steps, however the run is
    sliced.
11. In its own program, a reference never leads to or equals any object but the one that it was
    given for.
12. A program whose live objects always fit the heap limit never faults on it.
13. An accepted call of a default always runs the same default, on a receiver that implements the
    named interface, whatever is defined later.
14. Calling a default takes no room in the method table or the ancestry table.
15. A slice that's asked to stop after a collection runs one at most.
16. Stopping after collections changes no result or fault, and never keeps a run from finishing.
17. A library of 20,000 classes is defined in seconds, even if they mix interfaces or share names
    freely.

## Other rules
- A defined type never changes and is never removed. Its parents have to be defined before it.
- Classes and interfaces share one set of names.
- A name includes its number of arguments, so `add/1` and `add/2` never override or conflict.
- An abstract class is refused for a conflict, just as any other is. An interface may extend both
  sides of one.
- An interface that requires a selector doesn't cancel a default that it inherits for it.
- A call of a default takes as many steps as a super call. A fault inside the default names the
  interface whose code it is, which may not be the one that was named.
- Nil and ints understand no selector, and fail every type test.
- `method_owner` is none for an interface, even one with a default, and for a type that's only
  declared.
- Asking for an object of an abstract class or an interface is a fault, from the host or from code.
- A type test against a type that's only declared is false, and doesn't pause the program.
- Code that no path reaches is checked only for repeated labels and unknown ids.
- Ids belong to one machine, and objects to one program. A definition refuses an id that its machine
  never gave out, and other calls panic on one. A program refuses a reference that leads to none of
  its objects, which includes one whose object has been reclaimed.
- A table's reported bytes include the gaps that rows leave when they grow, until `compact()`. Its
  reported slots include the room that long rows are given to grow into.
- Between recolorings, a table may keep up to about as much memory again as it reports, for reuse.
- A host's call has the whole of `max_stack`, even while another call is paused.
- By default a program has about a million values of stack, and 67 million of heap.
- An object is live if the host holds it or passed it in the request that's under way, if it's the
  receiver, a local or an operand of a running or paused call, or if a live object refers to it.
- A local counts until it's overwritten or its method ends, even if it's never read again.
- An argument of `call` is live until that call ends. One of `start` is then just a local, and an
  answer is just an operand.
- A run that's out of steps has already dropped the operands that it can drop without a step.
- The host gets a hold each time that it creates an object, or has it returned or yielded. Releasing
  an object that has no hold is a fault. Holding or releasing nil or an int does nothing.
- A creation faults exactly when the live objects and the new one would exceed `max_heap`.
- Only a creation or the host starts a collection, and it takes no steps.
- A class that has a conflict of its own is refused for that, with no `caller`, even if one of its
  methods also has a call of a default that's a conflict.
- The report's `held` counts objects, however many holds each one has.
