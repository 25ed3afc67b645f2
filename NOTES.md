# Notes

## Open questions about the spec
- **When is a conflict reported?** The spec doesn't say. Here the class that would inherit two
  unrelated defaults is refused when it's defined, so that no call can meet a conflict later. An
  interface may extend both sides, since a class can still settle it with a method of its own.
- **Does "a class's own method" include one from a superclass?** Here it does, as in Java: a method
  anywhere in the chain of superclasses beats every default.
- **What is "one name"?** Here it's a name with a number of arguments, so `add/1` and `add/2` never
  override or conflict with each other.
- **Should an object from another program always be refused?** Here it's taken for a local one if
  their classes and addresses match, which is likely when two programs are set up alike. A call then
  uses the wrong object's fields, with no fault. Ids from another machine are the same. Refusing
  them would take a tag from the host for each program and machine, and a larger `Value`.
- **Does a class that has thousands of other classes' names need to be cheap?** Here it isn't: with
  10,000 classes of one method each, one class that has all their names makes a table of 200 MB,
  which is half of a full one. Rows that start at their lowest color would avoid that, but each
  lookup would do more work.
- **Should a long run get its dead objects back?** Here there's no garbage collector, so a program
  that keeps creating objects ends at `max_heap`, and the host has to start a new one.

## Rules that must always hold
1. A call reaches the method that a plain search of the hierarchy would find, or is reported as not
   understood if that search finds none. It never reaches a method that only shares its slot.
2. A class's method beats an interface's default, and a default beats those of the interfaces that
   it extends. Two unrelated defaults are reported as a conflict, and neither is picked.
3. A type test says yes for exactly the type itself, its superclasses and their interfaces.
4. Adding classes changes no answer for the classes that were already there, even in the middle of
   a program, and even if slots are reassigned. A refused definition changes nothing.
5. A call or a type test takes a fixed few reads, however large the hierarchy is.
6. For a large library of ordinary shape, the tables are far smaller than full ones. The saving that
   the host sees is the real one, even when it's negative.
7. Bad bytecode is refused or ends in a fault. It never crashes the host.
8. How a run is sliced changes none of its results or faults, nor the steps that it takes in all.
9. A definition takes memory in proportion to the tables, and a program only for what it runs.

## Other rules
- A defined type never changes and is never removed. Its parents have to be defined before it.
- Classes and interfaces share one set of names.
- An abstract class is refused for a conflict, just as any other is.
- An interface that requires a selector doesn't cancel a default that it inherits for it.
- Nil and ints understand no selector, and fail every type test.
- `method_owner` is none for an interface, even one with a default, and for a type that's only
  declared.
- Asking for an object of an abstract class or an interface is a fault, from the host or from code.
- A type test against a type that's only declared is false, and doesn't pause the program.
- Code that no path reaches is checked only for repeated labels and unknown ids.
- Ids belong to one machine, and objects to one program. A definition refuses an id that its machine
  never gave out, and other calls panic on one. A program refuses a reference that leads to none of
  its objects.
- A table's reported bytes include the gaps that rows leave when they grow, until `compact()`.
- Between recolorings, a table may keep up to about as much memory again as it reports, for reuse.
- A host's call has the whole of `max_stack`, even while another call is paused.
- By default a program has about a million values of stack, and 67 million of heap.
