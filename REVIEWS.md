# Reviews

## 2027-01-07, of 69c2d1f
One bug, which is about time. I saw no wrong answer, lost object or panic.

### Bug: classes that mix interfaces freely take minutes to define
**Input.** Define 200 unrelated interfaces, each with 50 defaults whose names are its own. Then
define 20,000 classes, each with 3 methods of its own and 4 of those interfaces, picked at random.

```stet
import dispatch { Class, Interface, Machine, Method }
import random

fn stubs(edit machine: Machine, prefix: Str, count: Int) -> List<Method> {
  List.filled_by(count, i => {
    Method { selector: machine.selector("{prefix}_{i}"), code: [:int(1), :return] }
  })
}

fn main() {
  var machine = Machine.new(), rng = random.new(1)
  interfaces = List.filled_by(200, i => {
    machine.define_interface("I{i}", Interface { defaults: stubs(edit machine, "i{i}", 50) })
  })

  for i in 0..20_000 {
    class = Class { implements: rng.sample(interfaces, 4), methods: stubs(edit machine, "c{i}", 3) }
    _ = machine.define_class("C{i}", class)
  }
}
```

**The right answer** is a few seconds. The spec is about thousands of classes and names, added while
programs run. Each class here understands 203 names, so none is the class with thousands of others'
names that README.md warns of. The table's size doesn't explain it either. If one more class, which
implements all 200 interfaces, is defined first, the same 20,000 take **2.7 s** and make a larger
table. A `compact()` of the finished table takes 0.4 s.

**What it did.** An optimized build took **85 s** by itself. Beside other runs, as the other times
here were measured, it took 108 s, and 516 of the definitions took over 50 ms each. Two other shapes
are slow too:

| Classes | Each has | Defining all | One `compact()` afterward |
|-:|-|-:|-:|
| 10,000 | 4 of 200 interfaces with 100 defaults | 105 s | 0.4 s |
| 100,000 | a random superclass, and 0 to 4 of 2,000 interfaces with 10 defaults | 266 s | 2 s |

### For the owner to decide
1. **Should a slice's steps bound its time?** README.md offers `run(machine, steps)` for code that
   might not end, and says separately that running close to `max_heap` is slow. Together they let
   bytecode stall its host. With a million values live and 2 to spare, one slice of 10,000 steps
   that makes and drops objects took 29 s, and it grows with the live objects.
2. **Should `max_heap` bound memory more closely?** README.md and `Limits` say 9 bytes a value. That
   holds for a chain of one-field objects, which reaches the default limit at 608 MB. If one object
   is dropped between each two links, the same chain peaks at 1,395 MB. With 5 million links, what's
   kept after `collect` is 149 MB in place of 92 MB.
3. **Should a `call_default` of two unrelated defaults say where it is?** This is the question in
   NOTES.md. The whole message is "L and R have unrelated defaults for go/0", even for a class that
   has its own `go`, which README.md says settles a conflict. It names neither the calling method
   nor the interface that the instruction named.

Two more gaps are as README.md says, and an earlier ticket accepted both. An object from a program
that was set up alike reads the local object's field, with no fault. One class that implements 5,000
unrelated interfaces makes an ancestry table of 50 MB.

### What I tried
- 1.4 million runs of new random programs, compared with the tests' plain interpreter. They mixed
  calls, super calls and default calls of up to 5 arguments with jumps anywhere, dead code, numbers
  at the limits and registers around the 256th. Slices had 0 to 2,000 steps, with collections and
  the host's own calls in the pauses, or with `max_heap` at the run's peak and one below it.
  Results, faults and live objects all matched.
- A default call with 65,535 arguments, a stack 800,000 deep, a class of 8 billion fields,
  recursion to the stack limit, stack limits of 0 to 4, an interface listed twice, and bad default
  calls in dead code.
- The time to define about 25 hierarchies: chains, diamonds, visitors, wrappers, sliding sets of
  names, 200,000 flat classes, and 20,000 types that each call one of an interface's 2,000 defaults.
  Only free mixing of interfaces took more than 5 s.

## 2027-01-07, of 02eac9e
No new bug. I saw no wrong answer, lost object or panic. The code is the same as in the review
above, so its bug and its questions are still open. Times are of an optimized build, beside other
runs.

### More input for the bug above
Definitions are slow with no interfaces too. Here each class has a random earlier superclass, and
methods for names that are picked at random from a shared pool. Whoever fixes that bug should time
these as well.

| Classes | Each has | Defining all | One `compact()` afterward |
|-:|-|-:|-:|
| 20,000 | 30 of 20,000 names | 20 s | 0.3 s |
| 100,000 | 15 of 80,000 names, picked by `skewed` in bench/library.stet | 67 s | 1.6 s |

### For the owner to decide
1. **Should deep calls be slow under a small `max_heap`, even with almost nothing live?** README.md
   says that a collection's time follows the calls in progress, but its only advice is to set
   `max_heap` to twice what will be live. That isn't enough. This method, `down(n)`, keeps just its
   receiver live, which is one value. `pair` has two fields.

   ```stet
   [:new(pair), :drop, :load(0), :jump_unless(0), :receiver, :load(0), :int(1), :subtract,
     :call(down), :return, :label(0), :int(0), :return]
   ```

   | `max_heap` | The default | 10,000 | 1,000 | 100 |
   |-|-:|-:|-:|-:|
   | Time for `down(10_000_000)` to fault at the default `max_stack` | 0.04 s | 0.8 s | 8 s | 75 s |

   So a host that lowers `max_heap` to contain a script has to lower `max_stack` too, and isn't told.
2. **Is a library with many interfaces "of ordinary shape", in NOTES.md's rule 6?** Its ancestry can
   take more than a bit matrix. README.md warns of that only for a long chain or a few hundred
   types. Here each class has a random superclass, is at most 15 deep, and adds 0 to 4 random
   interfaces. The sizes are what `space()` reports after `compact()`.

   | Classes | Interfaces | Each extends | Ancestry | A bit matrix |
   |-:|-:|-|-:|-:|
   | 2,000 | 200 | 0 or 1 | 0.94 MB | 0.61 MB |
   | 5,000 | 500 | 0 to 2 | 5.3 MB | 3.8 MB |
   | 20,000 | 2,000 | 0 to 2 | 43 MB | 61 MB |
   | 20,000 | 2,000 | 0 to 3 | 63 MB | 61 MB |

   The method table can lose too. For 20,000 sibling classes that each have 50 of the same 2,000
   names, it takes 165 MB in place of 161 MB, with 3% of its slots filled.
3. **Should README.md say what a hold costs?** It's about 43 bytes for each held object, which no
   limit counts. A chain of 5 million one-field objects peaks at 92 MB if the host holds only its
   head, and at 308 MB if it holds every link.

### What I tried
- 4,000 random hosts, each with two long-lived programs on one machine, against a model that I wrote
  afresh. Their 1.6 million turns mixed `new_object`, `call`, `start`, `run`, `answer`, `hold`,
  `release`, `fields` and `collect` with late classes and `compact()`. They passed stale references,
  and garbage that wasn't yet reclaimed. Code recursed up to 6,000 deep and paused there, while the
  host made calls of its own, under heap limits from 40 up. Through 2.6 billion instructions and 6.7
  million collections, every result, fault, field and identity matched, as did each report after a
  `collect`.
- Methods of up to 3.5 million instructions, whole and in slices of 7 steps. They had 100,000
  different divisors, 500,000 labels, 65,536 locals, 70,000 fields or a million operands. Each gave
  the right answer, and was defined in about half a second or less.
- Empty, look-alike and multi-line names, an empty machine, limits of 0 and of 2^32 - 1, answering
  twice, a refused `start` or a stack fault during a pause, and resuming a copy of a paused program
  on a copy of its machine.
- Holding 10 million objects, and releasing half of them in a random order.
- README.md's two examples, in a new project that added the package. They print what it says, and
  `stet release` passes there.
