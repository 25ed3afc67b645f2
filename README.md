# dispatch

A class-based bytecode machine with compact dispatch tables. SPEC.md describes it.
