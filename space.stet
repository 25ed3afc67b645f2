// What the tables take, beside what full ones would.

part of dispatch

pub data Space {
  // A full table would have 4 bytes for each class and each selector that some class understands.
  methods: TableSpace,
  // A full table would have one bit for each pair of defined types.
  ancestry: TableSpace,
}

pub data TableSpace {
  // How many selectors or types are in use, and how many columns they share.
  keys: Int,
  colors: Int,
  slots: Int,
  filled_slots: Int,
  // Counts the slots and all the bookkeeping, but not the spare room in lists or in the allocator.
  // After `compact`, the slots have none.
  bytes: Int,
  full_bytes: Int,
  // How many times a selector or a type has been moved to another slot.
  reassignments: Int,
}

// It's negative if the table takes more than a full one would. A small hierarchy's bookkeeping can
// do that, as can a large one's rows, if it's very deep or its classes mix many names.
pub fn TableSpace.saved_bytes(self) -> Int { @full_bytes - @bytes }

pub fn Space.saved_bytes(self) -> Int { @methods.saved_bytes() + @ancestry.saved_bytes() }

TableSpace is Shown {
  fn text(self) -> Text {
    sizes = "{@bytes.with_commas()} bytes in place of {@full_bytes.with_commas()}"
    fill = "{@filled_slots.with_commas()} of {@slots.with_commas()} slots filled"
    "{sizes}, with {@keys.with_commas()} names in {@colors} colors and {fill}"
  }
}

Space is Shown {
  fn text(self) -> Text { "methods: {@methods}\nancestry: {@ancestry}" }
}

// Measures the tables, in time that's linear in the number of types and selectors.
pub fn Machine.space(self) -> Space {
  classes = @types.count(info => info.kind is :class | :abstract_class)
  types = @ancestry.keys_in_use()
  Space {
    methods: measure(@method_table, classes * @method_table.keys_in_use() * 4),
    ancestry: measure(@ancestry, (types * types).ceil_div(8)),
  }
}

fn measure(colored: ColoredTable, full_bytes: Int) -> TableSpace {
  TableSpace {
    keys: colored.keys_in_use(),
    colors: colored.color_count(),
    slots: colored.slot_count(),
    filled_slots: colored.filled_slots(),
    bytes: colored.bytes(),
    full_bytes,
    reassignments: colored.reassignments,
  }
}

// Reassigns slots wherever that makes a table smaller, and frees the memory that's saved. The
// machine does this by itself as it grows, but it can save more after a batch of classes. It's safe
// while programs are paused.
pub fn Machine.compact(edit self) {
  @method_table.recolor(address => key_at(@code.fused, address))
  @ancestry.recolor(entry => entry)
}
