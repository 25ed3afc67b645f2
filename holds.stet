// The host's holds, which keep its objects from being reclaimed.

part of dispatch

// Adds a hold on an object. The host also gets one each time that it creates an object, or has it
// returned or yielded. This does nothing to nil or an int.
pub fn Program.hold(edit self, value: Value) fails Fault {
  claim every id: Int {
    @hold_count(id) == (old self).hold_count(id) + Int(succeeds and has_id(value, id))
  }

  _ = @accept(value)
  if value is :object(object) { @holds.get_or_insert(object.id, 0) += 1 }
}

// Gives up one hold. The reference still works until its object is reclaimed, which can happen once
// nothing keeps that live. This does nothing to nil or an int.
pub fn Program.release(edit self, value: Value) fails Fault {
  claim every id: Int {
    @hold_count(id) == (old self).hold_count(id) - Int(succeeds and has_id(value, id))
  }

  :object(object) = value else return
  _ = @accept(value)
  edit count = @holds.get(object.id) else fail Fault { problem: :not_held }
  count -= 1
  if count == 0 { @holds.swap_remove(object.id) }
}

// Returns the value for the host, with a hold on it.
inline fn Program.hand_out(edit self, word: Word) -> Value {
  value = @memory.value_of(word)
  if value is :object(object) { @holds.get_or_insert(object.id, 0) += 1 }
  value
}

spec fn Program.hold_count(self, id: Int) -> Int { @holds.get(id) else 0 }

spec fn has_id(value: Value, id: Int) -> Bool { value is :object(object) and object.id == id }
