// The host's holds, which keep its objects from being reclaimed.

part of dispatch

// Adds a hold on an object. The host also gets one each time that it creates an object, or has it
// returned or yielded. This does nothing to nil or an int.
pub fn Program.hold(edit self, value: Value) fails Fault {
  _ = @accept(value)
  if value is :object(object) { @holds.increment(object.id) }
}

// Gives up one hold. The reference still works until its object is reclaimed, which can happen once
// nothing keeps that live. This does nothing to nil or an int.
pub fn Program.release(edit self, value: Value) fails Fault {
  :object(object) = value else return
  _ = @accept(value)
  edit count = @holds.get(object.id) else fail Fault { problem: :not_held }
  count -= 1
  if count == 0 { @holds.swap_remove(object.id) }
}

// Returns the value for the host, with a hold on it.
inline fn Program.hand_out(edit self, word: Word) -> Value {
  value = @memory.value_of(word)
  if value is :object(object) { @holds.increment(object.id) }
  value
}
