// Runs the kind of code that a compiler writes, whose instructions are fused the most, and compares
// it with the plain interpreter.
import dispatch { Class, Method, Op, Selector, TypeId }
import random
import ./events { Trace, events_of, record_in_slices, resliced }
import ./plain_interpreter { plain_events }
import ./twins { Twins }

// A fused instruction has room for the fields on one side of 256, and not for those on the other.
const fields: List<u32> = [0, 1, 255, 256]
const field_count: u32 = 257
const max_arity = 6

type Writer {
  rng: random.Rng,
  // The method at each position takes that many arguments, and yields them.
  callees: List<Selector>,
  base: TypeId,
  code: List<Op> = [],
  label_count: Int = 0,
}

// Most numbers are small, and the rest are near a power of two, where something may stop fitting.
fn Writer.number(edit self) -> Int {
  if @rng.chance(0.75) { return @rng.between(-3, 12) }
  power = i128(1) << @pick([7, 8, 15, 16, 31, 32, 47, 60, 61, 62, 63])
  Int.of(@pick([power, -power]) + @rng.between(-3, 2)) else Int.max_value()
}

fn Writer.pick<T: Copy>(edit self, items: [T]) -> T { items[@rng.below(items.size)] }

fn Writer.expression(edit self, depth: Int) {
  match if depth == 0 { @rng.below(6) } else { 4 + @rng.below(16) } {
    0 | 1 => @code.push(:int(@number()))
    2 | 3 => @code.push(:load(u16(@rng.below(3))))
    4 => @code.push(:get_field(@pick(fields)))
    5 => @code.push(if @rng.chance(0.1) { @pick([Op.nil, :receiver, :load(3)]) } else { :load(0) })
    6 => {
      @code.push(@pick([Op.receiver, :nil, :get_field(0)]))
      @code.push(@pick([Op.is_a(@base), :duplicate]))
      if @code.last() == Op.duplicate { @code.push(:equal) }
    }
    7 => {
      (arity, is_super) = (@rng.below(max_arity), @rng.chance(0.3))
      if not is_super { @code.push(:receiver) }
      for _ in 0..arity { @expression(@rng.below(min(depth, 2))) }
      @code.push(if is_super { :call_super(@callees[arity]) } else { :call(@callees[arity]) })
    }
    8 => {
      @expression(depth - 1)
      @code.extend([:duplicate, @pick([Op.add, :subtract, :multiply])])
    }
    else => {
      @expression(depth - 1)
      @expression(if @rng.chance(0.7) { 0 } else { depth - 1 })
      @code.push(@pick([Op.add, :add, :subtract, :multiply, :divide, :remainder, :less, :equal]))
    }
  }
}

fn Writer.statement(edit self) {
  @expression(@rng.below(5))
  match @rng.below(7) {
    0 | 1 => @code.push(:store(u16(@rng.below(4))))
    2 => @code.push(:set_field(@pick(fields)))
    3 => @code.push(:drop)
    4 => @code.extend([:duplicate, :store(u16(@rng.below(3))), :yield, :drop])
    else => {
      @label_count += 1
      label = @label_count
      @code.push(@pick([Op.jump_if(label), :jump_unless(label)]))
      @statement()
      @code.push(:label(label))
    }
  }
}

fn Writer.body(edit self) -> List<Op> {
  // With this many locals, the stack crosses the last register that can be fused.
  if @rng.chance(0.1) {
    @code.extend([:jump(0)] + List.filled_by(248, n => Op.load(u16(n + 4))) + [Op.label(0)])
  }

  for local in 0..u16(3) { @code.extend([:int(@number()), :store(local)]) }
  for field in fields { @code.extend([:int(@number()), :set_field(field)]) }
  for _ in 0..3 { @statement() }
  for local in 0..u16(4) { @code.extend([:load(local), :yield, :drop]) }
  for field in fields { @code.extend([:get_field(field), :yield, :drop]) }
  if @rng.chance(0.5) {
    // A method with a loop is fused in another way, even if the loop only runs once.
    @code.extend([:label(-1), :int(0), :jump_if(-1)])
  }

  @expression(@rng.below(3))
  @code.take() + [Op.return]
}

// `run` is a random method of `class`.
type Sample { twins: Twins, class: TypeId, run: Selector }

fn Sample.new(seed: Int) -> Sample {
  var twins = Twins {}
  callees = List.filled_by(max_arity, arity => twins.selector("show", arity))
  showing = List.filled_by(max_arity, arity => {
    shown = List.filled_by(arity, n => [Op.load(u16(n)), :yield, :drop].list()).flatten()
    Method { selector: callees[arity], code: shown + [Op.get_field(1), :return] }
  })

  base = twins.define_class("Base", Class { field_count, methods: showing })

  var writer = Writer { rng: random.new(seed), callees, base }
  run = twins.selector("run")
  main = Class { extends: base, methods: [Method { selector: run, code: writer.body() }] }
  class = twins.define_class("Main", main)
  Sample { twins, class, run }
}

fn Sample.trace(self, slice: Int) -> Trace { record_in_slices(@twins, @class, @run, slice) }

test "fused code does what the plain interpreter does" (seed: u32) {
  for n in 0..20 {
    sample = Sample.new(Int(seed) * 20 + n)
    expected = plain_events(sample.twins.model, sample.class, sample.run)
    expect events_of(sample.trace(1000)).first_items(expected.size) == expected
  }
}

test "fused code takes as many steps as it does one step at a time" (seed: u32) {
  for slice in 2..12 {
    sample = Sample.new(Int(seed) * 12 + slice)
    expect sample.trace(slice) == resliced(sample.trace(1), slice)
  }
}
