// Makes up a large application a type at a time, as a host that's loading one would see it.
import dispatch { Class, Interface, Machine, Method, Op, Selector, TypeId }
import random
import ./bodies { Name, Probe, Surroundings }

const max_depth = 15
const levels = 4
const classes_per_interface = 10
const classes_per_proxy = 3500
const names_per_proxy = 400

pub type Application {
  pub readonly common: List<Name>,
  pub readonly classes: List<Member> = [],
  pub readonly interfaces: List<Contract> = [],
  // `next` returns the first link, and `link` sets both.
  pub readonly next: Selector,
  pub readonly link: Selector,
  // How long the machine has taken over the definitions, without the time to make them up.
  pub readonly defining_time: Duration = 0s,
  // Names that unrelated types have in common, such as those that interfaces require.
  widespread: List<Name>,
  name_count: Int = 0,
  rng: random.Rng,
}

// `names` are those that it has methods for, and the defaults of the interfaces that it lists.
pub data Member { id: TypeId, parent: Int?, depth: Int, field_count: Int, names: List<Name> }

// `required` includes what its parent requires.
pub data Contract { id: TypeId, required: List<Name>, defaults: List<Name>, is_refined: Bool }

pub fn Application.new(edit machine: Machine, seed: Int) -> Application {
  var application = Application {
    common: [],
    next: machine.selector("next"),
    link: machine.selector("link", 2),
    widespread: [],
    rng: random.new(seed),
  }

  for n in 0..24 {
    application.common.push(application.new_name(edit machine, n % levels))
  }

  for n in 0..1500 {
    application.widespread.push(application.new_name(edit machine, n % levels))
  }

  application.add_root(edit machine)
  application
}

// Adds that many classes, and the interfaces that go with them.
pub fn Application.grow(edit self, edit machine: Machine, class_count: Int) {
  for _ in 0..class_count {
    if @classes.size % classes_per_interface == 1 { @add_interface(edit machine) }
    @add_class(edit machine)
  }
}

fn Application.new_name(edit self, edit machine: Machine, level: Int) -> Name {
  @name_count += 1
  arity = @rng.below(4)
  Name { selector: machine.selector("method{@name_count}", u16(arity)), arity, level }
}

fn Application.rare_name(edit self, edit machine: Machine) -> Name {
  @new_name(edit machine, @rng.below(levels - 1))
}

fn Application.add_root(edit self, edit machine: Machine) {
  id = machine.declare("Object")
  field_count = bodies.first_int_field + 2
  @classes.push(Member { id, parent: none, depth: 1, field_count, names: @common })

  linking: List<Op> = [
    :load(0),
    :set_field(bodies.next_field),
    :load(1),
    :set_field(bodies.peer_field),
  ]
  var methods: List<Method> = [
    Method { selector: @next, code: [:get_field(bodies.next_field), :return] },
    Method { selector: @link, code: linking + [Op.receiver, :return] },
  ]

  for name in copy @common {
    methods.push(@method(name, field_count, [], has_super: false))
  }

  _ = machine.define_class("Object", Class { field_count: u32(field_count), methods })
}

fn Application.add_interface(edit self, edit machine: Machine) {
  var interface = Interface {}, required = List<Name>()
  var defaults = List.filled_by(1 + @rng.below(2), _ => @rare_name(edit machine))
  if @rng.chance(0.6) {
    required.push(@widespread[@skewed(@widespread.size)])
    interface.requires.push(required[0].selector)
  }

  if @interfaces.size > 0 and @rng.chance(0.3) {
    edit parent = @interfaces[@rng.below(@interfaces.size)]
    interface.extends.push(parent.id)
    required.extend(parent.required)

    // If a second interface overrode this default, a class could meet a conflict.
    if not replace(edit parent.is_refined, true) { defaults.push(parent.defaults[0]) }
  }

  known = required + defaults
  interface.defaults = defaults.map(name => @method(name, 0, known, has_super: false))
  start = Clock.monotonic()
  id = machine.define_interface("Interface{@interfaces.size}", interface)
  @defining_time += Clock.monotonic() - start
  @interfaces.push(Contract { id, required, defaults, is_refined: false })
}

fn Application.add_class(edit self, edit machine: Machine) {
  var parent = @rng.below(@classes.size)
  while @classes[parent].depth == max_depth { parent = @rng.below(@classes.size) }
  (extends, depth) = (@classes[parent].id, @classes[parent].depth + 1)
  added_fields = Int(@rng.chance(0.6))
  field_count = @classes[parent].field_count + added_fields

  var own = @own_names(edit machine, parent), implements = List<TypeId>(), defaults = List<Name>()
  for _ in 0..@rng.below(5) {
    position = @skewed(@interfaces.size)
    contract = @interfaces[position]
    implements.push_unique(contract.id)
    defaults.extend(contract.defaults)
    for name in contract.required {
      if machine.method_owner(extends, name.selector) is none { own.push_unique(name) }
    }
  }

  names = own + defaults
  known = names + List.filled_by(4, _ => @understood_name(parent))
  methods = own.map(name => {
    @method(name, field_count, known, machine.method_owner(extends, name.selector) is not none)
  })

  class = Class { extends, implements, field_count: u32(added_fields), methods }
  start = Clock.monotonic()
  id = machine.define_class("Class{@classes.size}", class)
  @defining_time += Clock.monotonic() - start
  @classes.push(Member { id, parent, depth, field_count, names })
}

fn Application.own_names(edit self, edit machine: Machine, parent: Int) -> List<Name> {
  var names =
    List.filled_by(2 + @rng.below(4) + Int(@rng.chance(0.3)), _ => { @rare_name(edit machine) })

  for _ in 0..@rng.below(3) { names.push_unique(@common[@rng.below(@common.size)]) }
  if @rng.chance(0.3) { names.push_unique(@understood_name(parent)) }
  if @classes.size % classes_per_proxy == 0 {
    for _ in 0..names_per_proxy {
      other = @rng.below(@classes.size)
      names.push_unique(@classes[other].names[0])
    }
  }

  names
}

// Returns a name that the class at that position understands.
pub fn Application.understood_name(edit self, class: Int) -> Name {
  var owner = class
  while @rng.chance(0.6) and @classes[owner].parent is some(parent) { owner = parent }
  @classes[owner].names[@rng.below(@classes[owner].names.size)]
}

fn Application.method(
  edit self,
  name: Name,
  field_count: Int,
  known: [Name],
  has_super: Bool,
) -> Method {
  probes = [@probe(), @probe()]
  product = if field_count > 0 { @classes[@rng.below(@classes.size)].id } else { none }
  around = Surroundings { field_count, common: @common, known, probes, has_super, product }
  Method { selector: name.selector, code: bodies.generate(edit @rng, name, around) }
}

// Returns a class or an interface to test for, and favors the early ones, which have more subtypes.
pub fn Application.probe(edit self) -> Probe {
  if @interfaces.is_empty() or @rng.chance(0.4) {
    position = @skewed(@classes.size)
    return Probe { id: @classes[position].id, name: @classes[position].names[0] }
  }

  position = @skewed(@interfaces.size)
  Probe { id: @interfaces[position].id, name: @interfaces[position].defaults[0] }
}

// Returns a number below n, and favors the low ones.
fn Application.skewed(edit self, n: Int) -> Int { @rng.below(1 + @rng.below(1 + @rng.below(n))) }
