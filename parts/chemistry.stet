// The user's table of substances, materials and rules. It's checked once, and its names are turned
// into positions for the rest of the package.

pub type Fraction = F64 where 0.0 <= it <= 1.0

// What a cell's surface is made of. Water is counted in the same units as a drop's size.
pub data Material {
  name: Text,
  soaks: u16 = 6,             // The water that it takes from each passing drop, until it's full.
  holds: u16 = 200,           // The most water that a cell can hold.
  dries: Fraction = 0.3,      // The share of that water that's lost in a day, in the open.
  roughness: Fraction = 0.3,  // How often a drop strays sideways as it runs down.
}

// A row of the table. It applies on every material, unless `on` names one. Where a rule for a
// material and a general one have the same job, the one for the material wins.
pub type Rule { substance: Text, effect: Effect, rate: Fraction, on: Text? }

type Effect = dissolves(Size) | settles | changes(Text, u16)

internal spec fn Rule.converts(self, substance: Str, into: Str, dampness: Int) -> Bool {
  @substance == substance
    and @effect is :changes(made, needed)
    and made == into
    and needed == dampness
}

const no_limit: Size = 1 << 56

// A passing drop picks up this share of the substance from a cell, until it carries `up_to` units.
pub fn Rule.dissolves(
  substance: Str,
  rate: Fraction,
  up_to: Size = no_limit,
  on: Str? = none,
) -> Rule {
  Rule { substance, effect: :dissolves(up_to), rate, on }
}

// A drop leaves this share of its load of the substance on each cell, besides what drying leaves.
pub fn Rule.settles(substance: Str, rate: Fraction, on: Str? = none) -> Rule {
  Rule { substance, effect: :settles, rate, on }
}

// Each day, this share of the substance turns into another, unit for unit, on the cells that hold
// at least `dampness` units of water. For a dampness of 1, it's enough that a drop has touched the
// cell that day, so bare metal rusts.
pub fn Rule.changes(
  substance: Str,
  into: Str,
  rate: Fraction,
  dampness: u16 = 1,
  on: Str? = none,
) -> Rule {
  claim result.converts(substance, into, dampness)

  Rule { substance, effect: :changes(into, dampness), rate, on }
}

pub type TableError =
  | unknown_substance(Text)
  | unknown_material(Text)
  | repeated_name(Text)
  | repeated_rule(Int)
  | changes_into_itself(Text)

TableError is Shown {
  fn text(self) -> Text {
    match self {
      :unknown_substance(name) => "the table has no substance named \"{name}\""
      :unknown_material(name) => "the table has no material named \"{name}\""
      :repeated_name(name) => "the table lists \"{name}\" twice"
      :repeated_rule(index) => "the rule at index {index} has the same job as an earlier one"
      :changes_into_itself(name) => "a rule changes \"{name}\" into itself"
    }
  }
}

// How drops treat one substance on one material.
pub data Contact { dissolves: Fraction = 0.0, up_to: Size = 0, settles: Fraction = 0.0 }

// A `changes` rule, with the positions of its substances.
pub data Change { from: Size, into: Size, rate: Fraction, dampness: u16 }

// All the rules that apply on one material.
pub data Surface {
  material: Material,
  contacts: List<Contact>,  // One for each substance.
  changes: List<Size>,      // Positions in `Chemistry.changes`.
}

pub type Chemistry {
  pub readonly substances: List<Text>,
  internal surfaces: List<Surface>,
  internal changes: List<Change>,
}

internal spec fn Chemistry.makes_when_dry(self, substance: Int) -> Bool {
  any change in @changes { change.into == substance and change.dampness == 0 }
}

spec fn Rule.lists(self, change: Change, substances: [Text]) -> Bool {
  change.from < substances.size
    and change.into < substances.size
    and @converts(substances[change.from], substances[change.into], change.dampness)
}

// Checks a table. The order of the substances is the order of the layers.
pub fn Chemistry.new(take substances: List<Text>, materials: [Material], rules: [Rule]) -> Chemistry
    fails TableError {
  claim if succeeds { result.substances == substances }

  // Each change is one that the user listed, and needs the dampness that they gave it.
  claim if succeeds {
    every change in result.changes {
      any rule in rules { rule.lists(change, substances) }
    }
  }

  check_names(substances)
  check_names(materials.map(material => material.name))
  check_jobs(rules)

  blank = List.filled(substances.size, Contact {})
  surfaces = materials.map(material => Surface { material, contacts: blank, changes: [] })
  var chemistry = Chemistry { substances, surfaces, changes: [] }
  for rule in rules { chemistry.add(rule, rules) }
  chemistry
}

internal fn Chemistry.find_substance(self, name: Str) -> Size {
  claim succeeds == @substances.has(name)
  claim if succeeds { @substances.get(result) == name }

  @substances.find_where(each => each == name) else fail TableError.unknown_substance(name)
}

internal fn Chemistry.find_material(self, name: Str) -> Size {
  @surfaces.find_where(each => each.material.name == name)
    else fail TableError.unknown_material(name)
}

fn Chemistry.add(edit self, rule: Rule, rules: [Rule]) {
  substance = @find_substance(rule.substance)
  if rule.on is some(name) { _ = @find_material(name) }
  if rule.effect is :changes(name, dampness) {
    into = @find_substance(name)
    if into == substance { fail TableError.changes_into_itself(name) }
    @changes.push(Change { from: substance, into, rate: rule.rate, dampness })
  }

  for edit surface in @surfaces {
    if not rule.applies_on(surface.material.name, rules) { continue }
    match rule.effect {
      :dissolves(up_to) => {
        surface.contacts[substance].dissolves = rule.rate
        surface.contacts[substance].up_to = up_to
      }
      :settles => surface.contacts[substance].settles = rule.rate
      :changes(_, _) => surface.changes.push(@changes.size - 1)
    }
  }
}

fn Rule.applies_on(self, material: Str, rules: [Rule]) -> Bool {
  if @on is some(name) { return name == material }
  not rules.any(other => other.on == material and @has_job_of(other))
}

fn Rule.has_job_of(self, other: Rule) -> Bool {
  @substance == other.substance and match @effect {
    :dissolves(_) => other.effect is :dissolves(_)
    :settles => other.effect is :settles
    :changes(into, _) => other.effect is :changes(other_into, _) and into == other_into
  }
}

fn check_names(names: [Text]) {
  for at, name in names {
    if names[..at].has(name) { fail TableError.repeated_name(name) }
  }
}

// Of two rules with the same job on the same material, one would be silently ignored.
fn check_jobs(rules: [Rule]) {
  for at, rule in rules {
    if rules[..at].any(earlier => earlier.on == rule.on and rule.has_job_of(earlier)) {
      fail TableError.repeated_rule(at)
    }
  }
}
