// Sets of conventions, written as in "centers=half edges=top-left,bottom-left ends=any".
import ./convention { Axis, Centers, Convention, Edges, Ends, Rounding, Vertices, conventions }

// Every combination of some choices on each axis. An axis's mask has a bit for each choice.
pub type Family { masks: [u8; 5] }
  // Some choice is allowed on each axis, so a family is never empty.
  claim every axis: Axis { 0 < @masks[Int(axis)] < 1 << axis.choice_count() }

Family is Equal

pub type BadFamily { pub message: Text }

fn bit(choice: Int) -> u8 { u8(1) << choice }

fn full_mask(axis: Axis) -> u8 { bit(axis.choices().size) - 1 }

pub fn Family.of(convention: Convention) -> Family {
  claim every other: Convention { result.has(other) == (other == convention) }

  var masks = [u8(0); 5]
  for axis in Axis.all { masks[Int(axis)] = bit(convention.choice(axis)) }
  Family { masks }
}

// The conventions that pass unless the contest names others.
pub fn Family.standard() -> Family {
  Family.of(Convention {}).amended(
    "centers=any edges=top-left,top-right,bottom-left,bottom-right "
      + "rounding=high,low,start,end,even ends=both,start,end"
  ) catch e {
    panic("{e.message}")
  }
}

pub fn Family.allows(self, axis: Axis, choice: Int) -> Bool { @masks[Int(axis)] & bit(choice) != 0 }

pub fn Family.has(self, convention: Convention) -> Bool {
  claim never panics
  claim result
    == (has_bit(@masks[0], Int(convention.centers))
      and has_bit(@masks[1], Int(convention.vertices))
      and has_bit(@masks[2], Int(convention.edges))
      and has_bit(@masks[3], Int(convention.rounding))
      and has_bit(@masks[4], Int(convention.ends)))

  Axis.all.all(axis => @allows(axis, convention.choice(axis)))
}

pub proof fn is_never_empty(family: Family) {
  claim any convention: Convention { family.has(convention) }

  first = Convention {
    centers: Centers.all[family.masks[0].trailing_zeros()],
    vertices: Vertices.all[family.masks[1].trailing_zeros()],
    edges: Edges.all[family.masks[2].trailing_zeros()],
    rounding: Rounding.all[family.masks[3].trailing_zeros()],
    ends: Ends.all[family.masks[4].trailing_zeros()],
  }

  prove family.has(first)
}

pub fn Family.members(self) -> List<Convention> { conventions.filter(each => @has(each)) }

// Returns this family with the axes that the text names replaced.
pub fn Family.amended(self, text: Str) -> Family fails BadFamily {
  var masks = @masks, named = List<Axis>()
  for word in text.words() {
    (name, some(choices)) = word.cut('=')
      else fail BadFamily { message: "expected AXIS=CHOICE, but found '{word}'" }

    axis = Axis.from_name(name) else {
      axes = Axis.all.map(each => each.name).join(", ")
      fail BadFamily { message: "there's no axis '{name}': the axes are {axes}" }
    }

    if named.has(axis) { fail BadFamily { message: "{name} is given twice" } }
    named.push(axis)
    masks[Int(axis)] = parse_mask(axis, choices)
  }

  Family { masks }
}

fn parse_mask(axis: Axis, text: Str) -> u8 fails BadFamily {
  claim if succeeds { 0 < result < 1 << axis.choice_count() }

  if text == "any" { return full_mask(axis) }

  names = axis.choices().map(choice => choice.name)
  var mask = u8(0)
  for name in text.split(',') {
    choice = names.find_where(each => each == name) else fail BadFamily {
      message: "{axis.name} can't be '{name}': its choices are {names.join(", ")}",
    }

    mask |= bit(choice)
  }

  mask
}

fn Family.axis_text(self, axis: Axis) -> Text {
  if @masks[Int(axis)] == full_mask(axis) { return "any" }

  var names = List<Text>()
  for i, choice in axis.choices() {
    if @allows(axis, i) { names.push(choice.name) }
  }

  names.join(",")
}

pub Family is Shown {
  fn text(self) -> Text {
    Axis.all.map(axis => "{axis.name}={@axis_text(axis)}").join(" ")
  }
}

// Returns families that don't overlap, and that hold just these conventions between them. That lets
// a report list hundreds of ties in a few lines.
pub fn group(listed: [Convention]) -> List<Family> {
  claim every convention: Convention { any_has(result, convention) == listed.has(convention) }

  var families = listed.map(convention => Family.of(convention))
  for axis in reverse 0..Axis.all.size { families = joined_on(axis, families) }

  families
}

pub spec fn any_has(families: [Family], convention: Convention) -> Bool {
  any family in families { family.has(convention) }
}

// Families that agree on every other axis can be joined on this one.
fn joined_on(axis: Int, families: [Family]) -> List<Family> {
  require 0 <= axis < Axis.all.size

  claim every convention: Convention {
    any_has(result, convention) == any_has(families, convention)
  }

  var joined = Map<[u8; 5], Family>()
  for done, family in families {
    invariant every key, each in joined {
      every i in 0..5 { i == axis or each.masks[i] == key[i] }
    }

    invariant every convention: Convention {
      (any _, each in joined { each.has(convention) }) == any_has(families[..done], convention)
    }

    var others = copy family.masks
    others[axis] = 0
    joined.get_or_insert(others, family).add_choices(axis, family)
  }

  joined.values()
}

fn Family.add_choices(edit self, axis: Int, other: Family) {
  require 0 <= axis < Axis.all.size
  proved require every i in 0..5 { i == axis or @masks[i] == other.masks[i] }

  claim every i in 0..5 { i == axis or @masks[i] == other.masks[i] }
  claim every convention: Convention {
    @has(convention) == ((old self).has(convention) or other.has(convention))
  }

  @masks[axis] |= other.masks[axis]
}
