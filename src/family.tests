test "the standard family" {
  expect Family.standard().text()
    == "centers=any vertices=exact edges=top-left,top-right,bottom-left,bottom-right "
      + "rounding=high,low,start,end,even ends=both,start,end"
  expect Family.standard().members().size == 120
}

test "amending replaces just the axes that are named" {
  expect Family.of(Convention {}).amended(" ends=end,both  edges=bottom-left ").members() == [
    Convention { edges: :bottom_left, ends: :both },
    Convention { edges: :bottom_left, ends: :end },
  ]
}

fn complaint(text: Str) -> Text {
  _ = Family.standard().amended(text) catch e { return e.message }
  "accepted"
}

test complaint {
  "half"               => "expected AXIS=CHOICE, but found 'half'"
  "color=red"          => "there's no axis 'color': the axes are centers, vertices, edges, rounding, ends"
  "centers="           => "centers can't be '': its choices are half, integer"
  "centers=half,top"   => "centers can't be 'top': its choices are half, integer"
  "ends=both ends=end" => "ends is given twice"
}

test "a whole family is grouped as itself" {
  expect group(Family.standard().members()) == [Family.standard()]
}

test "the printed groups hold each listed convention once, and no other" (
  extra: List<Convention>,
  has_standard: Bool,
) {
  var listed = Set.of(extra)
  if has_standard { listed.extend(Family.standard().members()) }

  printed = group(listed.keys()).map(family => family.text())
  read_back = printed.flat_map(text => Family.standard().amended(text).members())
  expect read_back.size == listed.size and Set.of(read_back) == listed
}
