// What may explain an entrant's pictures: a convention, with one slip at most. It's written as in
// "ends=start slip=flipped".
import ./convention { Convention }
import ./family { BadFamily, Family }
import ./picture { Picture }
import ./reference
import ./scene { Scene }
import ./slip { Slip }

pub data Explanation { convention: Convention, slip: Slip? = none }

pub fn Explanation.draw(self, scene: Scene) -> Picture { reference.draw(scene, @convention, @slip) }

// A slip is never permitted.
pub fn Explanation.is_permitted(self, permitted: Family) -> Bool {
  @slip is none and permitted.has(@convention)
}

const slip_prefix = "slip="

fn is_slip_word(word: Str) -> Bool { word.starts_with(slip_prefix) }

pub fn slip_word(slip: Slip) -> Text { slip_prefix + slip.label() }

// Writes the explanations that a family's conventions make with a slip, or with none.
pub fn with_slip(family: Family, slip: Slip?) -> Text {
  if slip is some(made) { "{family} {slip_word(made)}" } else { "{family}" }
}

pub Explanation is Shown {
  fn text(self) -> Text { with_slip(Family.of(@convention), @slip) }
}

// An axis that the text doesn't name takes its first choice.
pub fn parse(text: Str) -> Explanation fails BadFamily {
  choices = text.words().filter(word => not is_slip_word(word)).join(" ")
  [convention] = Family.of(Convention {}).amended(choices).members()
    else fail BadFamily { message: "give just one choice for each axis" }

  match text.words().filter_map(word => word.strip_prefix(slip_prefix)) {
    [] => Explanation { convention }
    [label] => Explanation { convention, slip: parse_slip(label) }
    else => fail BadFamily { message: "slip is given twice" }
  }
}

fn parse_slip(label: Str) -> Slip fails BadFamily {
  Slip.all.first_where(slip => slip.label() == label) else {
    labels = Slip.all.map(slip => slip.label()).join(", ")
    fail BadFamily { message: "slip can't be '{label}': give just one of {labels}" }
  }
}

// Reads a contest's changes to what's permitted. The first word that's wrong gets the blame, so
// those before a slip are read before it's refused.
pub fn parse_permitted(text: Str) -> Family fails BadFamily {
  words = text.words().list()
  first_slip = words.find_where(word => is_slip_word(word))
  permitted = Family.standard().amended(words[..(first_slip else words.size)].join(" "))
  if first_slip is not none { fail BadFamily { message: "a slip is always a mistake" } }
  permitted
}
