// A script's labels, and which of them a branch's target means. Labels that differ only in capitals
// are different labels.
import ./cards { Position }
import ./text_file { Problem }

pub data Label { name: Str, position: Position }

// The first two labels that are the same but for capitals, and the place of the first.
data Family { first: Str, position: Position, second: Str? = none }

pub type Labels {
  families: Map<Text, Family> = Map(),  // By their name in small letters.
  later: Map<Text, Position> = Map(),   // The labels that aren't first in their family, as typed.
}
  claim every name, family in @families {
    family.first.lower_ascii() == name
      and if family.second is some(second) {
        second.lower_ascii() == name and second != family.first and @later.has(second)
      }
  }
  claim every label, _ in @later {
    @families.get(label.lower_ascii()) is some(family) and family.second is not none
  }

// The place of the label that has just these capitals.
pub spec fn Labels.place_of(self, label: Str) -> Position? {
  family = try @families.get(label.lower_ascii())
  if family.first == label { family.position } else { @later.get(label) }
}

pub spec fn Labels.could_mean(self, target: Str, label: Str) -> Bool {
  @place_of(label) is not none and label.lower_ascii() == target.lower_ascii()
}

pub fn Labels.new() -> Labels {
  claim every label: Text { result.place_of(label) is none }

  Labels {}
}

pub fn Labels.add(edit self, label: Str, position: Position) fails Problem {
  from label

  // Only the very same label is refused, and no other label is moved or lost.
  claim fails == ((old self).place_of(label) is not none)
  claim if succeeds { @place_of(label) == position }
  claim every other: Text {
    other == label or @place_of(other) == (old self).place_of(other)
  }

  name = label.lower_ascii()
  if edit @families.get(name) is some(family) {
    if family.first == label or @later.has(label) {
      fail Problem { message: "there's already a label \"{label}\"" }
    }

    if family.second is none { family.second = label }
    @later[label] = position
  } else {
    @families.put(name, Family { first: label, position })
  }
}

// Finds the label that's written just like the target, or else the only one with other capitals.
pub fn Labels.find(self, target: Str) -> Label fails Problem {
  // No label with other capitals can take a branch from the label that it names exactly.
  claim if @place_of(target) is not none { succeeds and result.name == target }

  // Any other target finds a label just if there's one that it could mean, and no second.
  claim if succeeds {
    @could_mean(target, result.name) and @place_of(result.name) == result.position
  }

  claim every label: Text {
    if @place_of(target) is none and @could_mean(target, label) {
      fails == any other: Text { other != label and @could_mean(target, other) }
    }
  }

  family = @families.get(target.lower_ascii())
    else fail Problem { message: "there's no label \"{target}\"" }
  first = Label { name: family.first, position: family.position }
  second = family.second else return first
  if target == family.first { return first }
  position = @later.get(target) else fail Problem {
    message: "\"{target}\" could mean the label \"{family.first}\" or \"{second}\". Give it the capitals of the one that's meant",
  }

  Label { name: target, position }
}
