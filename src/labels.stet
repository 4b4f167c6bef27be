// A script's labels, and which of them a branch's target means. Labels that differ only in capitals
// are different labels.
import ./text_file { Problem }

// A place on each chain, as the count of the cards before it.
pub data Position { operations: Size, variables: Size }

// The first two labels that are the same but for capitals, and the place of the first.
data Family { first: Str, position: Position, second: Str? = none }

pub type Labels {
  families: Map<Text, Family> = Map(),  // By their name in small letters.
  later: Map<Text, Position> = Map(),   // The labels that aren't first in their family, as typed.
}

pub fn Labels.new() -> Labels { Labels {} }

pub fn Labels.add(edit self, label: Str, position: Position) fails Problem {
  from label

  name = label.lower_ascii()
  if edit @families.get(name) is some(family) {
    if family.first == label or @later.has(label) {
      fail Problem { message: "there's already a label \"{label}\"" }
    }

    if family.second is none { family.second = label }
    @later[label] = position
  } else {
    @families.put(name, Family { first: label, position })
  }
}

// Finds the label that's written just like the target, or else the only one with other capitals.
pub fn Labels.find(self, target: Str) -> Position fails Problem {
  family = @families.get(target.lower_ascii())
    else fail Problem { message: "there's no label \"{target}\"" }
  second = family.second else return family.position
  if target == family.first { return family.position }
  @later.get(target) else fail Problem {
    message: "\"{target}\" could mean the label \"{family.first}\" or \"{second}\". Give it the capitals of the one that's meant",
  }
}
