// A crate of phones, each with the faults that were found when it was tested.
import ./workshop { Model, Workshop }

pub data Phone {
  id: Text,
  model: Frozen<Model>,
  broken: List<Text>,
  is_kept: Bool = false,  // It mustn't be stripped. A crate's file doesn't record this.
}

// A crate at the workshop that will deal with it. A phone is known by its position in `phones`.
pub data Crate { workshop: Workshop, phones: List<Phone> }

// The parts that a repair replaces: the broken ones, and all that are destroyed on the way.
pub fn Phone.parts_to_replace(self) -> List<Text> {
  var lost = copy @broken, reached = 0
  while reached < lost.size {
    part = @model.parts[lost[reached]]
    for destroyed in part.destroys { _ = lost.push_unique(destroyed) }
    reached += 1
  }

  lost
}
