// Crates with arbitrary workshops. A part may fit one way only or not even its own model, destroy
// itself or a part that destroys it, and cost more than the phone is worth.
import random { Rng }
import ./crate { Crate, Phone }
import ./fixtures { limits_of }
import ./limits { Limits }
import ./workshop { Model, Part, Spare, Workshop, Zloty }

const model_names: List<Text> = ["A", "B", "C"]
const part_names: List<Text> = ["screen", "battery", "board"]

fn random_model(name: Str, edit rng: Rng) -> Model {
  names = rng.sample(part_names, rng.between(2, 3))
  var parts = Map<Text, Part>(), accepts = Set<(Text, Text)>()
  for part in names {
    parts[part] = Part {
      remove_minutes: rng.below(15),
      fit_minutes: rng.below(15),
      destroys: names.filter(_ => rng.chance(0.12)),
    }

    for from in model_names {
      if rng.chance(if from == name { 0.95 } else { 0.6 }) { accepts.add((part, from)) }
    }
  }

  price = Zloty.units(rng.below(30_000))
  Model { name, price, open_minutes: rng.below(40), close_minutes: rng.below(15), parts, accepts }
}

pub fn random_crate(seed: Int, size: Size) -> Frozen<Crate> {
  var rng = random.new(seed)
  models = Map.of(model_names, name => (name, Frozen.of(random_model(name, edit rng))))
  spares = List.filled_by(rng.below(4), _ => Spare {
    model: model_names[rng.below(3)],
    part: part_names[rng.below(3)],
    price: Zloty.units(rng.below(15_000)),
    stock: if rng.chance(0.7) { Size.of(rng.below(3)) } else { none },
  })

  phones = List.filled_by(size, at => {
    model = models[model_names[rng.below(3)]]
    Phone { id: "p{at}", model, broken: model.parts.keys().filter(_ => rng.chance(0.45)) }
  })

  workshop = Workshop { hourly_rate: Zloty.units(rng.below(12_000)), models, spares }
  Frozen.of(Crate { workshop, phones })
}

// The same crate, with about a third of its phones kept.
pub fn with_some_kept(take crate: Frozen<Crate>, seed: Int) -> Frozen<Crate> {
  var rng = random.stream(seed, 3)
  crate.edit_value(each => {
    for edit phone in each.phones { phone.is_kept = rng.chance(0.33) }
  })

  crate
}

// One limit or both, from nothing up to about what a crate of this size could use.
pub fn random_limits(seed: Int, size: Size) -> Limits {
  var rng = random.stream(seed, 2)
  minutes = rng.below(40 * size)
  cash = Zloty.units(rng.below(3_000 * size))
  match rng.below(3) {
    0 => limits_of(minutes: minutes)
    1 => limits_of(cash: cash)
    else => limits_of(minutes, cash)
  }
}
