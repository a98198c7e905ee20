// All that's known before a crate arrives. The old module gives the fits and the prices, and the
// workshop file adds labor, spares and the parts that are destroyed in reaching others.
import json { Json }
import ./legacy { Catalog, Listing }

pub type Zloty = Decimal(2)

// These ranges are far beyond any phone's, and keep a crate's totals from overflowing.
pub type Price = Zloty where 0 <= it <= 1_000_000
pub type Minutes = Int where 0 <= it <= 10_000

pub data Part {
  remove_minutes: Minutes,
  fit_minutes: Minutes,
  // Every part that's lost in taking this one out. It lists itself if it never comes out whole.
  destroys: List<Text> = [],
}

pub data Model {
  name: Text,
  price: Price,
  open_minutes: Minutes,
  close_minutes: Minutes,
  parts: Map<Text, Part>,      // These are the required parts, from the outside in.
  accepts: Set<(Text, Text)>,  // Each is a part's name, and a model that it may come from.
}

// A new part that can be bought. It fits wherever that part of `model` does.
pub data Spare {
  model: Text,
  part: Text,
  price: Price,
  stock: Size? = none,  // With none, the supplier has as many as are wanted.
}

pub data Workshop { hourly_rate: Price, models: Map<Text, Frozen<Model>>, spares: List<Spare> }

pub fn Model.is_fitted_by(self, part: Str, from_model: Str) -> Bool {
  @accepts.has((part, from_model))
}

data WorkshopFile { hourly_rate: Price, models: Map<Text, Teardown>, spares: List<Spare> = [] }
data Teardown { open_minutes: Minutes, close_minutes: Minutes, parts: Map<Text, Part> }

WorkshopFile is Json

// A mistake in one of the user's files.
pub data Mistake { message: Text }

// The model has the price, the required parts and the fits that the old module gives, and no
// others.
spec fn is_as_listed(model: Model, listing: Listing) -> Bool {
  model.price.units == listing.price_in_grosze
    and every part, _ in model.parts { listing.parts.has(part) }
    and every part, from_models in listing.parts {
      model.parts.has(part) and every from in from_models { model.accepts.has((part, from)) }
    }
    and every fit in model.accepts {
      listing.parts.get(fit.0) is some(from_models) and from_models.has(fit.1)
    }
}

pub fn Workshop.read(source: [u8], catalog: Catalog) -> Workshop {
  claim if succeeds {
    every name, model in result.models {
      model.name == name and catalog.get(name) is some(listing) and is_as_listed(model, listing)
    }
  }

  file = json.decode_strict<WorkshopFile>(source) catch e { fail Mistake { message: "{e}" } }
  var models = Map<Text, Frozen<Model>>()
  for name, teardown in file.models { models[name] = Frozen.of(model_of(name, teardown, catalog)) }

  for spare in file.spares {
    if not (catalog.get(spare.model) is some(listing) and listing.parts.has(spare.part)) {
      fail Mistake { message: "spares: the old module knows no {spare.model} {spare.part}" }
    }
  }

  Workshop { hourly_rate: file.hourly_rate, models, spares: file.spares }
}

fn model_of(name: Str, teardown: Teardown, catalog: Catalog) -> Model {
  claim if succeeds {
    result.name == name and catalog.get(name) is some(listing) and is_as_listed(result, listing)
  }

  listing = catalog.get(name) else fail Mistake { message: "the old module knows no {name}" }
  price = Price.of(Zloty.units(listing.price_in_grosze))
    else fail Mistake { message: "{name}: the old module's price is out of range" }

  var accepts = Set<(Text, Text)>()
  for part, from_models in listing.parts {
    if not teardown.parts.has(part) { fail Mistake { message: "{name}: its {part} is missing" } }
    for from_model in from_models { accepts.add((part, from_model)) }
  }

  for part in teardown.parts.keys() + teardown.parts.values().flat_map(each => each.destroys) {
    if not listing.parts.has(part) { fail Mistake { message: "{name} has no {part}" } }
  }

  Teardown { open_minutes, close_minutes, parts } = teardown
  Model { name, price, open_minutes, close_minutes, parts, accepts }
}
