// Asks the old Python module, legacy/refurb.py. legacy.py answers the port.
import glue

// What the old module knows about a model.
pub data Listing {
  price_in_grosze: Int,
  // Each required part, with the models whose part of that name fits this one.
  parts: Map<Text, List<Text>>,
}

// Every model's listing, by its name.
pub type Catalog = Map<Text, Listing>

pub data Handset { id: Text, model: Text, broken: List<Text> }

// A phone that the old module would sell, with the id of the donor for each part that it replaces.
pub data OldRepair { id: Text, donors: Map<Text, Text> }

pub port Legacy {
  catalog() readonly -> Catalog fails glue.LibraryError
  choose_donors(handsets: [Handset]) readonly -> List<OldRepair> fails glue.LibraryError
}
