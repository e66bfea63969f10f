// How a share came to change hands. They all have the same effect.
pub table TransferKind | label: Str {
  sale                 | "Sale"
  inheritance          | "Inheritance"
  gift                 | "Gift"
  correction           | "Correction"
}

// What a letter can authorize. `meaning` explains it to an owner.
pub table FilingKind | label: Str     | meaning: Str {
  alteration         | "Alteration"   | "Repairs, remodeling and extensions"
  new_building       | "New building" | "Putting up a new structure"
  demolition         | "Demolition"   | "Taking down all or part of a structure"
  electrical         | "Electrical"   | "Wiring, service upgrades and solar panels"
  plumbing           | "Plumbing"     | "Water, drains, gas and heating"
  zoning             | "Zoning"       | "Variances and changes of use"
}

pub fn labels(kinds: [FilingKind]) -> Text { kinds.map(kind => Text(kind.label)).join(", ") }

pub table LetterStatus | label: Str {
  in_force             | "In force"
  expired              | "Expired"
  withdrawn            | "Withdrawn"
  sold                 | "Ended by transfer"
}

// `file_sooner` has more than half today, but won't on the day that it's planned for. The
// worst is last.
pub table Readiness | label: Str {
  ready             | "Ready to file"
  file_sooner       | "File sooner"
  short             | "Not enough"
  out_of_reach      | "Out of reach"
}

pub fn Readiness.is_enough_today(self) -> Bool { self is :ready | :file_sooner }
