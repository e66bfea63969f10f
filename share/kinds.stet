// How a share came to change hands. They all have the same effect.
pub table TransferKind | label: Str {
  sale                 | "Sale"
  inheritance          | "Inheritance"
  gift                 | "Gift"
  correction           | "Correction"
}
