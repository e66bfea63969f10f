// A lot, as it's saved.
import ./ownership { Ownership }

// A form shows the message that follows each `where`.
pub type Address = Text
  where not it.is_blank() and it.char_count() <= 200, "Enter an address of up to 200 characters."

pub type Parcel = Text
  where not it.is_blank() and it.char_count() <= 60, "Enter a parcel number of up to 60 characters."

// Which piece of land a lot is.
pub data Property { address: Address, parcel: Parcel }

pub data Lot { property: Property, ownership: Ownership }
