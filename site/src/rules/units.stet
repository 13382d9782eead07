// The quantities that a planner types. Their limits are far beyond any real plantation, and are
// there to catch a slip of the finger.
import json { Json }

pub type Tenths = Decimal(1)
pub type Cents = Decimal(2)

pub type Name = Text where not it.is_blank() and it.size <= 120, "Give it a short name."

// A harvest, in whole tonnes.
pub type Tonnage = Int where 0 <= it <= 1_000_000, "Enter whole tonnes, from 0 to 1,000,000."

// A truck's weight or a bridge's limit, in tonnes.
pub type Weight = Tenths where 1 <= it <= 500, "Enter a weight from 1 to 500 tonnes."

// A road's length, in kilometers.
pub type Length = Tenths where 0.1 <= it <= 1000, "Enter a length from 0.1 to 1,000 km."

// Dollars for each kilometer, load or tonne.
pub type Rate = Cents where 0 <= it <= 1000, "Enter an amount from $0 to $1,000."

// What an upgrade costs, in whole dollars.
pub type Price = Int where 0 <= it <= 1_000_000_000, "Enter whole dollars, from 0 to a billion."

pub type PlaceId = distinct Int
pub type RoadId = distinct Int

PlaceId is Json
RoadId is Json
