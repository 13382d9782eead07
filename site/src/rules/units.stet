// The quantities that a planner types. Their limits are far beyond any real plantation, and are
// there to catch a slip of the finger.
import json { Json }

pub type Tenths = Decimal(1)
pub type Cents = Decimal(2)

pub type Name = Text where not it.is_blank() and it.size <= 120

// A harvest, in whole tonnes.
pub type Tonnage = Int where 0 <= it <= most_tonnage
pub const most_tonnage = 1_000_000

// A truck's weight or a bridge's limit, in tonnes.
pub type Weight = Tenths where least_weight <= it <= most_weight
pub const least_weight: Tenths = 1
pub const most_weight: Tenths = 500

// A road's length, in kilometers.
pub type Length = Tenths where least_length <= it <= most_length
pub const least_length: Tenths = 0.1
pub const most_length: Tenths = 1000

// Dollars for each kilometer, load or tonne.
pub type Rate = Cents where 0 <= it <= most_rate
pub const most_rate: Cents = 1000

// What an upgrade costs to make, or to keep up for a year, in whole dollars.
pub type Price = Int where 0 <= it <= most_price
pub const most_price = 1_000_000_000

// A yearly rate of interest, in percent.
pub type Interest = Tenths where 0 <= it <= most_interest
pub const most_interest: Tenths = 25

pub const final_year = 30

// A year of the plan. Year 1 is this one.
pub type Year = Int where 1 <= it <= final_year

pub type PlaceId = distinct Int
pub type RoadId = distinct Int

PlaceId is Json
RoadId is Json
