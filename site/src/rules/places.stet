// The places that roads join.
import json { Json }
import ./roads { Season }
import ./units { Length, Name, PlaceId, Tenths, Tonnage, Year }

pub const map_reach = 100_000

pub type Coordinate = Int where -map_reach <= it <= map_reach
pub data Spot is Json { x: Coordinate, y: Coordinate }

const units_per_kilometer = 25.0

pub fn Spot.distance_to(self, other: Spot) -> F64 { F64(other.x - @x).hypot(F64(other.y - @y)) }

// A first guess at a new road's length, from how long it's drawn.
pub fn Spot.kilometers_to(self, other: Spot) -> Length {
  kilometers = @distance_to(other) / units_per_kilometer
  Tenths.units((kilometers * 10.0).round().to_int_clamped(1, 10_000))
}

// With no `mill`, the logs go to whichever is cheapest to reach.
pub data Harvest is Json { tonnes: Tonnage, season: Season, mill: PlaceId? = none, year: Year = 1 }

pub type Kind = stand(Harvest) | junction | mill

pub data Place is Json { name: Name, spot: Spot, kind: Kind }

pub fn Place.harvest(self) -> Harvest? {
  if @kind is :stand(harvest) { harvest } else { none }
}

pub fn Kind.label(self) -> Str {
  match self {
    :stand(_) => "Stand"
    :junction => "Junction"
    :mill => "Mill"
  }
}

// With no season, this asks about both, and with no year, about them all.
pub fn Harvest.is_in(self, season: Season?, year: Year?) -> Bool {
  (season is none or season == @season) and (year is none or year == @year)
}
