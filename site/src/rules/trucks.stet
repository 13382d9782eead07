// The sizes of truck, and what it takes for one to move a harvest.
import json { Json }
import ./roads { Surface }
import ./units { Length, Name, Rate, Tenths, Tonnage, Weight }

// The three rates are for each kilometer driven, loaded or empty. `handling` is for each load.
pub data Truck is Json {
  name: Name,
  tare: Weight,
  payload: Weight,
  handling: Rate,
  sealed_rate: Rate,
  gravel_rate: Rate,
  dirt_rate: Rate,
}

// A bridge has to hold the truck as well as its logs.
pub fn Truck.loaded_weight(self) -> Tenths { @tare + @payload }

// How many stacks of logs it's drawn with.
pub fn Truck.bunks(self) -> Int {
  if @payload < 20 { 1 } else if @payload < 35 { 2 } else { 3 }
}

pub fn Truck.loads_for(self, tonnes: Tonnage) -> Int {
  // The loads carry the whole harvest, and one load fewer wouldn't.
  claim result * @payload.units >= tonnes * 10
  claim (result - 1) * @payload.units < tonnes * 10
  claim 0 <= result <= tonnes

  (tonnes * 10).ceil_div(@payload.units)
}

// The cost of driving a road out and back, in thousandths of a dollar. Cents times tenths of a
// kilometer come out exactly in that unit, so routes are compared with nothing rounded.
pub fn Truck.round_trip(self, length: Length, surface: Surface) -> Size {
  spec driven = length.units + length.units
  claim if surface is :dirt { result == driven * @dirt_rate.units }
  claim if surface is :gravel { result == driven * @gravel_rate.units }
  claim if surface is :sealed { result == driven * @sealed_rate.units }

  rate = match surface {
    :dirt => @dirt_rate
    :gravel => @gravel_rate
    :sealed => @sealed_rate
  }

  2 * length.units * rate.units
}

// The cost of moving a whole harvest, to the nearest dollar. `driving` is the sum of `round_trip`
// over the route.
pub fn Truck.haul_cost(self, tonnes: Tonnage, driving: Int) -> Int {
  (@loads_for(tonnes) * (driving + @handling.units * 10) + 500) / 1000
}
