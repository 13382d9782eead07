// A field for each kind of quantity. One that's given an entry outside its range keeps the value
// that it had, and says what it would take. Each starts afresh when another tab changes the plan,
// since it may then belong to a different place, road or truck.
import widgets/toasts
import ../rules/units { Cents, Length, Name, Price, Rate, Tenths, Tonnage, Weight }
import ../state/document

pub view NameField(name: Str, on.enter: Name) {
  fn enter(typed: Str) {
    on.enter(Name.of(typed.trim()) else return refuse("Name", "a few words"))
  }

  <label class="whole" key={document.outside_changes}>
    "Name" <input value={name} on.change={enter(value)}/>
  </label>
}

pub view TonnageField(amount: Int, on.enter: Tonnage) {
  fn enter(typed: Int) {
    on.enter(Tonnage.of(typed) else return refuse("Harvest", "whole tonnes, from 0 to 1,000,000"))
  }

  <Measure label="Harvest" unit="t">
    <input inputmode="numeric" value={amount} on.change={enter(value)}/>
  </Measure>
}

pub view LengthField(amount: Tenths, on.enter: Length) {
  fn enter(typed: Tenths) {
    on.enter(Length.of(typed) else return refuse("Length", "0.1 to 1,000 km"))
  }

  <Measure label="Length" unit="km">
    <input inputmode="decimal" value={amount} on.change={enter(value)}/>
  </Measure>
}

pub view PriceField(amount: Int, on.enter: Price) {
  fn enter(typed: Int) {
    on.enter(Price.of(typed) else return refuse("Price", "whole dollars, from 0 to a billion"))
  }

  <Measure label="Price" unit="$">
    <input inputmode="numeric" value={amount} on.change={enter(value)}/>
  </Measure>
}

pub view WeightField(label: Str, amount: Tenths, on.enter: Weight) {
  fn enter(typed: Tenths) {
    on.enter(Weight.of(typed) else return refuse(label, "1 to 500 tonnes"))
  }

  <Measure label={label} unit="t">
    <input inputmode="decimal" value={amount} on.change={enter(value)}/>
  </Measure>
}

pub view RateField(label: Str, unit: Literal, amount: Cents, on.enter: Rate) {
  fn enter(typed: Cents) {
    on.enter(Rate.of(typed) else return refuse(label, "$0 to $1,000"))
  }

  <Measure label={label} unit={unit}>
    <input inputmode="decimal" value={amount} on.change={enter(value)}/>
  </Measure>
}

fn refuse(label: Str, wanted: Str) { toasts.show("{label}: enter {wanted}.", kind: :error) }

// A labeled field, with its unit beside it. The style sheet draws the unit, which keeps it out of
// the field's name in a notice about a bad entry.
view Measure(label: Str, unit: Literal, children: view()) {
  <label key={document.outside_changes}>
    {label}<span class="input">children()<span aria-hidden="true" data-unit={unit}></span></span>
  </label>
}
