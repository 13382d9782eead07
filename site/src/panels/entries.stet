// A field for each kind of quantity. One that's given anything but a number in its range keeps the
// value that it had, and says what it would take.
import widgets/toasts
import ../rules/units {
  Cents, Interest, Length, Name, Price, Rate, Tenths, Tonnage, Weight, Year, final_year,
}
import ../state/document

pub view NameField(name: Text, on.enter: Name) {
  var typed: Text? = name

  fn enter(text: Text?) {
    if text is some(read) and Name.of(read.trim()) is some(valid) { return on.enter(valid) }
    refuse("Name", "a few words")
  }

  <Field class="whole" saved={name} typed={edit @typed}>
    "Name" <input value={edit @typed} on.change={enter(replace(edit @typed, name))}/>
  </Field>
}

pub view TonnageField(amount: Int, on.enter: Tonnage) {
  var typed: Int? = amount

  fn enter(number: Int?) {
    if number is some(read) and Tonnage.of(read) is some(valid) { return on.enter(valid) }
    refuse("Harvest", "whole tonnes, from 0 to 1,000,000")
  }

  <Measure label="Harvest" unit="t" amount={amount} typed={edit @typed}>
    <input inputmode="numeric" value={edit @typed} on.change={enter(replace(edit @typed, amount))}/>
  </Measure>
}

pub view LengthField(amount: Tenths, on.enter: Length) {
  var typed: Tenths? = amount

  fn enter(number: Tenths?) {
    if number is some(read) and Length.of(read) is some(valid) { return on.enter(valid) }
    refuse("Length", "0.1 to 1,000 km, in tenths")
  }

  <Measure label="Length" unit="km" amount={amount} typed={edit @typed}>
    <input inputmode="decimal" value={edit @typed} on.change={enter(replace(edit @typed, amount))}/>
  </Measure>
}

pub view PriceField(label: Str, unit: Literal, amount: Int, on.enter: Price) {
  var typed: Int? = amount

  fn enter(number: Int?) {
    if number is some(read) and Price.of(read) is some(valid) { return on.enter(valid) }
    refuse(label, "whole dollars, from 0 to a billion")
  }

  <Measure label={label} unit={unit} amount={amount} typed={edit @typed}>
    <input inputmode="numeric" value={edit @typed} on.change={enter(replace(edit @typed, amount))}/>
  </Measure>
}

pub view WeightField(label: Str, amount: Tenths, on.enter: Weight) {
  var typed: Tenths? = amount

  fn enter(number: Tenths?) {
    if number is some(read) and Weight.of(read) is some(valid) { return on.enter(valid) }
    refuse(label, "1 to 500 tonnes, in tenths")
  }

  <Measure label={label} unit="t" amount={amount} typed={edit @typed}>
    <input inputmode="decimal" value={edit @typed} on.change={enter(replace(edit @typed, amount))}/>
  </Measure>
}

pub view RateField(label: Str, unit: Literal, amount: Cents, on.enter: Rate) {
  var typed: Cents? = amount

  fn enter(number: Cents?) {
    if number is some(read) and Rate.of(read) is some(valid) { return on.enter(valid) }
    refuse(label, "$0 to $1,000, in whole cents")
  }

  <Measure label={label} unit={unit} amount={amount} typed={edit @typed}>
    <input inputmode="decimal" value={edit @typed} on.change={enter(replace(edit @typed, amount))}/>
  </Measure>
}

pub view YearField(label: Str, amount: Int, on.enter: Year) {
  var typed: Int? = amount

  fn enter(number: Int?) {
    if number is some(read) and Year.of(read) is some(valid) { return on.enter(valid) }
    refuse(label, "a whole year, from 1 to {final_year}")
  }

  <Measure label={label} unit="1–30" amount={amount} typed={edit @typed}>
    <input inputmode="numeric" value={edit @typed} on.change={enter(replace(edit @typed, amount))}/>
  </Measure>
}

pub view InterestField(amount: Tenths, on.enter: Interest) {
  var typed: Tenths? = amount

  fn enter(number: Tenths?) {
    if number is some(read) and Interest.of(read) is some(valid) { return on.enter(valid) }
    refuse("Interest rate", "0 to 25%, in tenths")
  }

  <Measure label="Interest rate" unit="% a year" amount={amount} typed={edit @typed}>
    <input inputmode="decimal" value={edit @typed} on.change={enter(replace(edit @typed, amount))}/>
  </Measure>
}

fn refuse(label: Str, wanted: Str) { toasts.show("{label}: enter {wanted}.", kind: :error) }

// A labeled field, with its unit beside it. The style sheet draws the unit, which keeps it out of
// the field's name.
view Measure<T: Copy + Equal + Owned>(
  label: Str,
  unit: Literal,
  amount: T,
  edit typed: T?,
  children: view(),
) {
  <Field saved={amount} typed={edit @typed}>
    {label}<span class="input">children()<span aria-hidden="true" data-unit={unit}></span></span>
  </Field>
}

// Its input is tied to `typed`, which is none for a blank or for text that isn't a T, since an
// untied one's handler would never hear of those. It starts afresh when another tab changes the
// plan, since it may then belong to a different place, road or truck.
view Field<T: Copy + Equal + Owned>(saved: T, edit typed: T?, children: view(), ...label) {
  var is_dropping = false

  task follow_the_plan {
    restart on saved, document.outside_changes

    @typed = saved
  }

  // The input is blanked first, or it would keep another spelling of the saved number.
  task drop_entry {
    run while @is_dropping

    @typed = none
    await next_draw()
    (@typed, @is_dropping) = (saved, false)
  }

  <label key={document.outside_changes} on.keydown.escape={@is_dropping = true} ...>
    children()
  </label>
}
