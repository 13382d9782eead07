// The fields for a name and for a number. One that's given anything that it doesn't take keeps the
// value that it had, and says what it would take.
import widgets/toasts
import ../rules/units { Cents, Name, Tenths }
import ../state/document
import ./quantities { Quantity }

pub view NameField(name: Text, on.enter: Name) {
  var typed: Text? = name

  <Field class="whole" saved={name} typed={edit @typed}>
    "Name"
    <input
      value={edit @typed}
      on.change={on.enter(take_entry(edit @typed, name, "Name", quantities.name) else return)}
    />
  </Field>
}

// An input can't be tied to a var of a generic type, so there's one view for each number of decimal
// places. All that they do with an entry is in `take_entry` and `Field`.

pub view WholeField<Valid: Copy + Owned>(
  label: Str,
  unit: Str,
  takes: Quantity<Int, Valid>,
  amount: Int,
  on.enter: Valid,
) {
  var typed: Int? = amount

  <Measure label={label} unit={unit} amount={amount} typed={edit @typed}>
    <input
      inputmode="numeric"
      value={edit @typed}
      on.change={on.enter(take_entry(edit @typed, amount, label, takes) else return)}
    />
  </Measure>
}

pub view TenthsField<Valid: Copy + Owned>(
  label: Str,
  unit: Str,
  takes: Quantity<Tenths, Valid>,
  amount: Tenths,
  on.enter: Valid,
) {
  var typed: Tenths? = amount

  <Measure label={label} unit={unit} amount={amount} typed={edit @typed}>
    <input
      inputmode="decimal"
      value={edit @typed}
      on.change={on.enter(take_entry(edit @typed, amount, label, takes) else return)}
    />
  </Measure>
}

pub view CentsField<Valid: Copy + Owned>(
  label: Str,
  unit: Str,
  takes: Quantity<Cents, Valid>,
  amount: Cents,
  on.enter: Valid,
) {
  var typed: Cents? = amount

  <Measure label={label} unit={unit} amount={amount} typed={edit @typed}>
    <input
      inputmode="decimal"
      value={edit @typed}
      on.change={on.enter(take_entry(edit @typed, amount, label, takes) else return)}
    />
  </Measure>
}

// Returns what was typed if the field takes it, and otherwise tells the planner what it would take.
// Either way the field goes back to what's saved, until the plan changes.
fn take_entry<T: Copy + Owned, Valid: Owned>(
  edit typed: T?,
  saved: T,
  label: Str,
  takes: Quantity<T, Valid>,
) -> Valid? {
  if replace(edit typed, saved) is some(entry) and takes.check(entry) is some(valid) {
    return valid
  }

  toasts.show("{label}: enter {takes.wanted}.", kind: :error)
  none
}

// A labeled field, with its unit beside it. The style sheet draws the unit, which keeps it out of
// the field's name.
view Measure<T: Copy + Equal + Owned>(
  label: Str,
  unit: Str,
  amount: T,
  edit typed: T?,
  children: view(),
) {
  <Field saved={amount} typed={edit @typed}>
    {label}<span class="input">children()<span aria-hidden="true" data-unit={unit}></span></span>
  </Field>
}

// Its input is tied to `typed`, which is none for a blank or for text that isn't a T, since an
// untied one's handler would never hear of those. It starts afresh when another tab changes the
// plan, since it may then belong to a different place, road or truck.
view Field<T: Copy + Equal + Owned>(saved: T, edit typed: T?, children: view(), ...label) {
  var is_dropping = false

  task follow_the_plan {
    restart on saved, document.outside_changes

    @typed = saved
  }

  // The input is blanked first, or it would keep another spelling of the saved number.
  task drop_entry {
    run while @is_dropping

    @typed = none
    await next_draw()
    (@typed, @is_dropping) = (saved, false)
  }

  <label key={document.outside_changes} on.keydown.escape={@is_dropping = true} ...>
    children()
  </label>
}
