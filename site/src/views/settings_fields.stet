// The fridge, the sun, the controller and the battery.
import browser
import widgets/toasts
import ../rules/battery { Battery }
import ../rules/entries { Entry, Quantity, written }
import ../state/editing
import ../state/saved

pub view SettingsFields() {
  <section class="sheet fields" aria-label="Fridge, sun, controller and battery">
    for quantity in [Quantity.fridge, :sun, :max_volts, :max_amps] {
      <SettingField quantity={quantity}/>
    }
    <BatteryField/>
    if editing.plan.settings.battery is not none {
      <SettingField quantity={:charge_amps}/>
      <p class="note muted">
        "The charge current is the most that each controller can put out, like the 15 in “100/15”."
      </p>
    }
  </section>
}

view BatteryField() {
  <label>
    "Battery"
    <select value={editing.plan.settings.battery} on.change={editing.choose_battery(value)}>
      <option value="">"Not set"</option>
      for battery in Battery.all { <option value={battery.name}>"{battery.volts} V"</option> }
    </select>
  </label>
}

// It's tied to text, since a field that's tied to a number takes no unit, and refuses an entry in
// Stet's own words.
view SettingField(quantity: Quantity) {
  live in_use = quantity.entry_in(editing.plan.settings)

  var text = written(@in_use)

  // What the text says. It's none while that's blank or can't be used.
  var entry: Entry? = @in_use

  fn read_text() {
    @entry = quantity.read(@text, has_decimal_comma())
    editing.set_typed(@entry)
  }

  fn put_back() {
    if @entry == @in_use { return }
    @entry = @in_use
    @text = written(@in_use)
  }

  // Undo or another tab may change the setting. A number that's being typed is kept.
  task follow_saved {
    restart on quantity.entry_in(saved.plan.settings)

    put_back()
  }

  fn leave_field() {
    editing.save_typed()
    if @entry is none {
      toasts.show("That entry wasn't used. {quantity.rule}", kind: :warning, duration: 9s)
    }

    put_back()
  }

  <Field label={quantity.label} unit={quantity.unit}>
    <input
      inputmode={if quantity == :fridge { "numeric" } else { "decimal" }}
      aria-invalid={@entry is none}
      aria-describedby="problem-{quantity.name}"
      value={edit @text}
      on.input={read_text()}
      on.change={editing.save_typed()}
      on.focusout={leave_field()}
    />
  </Field>
  if @entry is none {
    <p id="problem-{quantity.name}" class="problem danger" role="alert">
      "{quantity.rule} "
      if quantity.takes_unit() { "It may end in {quantity.unit}. " }
      <strong>
        "{written(@in_use).without_trailing_zeros()} {quantity.unit} is still in use."
      </strong>
    </p>
  }
}

// This goes by the reader's language, as the keys on a phone do. `locale` would go by the page's.
// A browser can give a language that NumberFormat refuses, such as "en-US@posix".
fn has_decimal_comma() -> Bool {
  format = NumberFormat(navigator.language) catch _ { return false }
  format.format(0.5).has(',')
}

pub view Field(label: Str, unit: Str, children: view()) {
  <label>{label} <span class="input">children() <span class="muted">{unit}</span></span></label>
}
