// The fridge, the sun and the controller.
import widgets/toasts
import ../rules/planning { Entry, Limit, Settings, SunHours, WattHours }
import ../state/editing
import ../state/saved

// What the fields hold. One that's blank or makes no sense is none.
data Numbers { fridge: WattHours?, sun: SunHours?, max_volts: Limit?, max_amps: Limit? }

fn Numbers.new(settings: Settings) -> Numbers {
  Settings { fridge_watt_hours, sun_hours, max_volts, max_amps } = settings
  Numbers { fridge: fridge_watt_hours, sun: sun_hours, max_volts, max_amps }
}

fn Numbers.broken_rule(self) -> Text? {
  if @fridge is none { return "The fridge's use is a whole number from 1 to 99999." }
  if @sun is none {
    return "Full sun is from 0.1 to 12 hours, with at most one decimal."
  }

  if @max_volts is none or @max_amps is none {
    return "A limit is from 0.1 to 9999, with at most one decimal."
  }

  none
}

pub view SettingsFields() {
  var shown = Numbers(saved.plan.settings)

  // Undo or another tab may change a setting. One that's being typed is kept.
  task follow_saved {
    restart on saved.plan.settings

    @shown = Numbers(editing.plan.settings)
  }

  fn leave_field() {
    editing.save_typed()
    if @shown.broken_rule() is some(rule) {
      toasts.show("That entry wasn't used. {rule}", kind: :warning, duration: 9s)
    }

    @shown = Numbers(saved.plan.settings)
  }

  <section
    class="sheet fields"
    aria-label="Fridge, sun and controller"
    on.change={editing.save_typed()}
    on.focusout={leave_field()}
  >
    <Field label="Fridge uses" unit="Wh/day">
      <input
        inputmode="numeric"
        value={edit @shown.fridge}
        on.input={editing.set_typed(@shown.fridge.map(it => Entry.fridge(it)))}
      />
    </Field>
    <Field label="Full sun" unit="h/day">
      <input
        inputmode="decimal"
        value={edit @shown.sun}
        on.input={editing.set_typed(@shown.sun.map(it => Entry.sun(it)))}
      />
    </Field>
    <Field label="Controller max voltage" unit="V">
      <input
        inputmode="decimal"
        value={edit @shown.max_volts}
        on.input={editing.set_typed(@shown.max_volts.map(it => Entry.max_volts(it)))}
      />
    </Field>
    <Field label="Controller max current" unit="A">
      <input
        inputmode="decimal"
        value={edit @shown.max_amps}
        on.input={editing.set_typed(@shown.max_amps.map(it => Entry.max_amps(it)))}
      />
    </Field>
  </section>
}

pub view Field(label: Str, unit: Str, children: view()) {
  <label>{label} <span class="input">children() <span class="muted">{unit}</span></span></label>
}
