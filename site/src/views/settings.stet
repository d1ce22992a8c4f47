// The fridge, the sun and the controller.
import ../state/saved

pub view SettingsFields() {
  now = saved.plan.settings

  <section class="sheet fields" aria-label="Fridge, sun and controller">
    <Field label="Fridge uses" unit="Wh/day">
      <input
        inputmode="numeric"
        value={now.fridge_watt_hours}
        on.change={saved.change(it => it.settings.fridge_watt_hours = value)}
      />
    </Field>
    <Field label="Full sun" unit="h/day">
      <input
        inputmode="decimal"
        value={now.sun_hours}
        on.change={saved.change(it => it.settings.sun_hours = value)}
      />
    </Field>
    <Field label="Controller max voltage" unit="V">
      <input
        inputmode="decimal"
        value={now.max_volts}
        on.change={saved.change(it => it.settings.max_volts = value)}
      />
    </Field>
    <Field label="Controller max current" unit="A">
      <input
        inputmode="decimal"
        value={now.max_amps}
        on.change={saved.change(it => it.settings.max_amps = value)}
      />
    </Field>
  </section>
}

pub view Field(label: Str, unit: Str, children: view()) {
  <label>{label} <span class="input">children() <span class="muted">{unit}</span></span></label>
}
