// A form for the figures on the back of a real panel.
import widgets/dialog
import ../rules/panel { Rating, Reading }
import ./settings_fields { Field }
import ./words

pub view LabelForm(rating: Rating, on.save: Rating, on.close) {
  var volts: Reading? = rating.volts
  var amps: Reading? = rating.amps
  var open_volts: Reading? = rating.open_volts
  var short_amps: Reading? = rating.short_amps

  live is_filled = [@volts, @amps, @open_volts, @short_amps].all(reading => reading is not none)
  live entered = rating_from(@volts, @amps, @open_volts, @short_amps)

  <dialog.Dialog aria-label="Panel's label" on.close={on.close()}>
    <form on.submit={if @entered is some(valid) { on.save(valid) }}>
      <h2>"Copy the panel's label"</h2>
      <div class="fields">
        <Field label="Working voltage, Vmp" unit="V">
          <input inputmode="decimal" value={edit @volts}/>
        </Field>
        <Field label="Working current, Imp" unit="A">
          <input inputmode="decimal" value={edit @amps}/>
        </Field>
        <Field label="Open circuit, Voc" unit="V">
          <input inputmode="decimal" value={edit @open_volts}/>
        </Field>
        <Field label="Short circuit, Isc" unit="A">
          <input inputmode="decimal" value={edit @short_amps}/>
        </Field>
      </div>
      <p role="status" class.danger={@entered is none}>
        if @entered is some(valid) {
          "That makes {words.watts(valid.power())} in full sun."
        } else if @is_filled {
          "Voc can't be below Vmp, and Isc can't be below Imp."
        } else {
          "Enter all four, each from 0.1 to 999.99, with at most two decimals."
        }
      </p>
      <footer>
        <button type="button" on.click={on.close()}>"Cancel"</button>
        <button class="primary" disabled={@entered is none}>"Save"</button>
      </footer>
    </form>
  </dialog.Dialog>
}

fn rating_from(vmp: Reading?, imp: Reading?, voc: Reading?, isc: Reading?) -> Rating? {
  (volts, amps, open_volts, short_amps) = (try vmp, try imp, try voc, try isc)
  if open_volts < volts or short_amps < amps { return none }
  Rating { volts, amps, open_volts, short_amps }
}
