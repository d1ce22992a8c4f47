// Adding panels, and changing the one that's selected.
import icons { Icon }
import widgets/menus
import widgets/toasts
import ../rules/panel { Model, Rating, usual_rating }
import ../state/editing
import ./label_form { LabelForm }
import ./words

pub view PanelTools() {
  <menus.Menu>
    view label() { <Icon name={icons.plus}/> "Add panel" }
    for model in Model.all {
      <menus.MenuItem on.click={add(model)}>{describe(model)}</menus.MenuItem>
    }
  </menus.Menu>
  <EditLabel key={editing.selected_index else -1}/>
  <button class="ghost" disabled={editing.selected is none} on.click={turn()}>
    <Icon name={icons.rotate_cw}/>"Turn"
  </button>
  <button class="ghost" disabled={editing.selected is none} on.click={editing.remove_selected()}>
    <Icon name={icons.trash_2}/>"Remove"
  </button>
}

view EditLabel() {
  var is_open = false

  fn save(rating: Rating) {
    editing.relabel_selected(rating)
    @is_open = false
  }

  <button class="ghost" disabled={editing.selected is none} on.click={@is_open = true}>
    <Icon name={icons.tag}/>"Edit label"
  </button>
  if @is_open and editing.selected is some(chosen) {
    <LabelForm rating={chosen.rating} on.save={save(value)} on.close={@is_open = false}/>
  }
}

fn describe(model: Model) -> Text {
  power = words.watts(usual_rating(model).power())
  "{power}, {model.cell_count()} cells in {model.chain_count} chains"
}

fn add(model: Model) {
  if not editing.add_panel(model) {
    toasts.show("There's no room for that panel. Move or remove another.")
  }
}

pub fn turn() {
  if not editing.turn_selected() { toasts.show("There's no room to turn this panel.") }
}
