// The title, and the buttons that act on the whole plan.
import icons { Icon }
import widgets/dialog
import widgets/menus
import ../rules/examples { Example }
import ../rules/planning { Plan }
import ../state/lessons
import ../state/saved
import ../state/viewing
import ./keys

pub view Masthead() {
  <header class="masthead">
    <hgroup>
      <h1>"Shade on Solar Panels"</h1>
      <p>"Paint a rope's shadow on the roof, and see which wiring still runs the fridge."</p>
    </hgroup>
    <menus.Menu>
      view label() { <Icon name={icons.sailboat}/> "Examples" }
      for example in Example.all {
        <menus.MenuItem on.click={load(example)}>{example.label}</menus.MenuItem>
      }
    </menus.Menu>
    <button class="ghost" disabled={not saved.can_undo} on.click={saved.step_back()}>
      <Icon name={icons.undo_2}/>"Undo"
    </button>
    <button class="ghost" disabled={not saved.can_redo} on.click={saved.step_forward()}>
      <Icon name={icons.redo_2}/>"Redo"
    </button>
    <button class="ghost wide-only" on.click={keys.open_help()}>
      <Icon name={icons.keyboard}/>"Keys"
    </button>
    if saved.is_unreadable {
      <p class="alert warning" role="alert">
        "Your saved plan couldn't be read, so this is an example, with its own fridge and limits."
      </p>
    }
  </header>
}

action load(example: Example) {
  skip if running

  if examples.is_own_work(saved.newest()) {
    is_agreed = await dialog.confirm(
      "Replace your panels and shade?",
      detail: "Undo can bring them back, but not after you leave or reload this page.",
      accept: "Replace",
      is_destructive: true,
    )
    if not is_agreed { return }
  }

  // The skipper's own fridge and limits stay, so an example can't quietly loosen a limit.
  saved.change(it => it = Plan { ..example.plan(), settings: it.settings })
  viewing.show_time(:noon)
  viewing.show_wiring(example.wiring)
  lessons.show(example)
}
