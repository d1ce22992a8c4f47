// The lesson that comes with an example. There's at most one on screen.
import widgets/toasts
import ../rules/examples { Example }

pub action show(example: Example) {
  restart if running

  // Only a toast with a button goes when its action is stopped. style.css hides the blank one.
  _ = await toasts.show_with_button(example.lesson, "", duration: 9s)
}

pub fn hide() { show.stop() }
