import browser
import widgets/toasts

pub action copy_text(text: Text) {
  queue if running

  if await Clipboard.write(text) {
    toasts.show("Copied, and ready to paste.", kind: :success)
  } else {
    toasts.show("This browser wouldn't copy it.", kind: :error)
  }
}
