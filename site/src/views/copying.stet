import widgets/toasts

// `what` begins the notice, as in "The link".
pub action copy_text(what: Text, text: Text) {
  queue if running

  if await Clipboard.write(text) {
    toasts.show("{what} is copied.", kind: :success)
  } else {
    toasts.show("This browser wouldn't copy it. Select it and copy it yourself.", kind: :error)
  }
}
