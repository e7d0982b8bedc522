// Keeps several cells from being pasted into a field for one number. A field joins the lines that
// are pasted in it, so a column of 9 and 120 would be read as 9 120.
import browser
import widgets/toasts

// For the `on.paste` of an element that has fields for numbers in it. A drop or a touch keyboard's
// clipboard sends no paste, so it's for `on.beforeinput` too.
pub fn refuse_several_figures(event: TextEvent) {
  if not event.text.trim().bytes.any(byte => byte is '\n' | '\r' | '\t') { return }
  field = browser.event_of(event.handle)?.target?.as<Element>() else return
  if field.matches("[inputmode], [role='grid'] input") {
    event.prevent_default()
    toasts.show("That's several cells, and this field takes one figure.", kind: :error)
  }
}
