// The messages that appear after a file is opened, imported or saved.
import widgets/toasts

// Some of them run to several sentences.
const time_shown = 15s

pub fn announce(text: Str) { toasts.show(text, kind: :success, duration: time_shown) }

pub fn warn(text: Str) { toasts.show(text, kind: :warning, duration: time_shown) }

// What was to be done with a file.
pub type Purpose = opened | imported

pub fn refuse(file_name: Str, purpose: Purpose, reason: Str) {
  toasts.show("{file_name} wasn't {purpose.name}. {reason}", kind: :error, duration: time_shown)
}
