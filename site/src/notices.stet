import widgets/toasts

// A red notice. It stays longer than the others, since it has a reason to read.
pub fn show_error(text: Str) { toasts.show(text, kind: :error, duration: 8s) }
