// Getting a customer's file onto the bench.
import browser
import widgets/toasts
import ./bench
import ./text_files { check_limits, read_text }

pub action open_files(files: List<File>) {
  restart if running

  file = files.first() else return
  name = Files.name(file)
  text = await read_text(file) catch refusal { return refuse(name, refusal.reason) }
  bench.open(name, text)
  if files.size > 1 {
    toasts.show(
      "Only {name} was opened. To see two files as one, paste both.",
      kind: :warning,
      duration: 15s,
    )
  }
}

// Returns false if the text was refused.
pub fn open_pasted(text: Str) -> Bool {
  name = "Pasted text"
  check_limits(text) catch refusal {
    refuse(name, refusal.reason)
    return false
  }

  bench.open(name, text)
  true
}

fn refuse(name: Str, reason: Str) {
  toasts.show("{name} wasn't opened. {reason}", kind: :error, duration: 15s)
}
