// Getting a customer's file onto the bench.
import browser
import ./bench
import ./messages { refuse, warn }
import ./text_files { check_limits, read_text }

pub action open_files(files: List<File>) {
  restart if running

  file = files.first() else return
  name = Files.name(file)
  text = await read_text(file) catch refusal { return refuse(name, :opened, refusal.reason) }
  bench.open(name, text)
  if files.size > 1 {
    warn("Only {name} was opened. To see two files as one, paste both.")
  }
}

// Returns false if the text was refused.
pub fn open_pasted(text: Str) -> Bool {
  name = "Pasted text"
  check_limits(text) catch refusal {
    refuse(name, :opened, refusal.reason)
    return false
  }

  bench.open(name, text)
  true
}
