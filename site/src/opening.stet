// Getting a customer's file onto the bench.
import browser
import widgets/toasts
import ./rules/sheet { with_plain_line_ends }
import ./bench

// Few boards have 10,000 parts, and a file that's over these limits would freeze the page.
const most_megabytes = 2
const most_lines = 20_000

pub action open_files(files: List<File>) {
  restart if running

  file = files.first() else return
  name = Files.name(file)
  if not accept_size(name, Files.size(file)) { return }

  bytes = await Files.read_bytes(file) else return refuse(name, "The browser couldn't read it.")
  text = decode(bytes)
  if text.has('\0') {
    return refuse(name, "It isn't text. If it's a spreadsheet, save it as CSV.")
  }

  if text.is_blank() { return refuse(name, "It's empty.") }

  if open_text(name, text) and files.size > 1 {
    toasts.show(
      "Only {name} was opened. To see two files as one, paste both.",
      kind: :warning,
      duration: 15s,
    )
  }
}

// Returns false if the text was refused.
pub fn open_pasted(text: Str) -> Bool {
  name = "Pasted text"
  accept_size(name, text.size) and open_text(name, text)
}

fn accept_size(name: Str, byte_count: Int) -> Bool {
  if byte_count <= most_megabytes * 1_000_000 { return true }
  refuse(name, "It's over {most_megabytes} MB.")
  false
}

fn open_text(name: Str, text: Str) -> Bool {
  if with_plain_line_ends(text).lines().size > most_lines {
    refuse(name, "It has over {most_lines.with_commas()} lines.")
    return false
  }

  bench.open(name, text)
  true
}

fn refuse(name: Str, reason: Str) {
  toasts.show("{name} wasn't opened. {reason}", kind: :error, duration: 15s)
}

// EasyEDA writes UTF-16, and Excel writes GBK on a Chinese computer and Latin-1 on a Western one.
fn decode(bytes: [u8]) -> Text {
  if bytes.utf8() is some(text) { return text }
  encoding = match bytes {
    [0xff, 0xfe, ..] => "utf-16le"
    [0xfe, 0xff, ..] => "utf-16be"
    else => "gb18030"
  }

  TextDecoder(encoding, fatal: true).decode(Uint8Array(bytes)) catch _ { Text.from_latin1(bytes) }
}
