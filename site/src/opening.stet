// Getting a customer's file onto the bench.
import browser
import widgets/toasts
import ./bench

// That's some 30,000 rows, which is several times the largest real board.
const most_megabytes = 2

pub action open_files(files: List<File>) {
  restart if running

  file = files.first() else return
  name = Files.name(file)
  if Files.size(file) > most_megabytes * 1_000_000 {
    return refuse(name, "It's over {most_megabytes} MB.")
  }

  bytes = await Files.read_bytes(file) else return refuse(name, "The browser couldn't read it.")
  text = decode(bytes)
  if text.has('\0') {
    return refuse(name, "It isn't text. If it's a spreadsheet, save it as CSV.")
  }

  if text.is_blank() { return refuse(name, "It's empty.") }

  bench.open(name, text)
  if files.size > 1 {
    toasts.show(
      "Only {name} was opened. To see two files as one, paste both.",
      kind: :warning,
      duration: 15s,
    )
  }
}

fn refuse(name: Str, reason: Str) {
  toasts.show("{name} wasn't opened. {reason}", kind: :error, duration: 15s)
}

// EasyEDA writes UTF-16, and Excel writes GBK on a Chinese computer and Latin-1 on a Western one.
fn decode(bytes: [u8]) -> Text {
  if bytes.utf8() is some(text) { return text }
  encoding = match bytes {
    [0xff, 0xfe, ..] => "utf-16le"
    [0xfe, 0xff, ..] => "utf-16be"
    else => "gb18030"
  }

  TextDecoder(encoding, fatal: true).decode(Uint8Array(bytes)) catch _ { Text.from_latin1(bytes) }
}
