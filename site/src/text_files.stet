// Reading and saving text, with the same encodings and limits for placements and sizes.
import browser
import ./rules/sheet { with_plain_line_ends }

// Few boards have 10,000 parts, and a file that's over these limits would freeze the page.
const most_megabytes = 2
const most_lines = 20_000

pub data Refusal { reason: Text }

pub fn read_text(file: File) -> Text {
  check_size(Files.size(file))
  bytes = await Files.read_bytes(file) else fail Refusal { reason: "The browser couldn't read it." }
  text = decode(bytes)
  if text.has('\0') {
    fail Refusal { reason: "It isn't text. If it's a spreadsheet, save it as CSV." }
  }

  if text.is_blank() { fail Refusal { reason: "It's empty." } }
  check_lines(text)
  text
}

// Saves all of the text. If it's too much to read again, returns the limit that it passes, in
// words.
pub fn save_text(name: Str, text: Str) -> Text? {
  Files.download(File([text], name))
  check_limits(text) catch refusal { return refusal.reason }
  none
}

pub fn check_limits(text: Str) {
  check_size(text.size)
  check_lines(text)
}

fn check_size(byte_count: Int) {
  if byte_count > most_megabytes * 1_000_000 {
    fail Refusal { reason: "It's over {most_megabytes} MB." }
  }
}

fn check_lines(text: Str) {
  if with_plain_line_ends(text).lines().size > most_lines {
    fail Refusal { reason: "It has over {most_lines.with_commas()} lines." }
  }
}

// EasyEDA writes UTF-16, and Excel writes GBK on a Chinese computer and Latin-1 on a Western one.
fn decode(bytes: [u8]) -> Text {
  if bytes.utf8() is some(text) { return text }
  encoding = match bytes {
    [0xff, 0xfe, ..] => "utf-16le"
    [0xfe, 0xff, ..] => "utf-16be"
    else => "gb18030"
  }

  TextDecoder(encoding, fatal: true).decode(Uint8Array(bytes)) catch _ { Text.from_latin1(bytes) }
}
