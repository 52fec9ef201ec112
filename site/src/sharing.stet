// Importing and exporting one table. `owner` is a customer's name, or none for the engineer.
import browser
import ./rules/size_file { BadLine, headings, read_sizes, write_sizes }
import ./rules/wording { table_name }
import ./library
import ./messages { announce, refuse, warn }
import ./text_files { read_text, save_text }

pub data Rejection { file_name: Text, bad_lines: List<BadLine> }

// The last file that had bad lines, until they've been read.
pub var rejection: Rejection? = none

pub fn dismiss() { @rejection = none }

pub action import_file(owner: Text?, file: File) {
  queue if running

  name = Files.name(file)
  text = await read_text(file) catch refusal { return refuse(name, :imported, refusal.reason) }
  match read_sizes(text) {
    :other_headings => refuse(name, :imported, "Its headings have to be {headings.join(",")}.")
    :bad_lines(bad_lines) => @rejection = Rejection { file_name: name, bad_lines }
    :entries(entries) => {
      replaced = library.import_entries(owner, entries)
        else return refuse(name, :imported, "Its customer has been deleted.")
      added = entries.size - replaced
      announce(
        "{name} was imported into {table_name(owner)}: {added.with_noun("line", "lines")} added, {replaced.with_commas()} replaced."
      )
    }
  }
}

pub fn export_file(owner: Text?) {
  text = write_sizes(library.entries_of(owner) else return)
  name = "{owner else "My"} package sizes.csv"

  // Several imports can make a table that's larger than one file may be.
  if save_text(name, text) is some(limit) {
    warn("{name} was saved, but has to be split before it's imported. {limit}")
  }
}
