// One table of sizes as a CSV file.
import csv
import fields
import unicode
import ./cells { split }
import ./packages { Entry, Length, Link, Millimeters, key_of, length_limits, to_float }
import ./sheet { with_plain_line_ends }

pub const headings: List<Text> = ["Package", "Along X", "Along Y", "Same as", "Swapped"]

pub data BadLine { key line: Int, reason: Text }
pub BadLine is fields.Fields

// A file gives all of its lines, or none.
pub type Contents = entries(List<Entry>) | bad_lines(List<BadLine>) | other_headings

data Fault { reason: Text }

// The names come from customers' files, so they're written in a way that a spreadsheet won't run.
pub fn write_sizes(entries: [Entry]) -> Text {
  var writer = csv.Writer.for_people(',')
  writer.write_row(headings)
  for entry in entries {
    writer.write_row([
      entry.name,
      length_cell(entry.width),
      length_cell(entry.height),
      entry.link?.name else "",
      if entry.link?.is_swapped == true { "yes" } else { "" },
    ])
  }

  "\u{feff}{writer.take_text()}"
}

fn length_cell(length: Length?) -> Text { length.map(it => "{to_float(it)}") else "" }

pub fn read_sizes(text: Str) -> Contents { read_lines(with_plain_line_ends(text).lines()) }

fn read_lines(lines: [Str]) -> Contents {
  // Each line under the headings that isn't blank gives one package.
  claim if result is :entries(entries) {
    entries.size + 1 == lines.count(line => not is_blank(line))
  }

  claim if result is :bad_lines(bad_lines) { not bad_lines.is_empty() }

  var has_headings = false, first_lines = Map<Text, Int>()
  var entries = List<Entry>(), bad_lines = List<BadLine>()
  for index, line in lines {
    invariant Int(has_headings) + entries.size + bad_lines.size
      == lines[..index].count(it => not is_blank(it))

    if is_blank(line) { continue }
    cells = split(unicode.trim(line), :commas)
    if not has_headings {
      if not are_headings(cells else []) { return :other_headings }
      has_headings = true
      continue
    }

    entry = read_entry(cells, index + 1, edit first_lines) catch fault {
      bad_lines.push(BadLine { line: index + 1, reason: fault.reason })
      continue
    }

    entries.push(entry)
  }

  if not has_headings { return :other_headings }
  if bad_lines.is_empty() { :entries(entries) } else { :bad_lines(bad_lines) }
}

fn is_blank(line: Str) -> Bool { unicode.trim(line).is_empty() }

fn are_headings(cells: [Text]) -> Bool {
  cells.map(cell => cell.lower_ascii()) == headings.map(heading => heading.lower_ascii())
}

// `first_lines` has the line where each name was first seen, even if that line was bad.
fn read_entry(split_line: List<Text>?, line: Int, edit first_lines: Map<Text, Int>) -> Entry {
  cells = split_line else fail Fault { reason: "A quotation mark isn't closed." }
  name = read_name(cells.first() else "")
  first_line = copy first_lines.get_or_insert(key_of(name), line)
  [_, along_x, along_y, same_as, swapped] = cells
    else fail Fault { reason: "It has {cells.size.with_noun("cell", "cells")}, and needs five." }

  if name.is_empty() { fail Fault { reason: "Its package has no name." } }
  if first_line != line {
    fail Fault { reason: "“{name}” is already on line {first_line}." }
  }

  (width, height) = (read_length(along_x, "X"), read_length(along_y, "Y"))
  link = read_link(same_as, swapped)
  if link is not none and (width is not none or height is not none) {
    fail Fault { reason: "It has both a length and a link." }
  }

  Entry { name, width, height, link }
}

fn read_name(cell: Str) -> Text { unicode.trim(csv.unescape_formula(cell)) }

fn read_length(cell: Str, axis: Str) -> Length? {
  if cell.is_empty() { return none }
  if Millimeters.read(cell) is some(number) and Length.of(number) is some(length) { return length }
  fail Fault { reason: "Its length along {axis} is “{cell}”. {length_limits}" }
}

fn read_link(same_as: Str, swapped: Str) -> Link? {
  is_swapped = swapped.lower_ascii() == "yes"
  if not is_swapped and not swapped.is_empty() {
    fail Fault { reason: "Swapped is “{swapped}”, and has to be “yes” or blank." }
  }

  name = read_name(same_as)
  if not name.is_empty() { return Link { name, is_swapped } }
  if is_swapped {
    fail Fault { reason: "Swapped is “yes”, but it has no link." }
  }

  none
}
