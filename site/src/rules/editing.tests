import ./packages { Dimensions }
import ./standard_packages { standard_entries }

table Spelling         | text: Str | package: Int {
  chip                 | "R0603"   | 0
  chip_in_lower_case   | "r0603"   | 0
  socket               | "USB"     | 1
  socket_in_lower_case | "usb"     | 1
  other_socket         | "USB-C"   | 2
}

type Step = width(Length?) | height(Length?) | same_as(Spelling, Bool) | swap | reset
type Model = lengths(Length?, Length?) | link(Int, Bool)

fn modeled_size(model: [Model], package: Int, links_left: Int = 3) -> Dimensions? {
  match model[package] {
    :lengths(width, height) => Dimensions { width: try width, height: try height }
    :link(other, is_swapped) => {
      if links_left == 0 { return none }
      size = try modeled_size(model, other, links_left: links_left - 1)
      if is_swapped { Dimensions { width: size.height, height: size.width } } else { size }
    }
  }
}

test "edits agree with a plain list of three packages" (edits: List<(Spelling, Step)>) {
  first: List<Model> = [:lengths(1.6, 0.8), :lengths(none, none), :lengths(none, none)]
  var edited = List<Entry>(), model = copy first
  for (spelling, step) in edits {
    apply(edit edited, standard_entries, spelling.text, match step {
      :width(length) => :width(length)
      :height(length) => :height(length)
      :same_as(other, is_swapped) => :same_as(Link { name: other.text, is_swapped })
      :swap => :swap
      :reset => :reset
    })

    size = modeled_size(model, spelling.package)
    before = model[spelling.package]
    (width, height) = if before is :lengths(x, y) { (x, y) } else { (size?.width, size?.height) }
    model[spelling.package] = match step {
      :width(length) => :lengths(length, height)
      :height(length) => :lengths(width, length)
      :same_as(other, is_swapped) => :link(other.package, is_swapped)
      :swap => if before is :link(other, was) {
        :link(other, not was)
      } else {
        :lengths(height, width)
      }
      :reset => first[spelling.package]
    }
  }

  found = SizeTable(standard_entries + edited)
  for spelling in Spelling.all {
    expect found.size_of(spelling.text) == modeled_size(model, spelling.package)
  }
}
