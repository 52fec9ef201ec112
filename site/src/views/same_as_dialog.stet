// Picking the package that another is the same as.
import widgets/combobox
import widgets/dialog
import ../rules/package_list { PackageLine, list_packages, search_packages }
import ../rules/packages { Link }
import ../rules/wording { package_detail }
import ../library

const most_offered = 50

pub view SameAsDialog(line: PackageLine, on.pick: Link, on.close) {
  var typed = ""
  var is_swapped = line.link?.is_swapped else false
  live known = list_packages([], library.tables)
  live matches = search_packages(@known, @typed, other_than: line.name)

  <dialog.Dialog aria-label="Same as" on.close={on.close()}>
    <div class="stack">
      <h2>"{line.name} is the same as…"</h2>
      <label><input type="checkbox" checked={edit @is_swapped}/>"With X and Y swapped"</label>
      <combobox.Combobox
        aria-label="Search for the other package"
        placeholder="Search for the other package"
        autofocus
        mode={:always_open}
        text={@typed}
        options={@matches.first_items(most_offered)}
        on.input={@typed = value}
        on.pick={on.pick(Link { name: value.name, is_swapped: @is_swapped })}
      >
        view row(package) {
          <span class="offer">
            <b>{package.name}</b><small>{package_detail(package, library.customer)}</small>
          </span>
        }
      </combobox.Combobox>
      if @matches.size > most_offered {
        <small>"These are the first {most_offered} of {@matches.size.with_commas()}."</small>
      }
      <footer><button type="button" on.click={on.close()}>"Cancel"</button></footer>
    </div>
  </dialog.Dialog>
}
