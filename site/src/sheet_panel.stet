// The table of the open shot's versions, and the download of the whole scene's.
import browser
import icons { Icon }
import extra/data_table { column }
import ./open_shot
import ./sheet { csv_of, row_of }
import ./store

// The rows stay in the order of the cards.
const headings = [
  ("name", "Version"),
  ("crop", "Crop"),
  ("corner", "Left, top"),
  ("scale", "Scale across, down"),
  ("picture", "Picture"),
  ("side_bars", "Bars left, right"),
  ("end_bars", "Bars top, bottom"),
  ("delivery", "Delivery"),
  ("stretch", "Stretch"),
  ("flags", "Flags"),
]

fn download() { Files.download(File([csv_of(store.scene)], "framing.csv")) }

pub view SheetPanel() {
  live columns = headings.map(((field, label)) => column(field, label, sortable: false))
  live table =
    data_table.table(open_shot.plans.map(row_of), row => "{row.id}", @columns, is_paged: false)

  <section class="panel sheet" aria-label="Delivery sheet">
    <header>
      <h2>"Delivery sheet"</h2>
      <p class="muted">"This is {open_shot.name}. The CSV has every shot."</p>
      <button on.click={download()}><Icon name={icons.download}/>"Download CSV"</button>
    </header>
    <data_table.Table table={@table} label="Every version's figures">
      view cell(row, field) {
        match field {
          "name" => <strong class="name version-{row.id}">{row.name}</strong>
          "flags" if row.flags.is_empty() => <span class="muted">"None"</span>
          "flags" => <span class="flags">{row.flags}</span>
          else => "{@table.cell_text(row, field)}"
        }
      }
    </data_table.Table>
  </section>
}
