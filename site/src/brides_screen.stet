// The fitter's table of brides and their measurements.
import locale
import extra/data_table { DataTable, column }
import ../../src/brides { BrideRow }
import ./gown_parts { StageBadge }
import ./layout { Shell }

view BridesScreen() at "/brides" in Shell {
  live rows = await Server.brides.list()
  live columns = [
    column("name", "Bride"),
    column("wedding", "Wedding"),
    column("hem", "Hem (cm)"),
    column("waist", "Waist (cm)"),
    column("loves", "Gowns loved"),
    column("progress", "Status", filter: true),
    column("places", "Her gown", cell_class: "wrap", has_data: false),
  ]
  live table = data_table.table(@rows, bride => bride.id, @columns, default_sort: "wedding")

  <title>"Brides"</title>
  <main class="flow">
    <hgroup>
      <h1>"Brides"</h1>
      <p>"Everyone who has entered her details. Only fitters can see this."</p>
    </hgroup>
    <DataTable table={@table} label="Brides" empty="No bride has entered her details yet.">
      view cell(bride, field) {
        match field {
          "wedding" => "{locale.date(bride.wedding)}"
          "progress" => <Status bride={bride}/>
          "places" => <GownLinks bride={bride}/>
          else => "{@table.cell_text(bride, field)}"
        }
      }
    </DataTable>
  </main>
}

view Status(bride: BrideRow) {
  match bride.progress {
    :waiting => <span class="badge">"Waiting"</span>
    :invited => <StageBadge stage={:invited}/>
    :accepted => <StageBadge stage={:accepted}/>
    :married => <span class="badge">"Married"</span>
  }
}

view GownLinks(bride: BrideRow) {
  <span>
    for i, gown in bride.gowns {
      if i > 0 { ", " }
      <a href="/gowns/{gown.id}/sequence">{gown.name}</a>
    }
  </span>
}
