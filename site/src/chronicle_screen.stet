// The sessions that have been played, to search and to sort by either calendar.
import locale
import extra/data_table { DataTable }
import ../../src/chronicle
import ../../src/world
import ./shell { Shell }

view ChronicleScreen() at "/chronicle" in Shell {
  live entries = await Server.chronicle.entries()
  live setting = await Server.world.setting()
  live columns = [
    data_table.column("title", "Session", cell_class: "wrap", also_shows: ["destination", "recap"]),
    data_table.column("evening", "Evening"),
    data_table.column("first_day", "Story days", searchable: false),
    data_table.column("game_master", "Game master", filter: true),
    data_table.column("party", "Party", sortable: false, cell_class: "wrap"),
  ]
  live table = data_table.table(@entries, entry => entry.id, @columns, default_sort: "-evening")

  <title>"Chronicle"</title>
  <hgroup>
    <h1>"The chronicle"</h1>
    <p>
      "Every session that has been played. Sort by story days to read it as the world lived it."
    </p>
  </hgroup>
  <DataTable table={@table} label="Played sessions" empty="No session has been played yet.">
    view cell(entry, field) {
      match field {
        "title" => <div class="entry">
          <a class="row-link" href="/sessions/{entry.id}">{entry.title}</a>
          <small class="muted">{entry.destination}</small>
          if not entry.recap.is_blank() { <p class="excerpt">{entry.recap}</p> }
        </div>
        "evening" => "{locale.date(entry.evening)}"
        "first_day" => <span class="story-days">
          {@setting.world.calendar.range_text(entry.first_day, entry.last_day)}
        </span>
        else => "{@table.cell_text(entry, field)}"
      }
    }
  </DataTable>
}
