// Everyone's characters, with the user's own at the top.
import avatar { Avatar }
import icons { Icon }
import extra/data_table { DataTable }
import ../../share/calendar { Calendar }
import ../../src/characters { ListedCharacter }
import ../../src/world
import ./board_sidebar { whereabouts }
import ./character_forms { NewCharacterDialog }
import ./left_behind { LeftMark, still_listed }
import ./shell { Shell }

view CharactersScreen() at "/characters" in Shell {
  live everyone = await Server.characters.list()
  live left_behind = await Server.characters.left_behind()
  live setting = await Server.world.setting()
  live left = Set.of(@left_behind)
  live mine = @everyone.filter(character => character.is_mine)
  var is_creating = false

  <title>"Characters"</title>
  <header>
    <h1>"Your characters"</h1>
    <button class="primary" on.click={@is_creating = true}>
      <Icon name={icons.plus}/>
      "New character"
    </button>
  </header>
  if @mine.is_empty() {
    <p class="empty">"You have no character yet. Create one, and then pick a session for them."</p>
  } else {
    <ul class="cards">
      for character in @mine {
        <CharacterCard character={character} calendar={@setting.world.calendar}/>
      }
    </ul>
  }
  <section>
    <h2>"Everyone in the world"</h2>
    <Roster
      everyone={still_listed(@everyone, @left)}
      left={@left}
      calendar={@setting.world.calendar}
    />
  </section>
  if @is_creating { <NewCharacterDialog on.close={@is_creating = false}/> }
}

view CharacterCard(character: ListedCharacter, calendar: Calendar) {
  <li class="card character-card">
    <Avatar name={character.name}/>
    <div>
      <h3><a class="cover-link" href="/characters/{character.id}">{character.name}</a></h3>
      <p class="muted">{character.calling}</p>
      <p class="whereabouts">{whereabouts(character, calendar)}</p>
    </div>
  </li>
}

view Roster(everyone: List<ListedCharacter>, left: Set<Text>, calendar: Calendar) {
  live columns = [
    data_table.column("name", "Name"),
    data_table.column("calling", "Calling"),
    data_table.column("player", "Player", filter: true),
    data_table.column("session_count", "Sessions", searchable: false),
    data_table.column("free_from", "Free from", searchable: false),
  ]
  live table = data_table.table(everyone, character => character.id, @columns, default_sort: "name")

  <DataTable table={@table} label="Characters" empty="Nobody has a character yet.">
    view cell(character, field) {
      match field {
        "name" => {
          <a class="row-link" href="/characters/{character.id}">{character.name}</a>
          if left.has(character.id) { <LeftMark/> }
        }
        "free_from" if character.is_retired => <span class="badge">"Retired"</span>
        "free_from" => "{character.free_from.map(day => calendar.day_text(day)) else "Any day"}"
        else => "{@table.cell_text(character, field)}"
      }
    }
  </DataTable>
}
