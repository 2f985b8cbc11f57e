// Everyone's characters, with the user's own at the top.
import avatar { Avatar }
import icons { Icon }
import extra/data_table { DataTable }
import ../../src/characters { ListedCharacter }
import ./character_forms { NewCharacterDialog }
import ./shell { Shell }

view CharactersScreen() at "/characters" in Shell {
  live everyone = await Server.characters.list()
  live mine = @everyone.filter(character => character.is_mine)
  var is_creating = false

  <title>"Characters"</title>
  <header>
    <h1>"Your characters"</h1>
    <button class="primary" on.click={@is_creating = true}>
      <Icon name={icons.plus}/>
      "New character"
    </button>
  </header>
  if @mine.is_empty() {
    <p class="empty">"You have no character yet. Create one, and then pick a session for them."</p>
  } else {
    <ul class="cards">
      for character in @mine { <CharacterCard character={character}/> }
    </ul>
  }
  <section>
    <h2>"Everyone in the world"</h2>
    <Roster everyone={@everyone}/>
  </section>
  if @is_creating { <NewCharacterDialog on.close={@is_creating = false}/> }
}

view CharacterCard(character: ListedCharacter) {
  <li class="card character-card">
    <Avatar name={character.name}/>
    <div>
      <h3>{character.name}</h3>
      <p class="muted">{character.calling}</p>
    </div>
  </li>
}

view Roster(everyone: List<ListedCharacter>) {
  live columns = [
    data_table.column("name", "Name"),
    data_table.column("calling", "Calling"),
    data_table.column("player", "Player", filter: true),
  ]
  live table = data_table.table(everyone, character => character.id, @columns, default_sort: "name")

  <DataTable table={@table} label="Characters" empty="Nobody has a character yet."/>
}
