// One character, and their timeline.
import avatar { Avatar }
import ../../src/characters
import ../../src/flags
import ../../src/timelines
import ../../src/world
import ./character_forms { ProfileDialog }
import ./character_timeline { CharacterTimeline }
import ./shell { Shell }

view CharacterScreen(id: Text) at "/characters/{id}" in Shell {
  live sheet = await Server.characters.sheet(id)
  live sessions = await Server.timelines.of_character(id)
  live flags = await Server.flags.all()
  live setting = await Server.world.setting()
  live profile = @sheet.profile
  var is_editing = false

  <title>{@profile.name}</title>
  <header>
    <div class="portrait">
      <Avatar name={@profile.name}/>
      <hgroup>
        <h1>{@profile.name}</h1>
        <p>
          if not @profile.calling.is_blank() { "{@profile.calling} · " }
          "played by {@sheet.player} "
          if @sheet.is_retired { <span class="badge">"Retired"</span> }
        </p>
      </hgroup>
    </div>
    if @sheet.is_mine {
      <div class="row">
        <button on.click={@is_editing = true}>"Edit"</button>
        <button on.click={await Server.characters.set_retired(id, not @sheet.is_retired)}>
          if @sheet.is_retired { "Bring back" } else { "Retire" }
        </button>
      </div>
    }
  </header>
  if not @profile.about.is_blank() { <p class="prose-text">{@profile.about}</p> }
  <section>
    <h2>"Timeline"</h2>
    <CharacterTimeline
      sessions={@sessions}
      flags={@flags.filter(flag => flag.character_id == id)}
      calendar={@setting.world.calendar}
    />
  </section>
  if @is_editing {
    <ProfileDialog id={id} profile={@profile} on.close={@is_editing = false}/>
  }
}
