// The forms that create and change a character.
import editing { Draft }
import widgets/dialog
import ../../src/characters { Profile }
import ./layout { Field, FormFooter, LongField }

pub view NewCharacterDialog(on.close) {
  var draft = Draft<Profile>.blank()

  <dialog.AlertDialog aria-label="A new character" on.close={on.close()}>
    <form
      edits={edit @draft}
      key={1}
      on.submit={
        _ = await Server.characters.create(form)
        on.close()
      }
    >
      <h2>"A new character"</h2>
      <ProfileFields profile={edit @draft}/>
      <FormFooter accept="Create" on.cancel={on.close()}/>
    </form>
  </dialog.AlertDialog>
}

pub view ProfileDialog(id: Text, profile: Profile, on.close) {
  var draft = Draft.of(profile)

  <dialog.AlertDialog aria-label="Edit your character" on.close={on.close()}>
    <form
      edits={edit @draft}
      key={id}
      on.submit={
        await Server.characters.update(id, form)
        on.close()
      }
    >
      <h2>"Edit your character"</h2>
      <ProfileFields profile={edit @draft}/>
      <FormFooter accept="Save" on.cancel={on.close()}/>
    </form>
  </dialog.AlertDialog>
}

view ProfileFields(edit profile: Draft<Profile>) {
  <Field label="Name" value={edit @profile.name} required autofocus autocomplete="off"/>
  <Field label="Calling" value={edit @profile.calling} placeholder="Half-elf ranger"/>
  <LongField label="About them" value={edit @profile.about}/>
}
