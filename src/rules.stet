// The rules that every change has to follow, whichever mutation made it. If one is broken, nothing
// is saved. `stet prove` shows that no mutation can break one that has a `proved require`.
part of state

pub State is saved_state.Stored {
  keeps_members = true
  keeps_jobs = true
  staff_role = Role.game_master.rank()  // The lowest rank for an export that takes `Staff`.

  fn rules(before: State, after: State, edit tx: saved_state.Tx) {
    // A new table won't compile until it's listed here.
    State { world, names, characters, sessions } = after
    is_game_master = tx.role >= Role.game_master.rank()
    is_admin = tx.role >= Role.admin.rank()

    kept_world = tx.keeps_rule("only an admin changes the world", is_admin or world == before.world)
    proved require kept_world

    only_own_name = names.all_changes(before.names, (member_id, _, _) => member_id == tx.user_id)
    tx.guard_rule("only staff can set someone else's name", only_own_name or is_game_master)

    only_own_characters = characters.all_changes(before.characters, (_, was, now) => {
      now?.player_id == tx.user_id and (was is none or was?.player_id == tx.user_id)
    })

    kept_characters = tx.keeps_rule(
      "only its player makes or changes a character, and nobody deletes one",
      only_own_characters,
    )
    proved require kept_characters

    same_months = world.calendar.month_lengths() == before.world.calendar.month_lengths()
    kept_months = tx.keeps_rule(
      "once there's a session, the months keep their lengths",
      same_months or before.sessions.size() == 0,
    )
    proved require kept_months

    only_own_sessions = sessions.all_changes(before.sessions, (_, was, now) => match (was, now) {
      (_, none) => false
      (none, some(new)) => is_game_master and new.game_master_id == tx.user_id
      (some(saved), some(new)) =>
        saved.game_master_id == tx.user_id and new.game_master_id == tx.user_id
    })

    kept_sessions = tx.keeps_rule(
      "only a game master posts a session, only they change it, and nobody deletes one",
      only_own_sessions,
    )
    proved require kept_sessions

    evenings_are_free = sessions.all_changes(before.sessions, (id, was, now) => {
      session = now else return true
      evening = session.slot.evening
      was?.slot.evening == evening or after.other_table(session.game_master_id, evening, id) is none
    })

    kept_evenings =
      tx.keeps_rule("a session only goes where its game master is free", evenings_are_free)
    proved require kept_evenings
  }
}
