// The rules that every change has to follow, whichever mutation made it. If one is broken, nothing
// is saved. `stet prove` shows that no mutation can break one.
part of state

pub State is saved_state.Stored {
  keeps_members = true
  keeps_jobs = true
  staff_role = Role.game_master.rank()  // The lowest rank for an export that takes `Staff`.

  fn rules(before: State, after: State, edit tx: saved_state.Tx) {
    // A new table won't compile until it's listed here.
    State { world, names, inviters, characters, sessions, sign_ups, notes } = after
    is_game_master = tx.role >= Role.game_master.rank()
    is_admin = tx.role >= Role.admin.rank()
    clock = world.clock(tx.now)
    today = clock.date

    // ## The world and its people

    kept_world = tx.keeps_rule("only an admin changes the world", is_admin or world == before.world)
    proved require kept_world

    same_months = world.calendar.month_lengths() == before.world.calendar.month_lengths()
    kept_months = tx.keeps_rule(
      "once there's a session, the months keep their lengths",
      same_months or before.sessions.size() == 0,
    )
    proved require kept_months

    only_own_name = names.all_changes(before.names, (member_id, _, _) => member_id == tx.user_id)
    kept_names =
      tx.keeps_rule("only staff can set someone else's name", only_own_name or is_game_master)
    proved require kept_names

    kept_inviters = tx.keeps_rule(
      "only staff send or end an invitation, and nobody sends one as someone else",
      inviters.all_changes(before.inviters, (_, _, now) => {
        is_game_master and (now is none or now == tx.user_id)
      }),
    )
    proved require kept_inviters

    kept_characters = tx.keeps_rule(
      "only its player makes or changes a character, and nobody deletes one",
      characters.all_changes(before.characters, (_, was, now) => {
        now?.player_id == tx.user_id and (was is none or was?.player_id == tx.user_id)
      }),
    )
    proved require kept_characters

    // Their other rows are a name, and at most one sign-up for each session.
    kept_count = tx.keeps_rule(
      "no player adds characters without end",
      characters.all_new_values(
        before.characters,
        character => character.player_id,
        player_id => characters.count_by(it => it.player, player_id) <= max_characters,
      ),
    )
    proved require kept_count

    kept_retiring = tx.keeps_rule(
      "a character only retires once they have no session to come",
      characters.all_changes(before.characters, (id, was, now) => {
        was?.is_retired != false or now?.is_retired != true or after.session_from(id, today) is none
      }),
    )
    proved require kept_retiring

    // ## Sessions

    kept_sessions = tx.keeps_rule(
      "only its game master posts or changes a session, though an admin may cancel it",
      sessions.all_changes(before.sessions, (_, was, now) => match (was, now) {
        (_, none) => false
        (none, some(new)) => is_game_master and new.game_master_id == tx.user_id
        (some(saved), some(new)) => (saved.game_master_id == tx.user_id
            and new.game_master_id == tx.user_id)
          or (is_admin and new == Session { ..saved, is_canceled: true })
      }),
    )
    proved require kept_sessions

    kept_board = tx.keeps_rule(
      "only a game master or an admin puts a session on the board, or puts one back",
      is_game_master or sessions.all_changes(before.sessions, (_, was, now) => {
        session = now else return true
        session.slot.evening < today or (was is some(saved) and today <= saved.slot.evening)
      }),
    )
    proved require kept_board

    kept_canceled = tx.keeps_rule(
      "a canceled session stays as it is",
      sessions.all_old_rows(before.sessions, session => not session.is_canceled),
    )
    proved require kept_canceled

    kept_evenings = tx.keeps_rule(
      "a session only goes where its game master is free",
      sessions.all_changes(before.sessions, (id, was, now) => {
        session = now else return true
        evening = session.slot.evening
        was?.slot.evening == evening
          or after.other_table(session.game_master_id, evening, id) is none
      }),
    )
    proved require kept_evenings

    kept_future = tx.keeps_rule(
      "no session is put on an evening that has passed",
      sessions.all_new_values(before.sessions, it => it.slot.evening, evening => today <= evening),
    )
    proved require kept_future

    kept_recaps = tx.keeps_rule(
      "a recap waits for its session's evening",
      sessions.all_changes(before.sessions, (_, was, now) => {
        session = now else return true
        if session.slot.evening <= today { return true }
        saved = was else return session.recap == ""

        // One that an earlier release saved ahead of its evening doesn't hold up its session.
        session.recap == saved.recap and (saved.recap.is_blank() or today < saved.slot.evening)
      }),
    )
    proved require kept_recaps

    kept_history = tx.keeps_rule(
      "once its evening has come, a session with a recap keeps that evening and isn't canceled",
      sessions.all_changes(before.sessions, (_, was, now) => {
        saved = was else return true
        saved.recap.is_blank()
          or today < saved.slot.evening
          or (now?.slot.evening == saved.slot.evening and now?.is_canceled == saved.is_canceled)
      }),
    )
    proved require kept_history

    kept_notes = tx.keeps_rule(
      "only its game master writes a session's notes",
      notes.all_changes(before.notes, (id, _, now) => {
        sessions.get(id)?.game_master_id == tx.user_id and (now is none or now?.owner == tx.user_id)
      }),
    )
    proved require kept_notes

    // ## Sign-ups

    kept_own_sign_ups = tx.keeps_rule(
      "players sign up only their own characters",
      sign_ups.all_changes(before.sign_ups, ((_, player_id), _, now) => {
        sign_up = now else return true
        player_id == tx.user_id and characters.get(sign_up.character_id)?.player_id == player_id
      }),
    )
    proved require kept_own_sign_ups

    kept_retired = tx.keeps_rule(
      "a retired character isn't signed up",
      sign_ups.all_new_values(
        before.sign_ups,
        sign_up => sign_up.character_id,
        id => characters.get(id)?.is_retired == false,
      ),
    )
    proved require kept_retired

    kept_story = tx.keeps_rule(
      "no sign-up puts a character in two places, or sends them backward",
      sign_ups.all_changes(before.sign_ups, ((id, _), _, now) => {
        sign_up = now else return true
        sessions.get(id) is some(session)
          and after.other_story(sign_up.character_id, session.slot, id) is none
      }),
    )
    proved require kept_story

    kept_tables = tx.keeps_rule(
      "no sign-up puts a person at two tables on one evening",
      sign_ups.all_changes(before.sign_ups, ((id, player_id), _, now) => {
        if now is none { return true }
        sessions.get(id) is some(session)
          and session.game_master_id != player_id
          and after.other_table(player_id, session.slot.evening, id) is none
      }),
    )
    proved require kept_tables

    kept_open = tx.keeps_rule(
      "nobody signs up for a session that's canceled or past",
      sign_ups.all_changes(before.sign_ups, ((id, _), _, now) => {
        if now is none { return true }
        sessions.get(id) is some(session)
          and not session.is_canceled
          and today <= session.slot.evening
      }),
    )
    proved require kept_open

    kept_leaving = tx.keeps_rule(
      "only its player or the game master takes a character out of a party",
      sign_ups.all_changes(before.sign_ups, ((id, player_id), _, now) => {
        now is not none or player_id == tx.user_id or sessions.get(id)?.game_master_id == tx.user_id
      }),
    )
    proved require kept_leaving

    kept_played = tx.keeps_rule(
      "once a session has started, only its game master takes a character out",
      sign_ups.all_changes(before.sign_ups, ((id, _), was, now) => {
        if was is none or was == now { return true }
        before.sessions.get(id) is some(session)
          and (session.game_master_id == tx.user_id or not session.has_started(clock))
      }),
    )
    proved require kept_played

    // A party can outgrow its table by a sign-up, or by losing seats.
    kept_seats = tx.keeps_rule(
      "no party is larger than its session has seats",
      sign_ups.all_changes(
        before.sign_ups,
        ((id, _), _, now) => now is none or after.seats_party(id),
      )
        and sessions.all_changes(before.sessions, (id, was, now) => {
          was is none or was?.posting.seats == now?.posting.seats or after.seats_party(id)
        }),
    )
    proved require kept_seats
  }

  // These are also tested of every row when a new release starts.
  fn invariants(before: State, after: State, edit checks: saved_state.Checks) {
    are_linked = after.sign_ups.all_changes(before.sign_ups, ((id, player_id), _, now) => {
      sign_up = now else return true
      after.sessions.has(id) and after.characters.get(sign_up.character_id)?.player_id == player_id
    })

    kept_links = checks.keeps_rule(
      "a sign-up is for a session that exists, and is kept under its character's player",
      are_linked,
    )
    proved require kept_links

    stay_linked = after.sessions.all_changes(before.sessions, (_, _, now) => now is not none)
      and after.characters.all_changes(before.characters, (_, was, now) => {
        was is none or was?.player_id == now?.player_id
      })

    kept_targets =
      checks.keeps_rule("no session goes, and a character keeps their player", stay_linked)
    proved require kept_targets

    // The prover doesn't get the two rules from `have_passed`, so this names them too.
    proved require if before.is_valid() and checks.have_passed() and are_linked and stay_linked {
      after.is_valid()
    }
  }
}

// Other proofs can rely on this, since every change keeps it true.
pub spec fn State.is_valid(self) -> Bool {
  every key: (Text, Text) {
    if @sign_ups.row(key) is some(sign_up) {
      @sessions.row(key.0) is not none and @characters.row(sign_up.character_id)?.player_id == key.1
    }
  }
}

pub proof fn new_state_is_valid() { claim State {}.is_valid() }

fn State.seats_party(self, session_id: Str) -> Bool {
  @sessions.get(session_id) is some(session)
    and @sign_ups.count_under(session_id) <= session.posting.seats
}
