# Notes

## Rules that always hold
Who may do what:
- Anyone may join, as a player. A visitor sees nothing of the campaign, and nor does a screen that has been signed out, whether it was saved or typed.
- A player sees every session, character, timeline and recap, though the lists leave out some of a disabled player's characters. They create up to 200 characters, counting the retired. Nobody else can change those, sign them up or swap them.
- A game master does all that, and posts sessions. They also invite players and disable them, and so see email addresses.
- An admin does all that, gives out roles, and describes the world.
- Only a session's game master changes its dates or its description, fixes its days, writes its recap or reads their private notes on it. An admin can only cancel it, in case its game master has left.
- A game master who is made a player again keeps the sessions that they've posted, but can't give a past one a new evening.
- An invitation belongs to whoever sent it last, even if someone else has changed its role since. When they're disabled or given any lower role, each of theirs that's unused is deleted. Enabling or promoting them brings none back.
- Disabling or enabling someone changes no party, date or flag.

Parties:
- No sign-up puts a character in two places on one story day, or sends them backward in story time as real evenings pass, whichever of the two sessions was signed up for first.
- No sign-up puts a person at two tables on one real evening, as a player or as a game master.
- No party is larger than its session has seats.
- Nobody signs up for a session that's canceled, or whose evening has passed.
- A session's game master can take a character out at any time, even after it's played. Their player can withdraw or swap them until it starts, and nobody else ever can. So a latecomer can sign up until midnight, but can't undo it.
- A swap puts the chosen character in the seat of the one that was shown and changes nothing else, or it changes nothing at all. The seat is never free in between. Every rule for a sign-up holds for the newcomer, as if it were empty.
- A character is never deleted. Their player can retire them once the evening of their last session has passed, and can bring them back. A retired character can't be signed up.

Dates:
- No session is posted for, or moved to, an evening that has passed, or one on which its game master is already at a table.
- A change of dates is never refused for the players' sake. Nobody is dropped from a party, and no other session moves by itself. Wherever it leaves a character or a player somewhere that they can't be, that's flagged until it's mended.
- A recap can be written from its session's evening on. From then, a session that has one keeps its evening and isn't canceled, even by an admin, until its game master erases the recap, as the refusal says. A blank one counts as none.
- A canceled session stays canceled, and holds no evening and no story day.
- Once a session has been posted, the months keep their number and their lengths, so no story date shifts.
- The story days on a half-filled form change only when its game master changes them.

The plan:
- It goes through the sessions by evening, and puts each off until its party is back from their sessions on earlier evenings, at those sessions' planned days. Only a session's first day changes, and no further than its party needs.
- It never moves a session that has started or is fixed, or that would have to start after the year 99,999. Such a session still pushes later ones, and earlier ones are planned without regard to it.
- Accepting moves all of that person's planned sessions to exactly the days shown, or moves none. It changes nothing else.
- Once every game master has accepted, in any order and with nothing else changed, the plan is empty and the flags are just those that it said would be left.

## Other rules
The two calendars:
- An evening is a date in the world's time zone, which is UTC until an admin sets it. It has passed at midnight there. Two sessions on one date are on the same evening, whatever their hours.
- A session has started from the starting time that it has now, by the clock in that zone. If the clocks skip that time it starts as they jump, and if they repeat it, the first time round.
- A session's first and last story days both count. Each session is a place of its own, even if another has the same destination, so a sequel starts on the next story day.
- Travel takes no time. Game masters include it in a session's days.
- A session is shown as extended by the days that it has beyond its length when it was posted, however it got them.
- A session's story days and starting time can be changed even after it's played. One that didn't take place can be moved to a new evening, with its party.
- A player brings one character to a session, and a game master brings none to their own.

Flags:
- When two sessions clash in the story, the one on the later evening is flagged. If they're on the same evening, both are.
- A character has a flag for each session that's in their way, so three tables on one evening each name the other two. They can still sign up for any session that fits with all of their others.
- If a past session gets a new evening, a character who has retired in between keeps their seat and is flagged. That lasts until they're brought back or taken out, or the new evening has passed.
- A flag counts as someone's own if they run the flagged session, or play the character and can still withdraw. Flags show in the app, and aren't mailed.
- The count beside Flags is of the sessions that have a flag of the user's own, or that they run and the plan moves. Each counts once.
- A preview of new dates lists the flags that the session would then have or cause, whether or not they're there already. It also shows the whole plan as it would then be, if there would be one. It doesn't say whether the dates will be refused.

Mending them:
- A session's days aren't fixed until its game master says so, when posting or later. That only keeps it out of the plan, so they can still extend or move it, and it stays fixed if they do.
- Whoever runs sessions in the plan can accept their moves, even if they've been demoted. Nobody can accept for them, even while they're disabled. Until then, sign-ups, flags and timelines go by the saved dates.
- A confirmation of moves is out of date once its sessions, their evenings, or the days that they move from or to have changed. A new title doesn't matter, and nor does a change in which characters a move is for.
- "Start it then" offers a session's planned start. For a flagged one that isn't in the plan, it offers the first day on which the party is back by the saved dates.
- "Swap…" is beside a player's own character, flagged or not, for as long as they can swap. It lists their other characters who haven't retired, and isn't offered if there are none. One who can't come has the reason that a sign-up would give. The list stays as it was opened, and a refusal closes it.

The screens:
- A fresh "Post a session" offers the day after the last story day. From the first change to any field, the device keeps the whole form for that game master, even through a sign-out, until they post, cancel or discard it. It's erased after six months unopened.
- If someone is signed out under an open screen, it shows only the sign-in form, with no notice or toast. Their typing, and any unanswered question, is back if they sign in there again.
- While a player is disabled, their characters who are in no session are left off the Characters screen and the world's timeline. Canceled sessions don't count. The others are marked "player has left" on the Characters screen, and on the page of each session whose evening hasn't passed and that isn't canceled.
- Characters are listed by name as the Characters table has them, so capitals and accents don't count, and "Guard 2" is before "Guard 10". Flags go by their session first, the world's timeline has one's own characters first, and "Your characters" goes by when they were created.
- A refusal is shown once. A line that would give the same reason, in the list for signing up or under a form's story days, is blank until the refusal has gone.
- No allowed name, title or destination makes a screen scroll sideways. Long ones wrap, apart from the world's name and the user's own in the top bar, which are cut short.
- The world's timeline opens with the next session to be played in view, or the last if none is to come. It shows 60 days, or 30 on a narrow screen, until someone chooses otherwise. At 30 and 60 days, its "Every session" row shows each title in full, beside the bar if that's too short.
