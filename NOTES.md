# Notes

## Open questions
None.

## Rules that always hold
Who may do what:
- A visitor sees nothing of the campaign, but anyone may join, as a player.
- A signed-out screen shows nothing of the campaign, saved or typed, and least of all a game master's notes.
- A player sees every session, character and timeline, though the lists leave out some of a disabled player's characters. They create characters, and sign them up.
- A game master does all that, and posts sessions. They also invite players and disable them, and so see email addresses.
- An admin does all that, gives out roles, and describes the world.
- Nobody gets in by an invitation whose sender has since been disabled or demoted.

The two calendars:
- No sign-up puts a character in two places on one story day.
- No sign-up sends a character backward in story time as real evenings pass, whichever of the two sessions was signed up for first.
- No sign-up puts a person at two tables on one real evening, as a player or as a game master.
- No game master posts or moves a session to an evening on which they're already at a table.
- Whenever a change of dates leaves a character or a player somewhere that they can't be, it's flagged until it's mended.
- A change of dates is never refused for the players' sake. Nobody is dropped from a party, and no other session moves by itself.

The plan:
- It never moves a session that has started or is fixed, and moves no other further than its party needs.
- Accepting moves all of that person's planned sessions to exactly the days shown, or moves none. It changes nothing else.
- Once every game master has accepted, in any order and with nothing else changed, the plan is empty and the flags are just those that it said would be left.

Swaps:
- A swap puts the chosen character in the seat of the one that was shown, or changes nothing. The seat is never free in between.
- A swap changes no other seat, and no session's dates.
- Every rule for a sign-up holds for the newcomer, as if the player's seat were empty.

Whose things are whose:
- Only a session's game master changes its dates or its description, or whether its days are fixed. Not even an admin can.
- Only someone who is now a game master or an admin can give their past session a new evening.
- Players sign up only their own characters, and only they can change them.
- Only its player or the session's game master takes a character out of a party.
- Only a seat's player swaps its character. Not even the game master or an admin can.
- Only a session's game master can read their private notes on it.

The rest:
- No party is larger than its session has seats.
- A player can't create more than 200 characters, counting the retired.
- Nobody signs up for a session that's canceled, or whose evening has passed.
- A retired character can't be signed up, and a character can't retire with a session to come.
- A session can't be posted for, or moved to, an evening that has passed.
- Once a session has started, nobody but its game master takes a character out of it, even by a swap.
- Once its evening has come, a session with a recap keeps that evening and isn't canceled, even by an admin.
- A canceled session stays canceled.
- The story days on a half-filled form change only when its game master changes them.
- Disabling or enabling a player changes no party, date or flag.
- Once a session has been posted, the months keep their number and their lengths, so no story date shifts.

## Other rules
- An evening is a date in the world's time zone, which is UTC until an admin sets it. It has passed at midnight there. Two sessions on one date are on the same evening, whatever their hours.
- A session has started from the starting time that it has now, by the clock in that zone. If the clocks skip that time it starts as they jump, and if they repeat it, the first time round.
- A latecomer can sign up until midnight, and then can't withdraw or swap, since both close at the starting time. Retiring waits for the evening to pass.
- A fresh "Post a session" offers the day after the last story day. From the first change to any field, the device keeps the whole form for that game master, even through a sign-out, until they post, cancel or discard it. It's erased after six months unopened.
- A session's first and last story days both count.
- Each session is a place of its own, even if another has the same destination. So a sequel starts on the next story day.
- A session is shown as extended by the days that it has beyond its length when it was posted, however it got them.
- Travel takes no time. Game masters include it in a session's days.
- A player brings one character to a session, and a game master brings none to their own.
- A session's story days can be changed at any time, even after it's played. One that didn't take place can be moved to a new evening, with its party.
- A session with a recap can be moved or canceled once its game master has erased that, and the refusal says so. Its story days, starting time and description can change meanwhile. A blank recap counts as none.
- When two sessions clash in the story, the one on the later evening is flagged. If they're on the same evening, both are.
- A character has a flag for each session that's in their way, so three tables on one evening each name the other two. Game masters are trusted, so every clash is listed, however many there are.
- If a past session gets a new evening, a character who has retired in between keeps their seat and is flagged. That lasts until they're brought back or taken out, or the new evening has passed.
- A preview of new dates lists the flags that the session would then have or cause, whether or not they're there already. It also shows the whole plan as it would then be, if there would be one. It doesn't say whether the dates will be refused.
- A flag counts as someone's own if they run the flagged session, or play the character and can still withdraw. Flags show in the app, and aren't mailed.
- The count beside Flags is of the sessions that have a flag of the user's own, or that they run and the plan moves. Each counts once.
- The plan goes through the sessions by evening. If one starts before its characters are back from their sessions on earlier evenings, at those sessions' planned days, it's planned for the first day on which they all are. Only its first day changes, and never to an earlier one. Canceled sessions don't count.
- A session stays where it is if it has started, is fixed, or would have to start after the year 99,999. It still pushes later ones, and earlier ones are planned without regard to it.
- A session's days aren't fixed until its game master says so, when posting or later. That only keeps it out of the plan, so they can still extend or move it, and it stays fixed if they do.
- Whoever runs sessions in the plan can accept their moves, even if they've been demoted, and needn't wait for anyone. Nobody can accept for them, even while they're disabled. Sign-ups, flags and timelines go by the saved dates meanwhile.
- Accepting is refused unless the person's moves are still those in the confirmation: the same sessions, on the same evenings, from and to the same days. A new title doesn't matter, and nor does a change in which characters a move is for.
- "Start it then" offers a session's planned start. For a flagged one that isn't in the plan, it offers the first day on which the party is back by the saved dates.
- A character who is flagged can still sign up for any session that fits with all of their others.
- "Swap…" is beside a player's own character, flagged or not, until the session starts or is canceled. It lists their other characters who haven't retired, by name as the party is, and isn't offered if there are none. One who can't come has the reason that a sign-up would give. So a player who is at another table that evening can't swap anyone in.
- A swap is refused if the session's evening or story days aren't those on the list, if the character to be replaced no longer has the seat, or if the newcomer is that same character. A new title or starting time doesn't matter. The list stays as it was opened, and a refusal closes it.
- A session's game master can take a character out at any time, even after it's played.
- A canceled session holds no evening and no story day. An admin can cancel anyone's that has no recap, in case its game master has left.
- A game master can publish a recap from the session's evening on. Everyone can read it.
- A game master who is made a player again keeps the sessions that they've posted, and can still move one whose evening hasn't passed.
- If someone is signed out under an open screen, it shows only the sign-in form, with no notice or toast. Their typing, and any unanswered question, is back if they sign in there again.
- An invitation belongs to whoever sent it last, even if someone else has changed its role since. When they're disabled or given any lower role, each of theirs that's unused is deleted, as it would be from People. Enabling or promoting them brings none back.
- While a player is disabled, their characters who are in no session are left off the Characters screen and the world's timeline. Canceled sessions don't count. The others are marked "player has left" on the Characters screen, and on the page of each session whose evening hasn't passed and that isn't canceled. They keep their seats until the game master takes them out.
- Characters are listed by name as the Characters table has them, so capitals and accents don't count, and "Guard 2" is before "Guard 10". Flags go by their session first, and the world's timeline has one's own characters first. Under "Your characters" they're in the order that they were created.
- A character is never deleted. Their player can retire them, and bring them back.
- A refusal is shown once. A line that would give the same reason, in the list for signing up or under a form's story days, is blank until the refusal has gone.
- No allowed name, title or destination makes a screen scroll sideways. Long ones wrap, apart from the world's name and the user's own in the top bar, which are cut short.
- The world's timeline opens with the next session to be played in view, or the last if none is to come. It shows 60 days, or 30 on a narrow screen, until someone chooses otherwise.
- At 30 and 60 days, its "Every session" row shows each title in full, beside the bar if that's too short.
