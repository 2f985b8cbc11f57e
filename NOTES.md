# Notes

## Open questions
None.

## Rules that always hold
Who may do what:
- A visitor sees nothing of the campaign, but anyone may join, as a player.
- A player sees every session, character and timeline, though the lists leave out some of a disabled player's characters. They create characters, and sign them up.
- A game master does all that, and posts sessions. They also invite players and disable them, and so see email addresses.
- An admin does all that, gives out roles, and describes the world.

The two calendars:
- No sign-up puts a character in two places on one story day.
- No sign-up sends a character backward in story time as real evenings pass, whichever of the two sessions was signed up for first.
- No sign-up puts a person at two tables on one real evening, as a player or as a game master.
- No game master posts or moves a session to an evening on which they're already at a table.
- Whenever a change of dates leaves a character or a player somewhere that they can't be, it's flagged until it's mended.
- A change of dates is never refused for the players' sake. Nobody is dropped from a party, and no other session moves by itself.

Whose things are whose:
- Only a session's game master changes its dates or its description. Not even an admin can.
- Only someone who is now a game master or an admin can give their past session a new evening.
- Players sign up only their own characters, and only they can change them.
- Only its player or the session's game master takes a character out of a party.
- Only a session's game master can read their private notes on it.

The rest:
- No party is larger than its session has seats.
- A player can't create more than 200 characters, counting the retired.
- Nobody signs up for a session that's canceled, or whose evening has passed.
- A retired character can't be signed up, and a character can't retire with a session to come.
- A session can't be posted for, or moved to, an evening that has passed.
- Once a session has started, nobody but its game master takes a character out of it.
- Once its evening has come, a session with a recap keeps that evening and isn't canceled, even by an admin.
- A canceled session stays canceled.
- Disabling or enabling a player changes no party, date or flag.
- Once a session has been posted, the months keep their number and their lengths, so no story date shifts.

## Other rules
- An evening is a date in the world's time zone, which is UTC until an admin sets it. It has passed at midnight there. Two sessions on one date are on the same evening, whatever their hours.
- A session has started from the starting time that it has now, by the clock in that zone. If the clocks skip that time it starts as they jump, and if they repeat it, the first time round.
- A latecomer can sign up until midnight, and then can't withdraw. Retiring waits for the evening to pass.
- A session's first and last story days both count.
- Each session is a place of its own, even if another has the same destination. So a sequel starts on the next story day.
- A session is shown as extended by the days that it has beyond its length when it was posted, however it got them.
- Travel takes no time. Game masters include it in a session's days.
- A player brings one character to a session, and a game master brings none to their own.
- A session's story days can be changed at any time, even after it's played. One that didn't take place can be moved to a new evening, with its party.
- A session with a recap can be moved or canceled once its game master has erased that, and the refusal says so. Its story days, starting time and description can change meanwhile. A blank recap counts as none.
- When two sessions clash in the story, the one on the later evening is flagged. If they're on the same evening, both are.
- A character has a flag for each session that's in their way, so three tables on one evening each name the other two. Game masters are trusted, so every clash is listed, however many there are.
- If a past session gets a new evening, a character who has retired in between keeps their seat and is flagged. That lasts until they're brought back or taken out, or the new evening has passed.
- A preview of new dates lists the flags that the session would then have or cause, whether or not they're there already. It doesn't say whether the dates will be refused.
- A flag counts as someone's own if they run the flagged session, or play the character and can still withdraw. Flags show in the app, and aren't mailed.
- A character who is flagged can still sign up for any session that fits with all of their others.
- A session's game master can take a character out at any time, even after it's played.
- A canceled session holds no evening and no story day. An admin can cancel anyone's that has no recap, in case its game master has left.
- A game master can publish a recap from the session's evening on. Everyone can read it.
- A game master who is made a player again keeps the sessions that they've posted, and can still move one whose evening hasn't passed.
- While a player is disabled, their characters who are in no session are left off the Characters screen and the world's timeline. Canceled sessions don't count. The others are marked "player has left" on the Characters screen, and on the page of each session whose evening hasn't passed and that isn't canceled. They keep their seats until the game master takes them out.
- A character is never deleted. Their player can retire them, and bring them back.
- No allowed name, title or destination makes a screen scroll sideways. Long ones wrap, apart from the world's name and the user's own in the top bar, which are cut short.
- The world's timeline opens with the next session to be played in view, or the last if none is to come. It shows 60 days, or 30 on a narrow screen, until someone chooses otherwise.
