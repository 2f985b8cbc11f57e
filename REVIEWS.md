# Reviews

## 2027-01-09, of 06001b3
**No bug was found** that loses data, gives a wrong answer, or lets anyone see or change what isn't theirs.

### What was tried
- On the built server: visitors and players at routes that aren't theirs, a game master against an admin's invitation, 150 races of two swaps and a sign-up for one seat, an extension repeated before and after a kill, restarts with another ADMIN_EMAIL, and blank, odd and longest text.
- In scenes: dates, parties and the plan changing under the dialogs that swap, extend, move, accept and take out. Also lost replies, long outages, reloads with unsaved notes and recaps, and a session canceled or moved while its recap is typed.
- In Chromium: double clicks and double taps, the main screens at 360 pixels with the longest names, the story years 0 and 99,999, bad addresses, and other languages and time zones.
- At size: with 520 sessions and a player of 200 characters, the board opens in 2 s. With 12,000 characters, the world's timeline is the slowest screen tried, at 6.5 s.

### A blemish
Hal opens "Accept my moves…", Gia extends The Barrow by another day, and Hal presses Accept. He should be told once that his part of the plan has changed. He's told twice, by a toast and by a notice. Nothing moves, which is right.

### For the owner to decide
Each of these follows README.md or NOTES.md, and each was seen. The names are from TICKET.md's cases.
1. **Nobody can mend a played session whose game master has gone, if it has a recap.** Gia writes a recap of The Barrow, and is demoted. She can still extend it, adds 9,000 days, and is disabled. The admin can't change or cancel it, and Ann can't withdraw Wren, who is now away for 25 story years. The plan offers to put three sessions off until 437. The only way to undo it is to let Gia back in. Should an admin be able to cancel it, or take a character out?
2. **Enough clashes lock everyone out.** With five characters in all of 520 sessions, extending 200 of them to 9,999 days left each screen saying "Something went wrong.", including the one on which the dates could be mended. With 10 extended, the flags are 9.6 MB, and the board takes 4 s. Only a game master can bring this about. Should the list of flags have a limit?
3. **A disabled game master's sessions still take sign-ups, with no warning.** Once Hal is disabled, Cy can sign Moss up for The Tor, whose page just says "Run by hal". That holds Cy's evening and Moss's days until Cy withdraws or an admin cancels it. A disabled player's characters are marked. Should these sessions be too?
4. **A latecomer can't undo a wrong choice.** At 19:05 on The Tor's evening, Cy can sign Moss up with one click, and is then refused a withdrawal. A swap is refused from the starting time too, though the ticket offers one while sign-ups are open. That's the open question in NOTES.md.

## 2027-01-09, of 78ec788
A second look, at what the review above left out. **Two small bugs were found, both on the page.** None was found in the server's rules or its saved data.

### Bugs
Each was seen in Chromium, against the released server.
1. **A half-filled "Post a session" comes back with other story days, and no warning.** The last story day is 9 Seedtime 412. Gia opens the form, types a title, a destination and an evening, and keeps the first day that's offered, 10 Seedtime. She looks at the Timeline while Hal posts a session for 1–3 Highsun, and then presses Back.
   - The form should still say 10 Seedtime, as it does if she stays on it, or she should be told that it has changed.
   - All that she typed is back, with no notice, but the first day is now 4 Highsun. "Post it" saves that, 84 days late, unless she reads the dates again. A reload does the same. So can a date that she has partly chosen: with just the month picked, 21 Rains 1000 came back as 21 Rains 1001.
2. **Private notes can show on the signed-out screen.** Gia types in The Peak's notes on one device, and saves "The abbot is the lich" as its notes from a second. She presses "Save notes" on the first, is asked which to keep, and leaves that unanswered. She then changes her password on the second, which signs the first out.
   - The first should show only the sign-in form, since NOTES.md says that only a session's game master can read its notes.
   - The rest of the screen is hidden, but a notice appears under the form: "Private notes: This changed to “The abbot is the lich” while you were editing." It was still there 45 s later. Nothing shows without that refused save.

### Blemishes
- "Swap…" and the world's timeline put names in the order Zed, bryn, wren, Éowyn. The Characters screen has bryn, Éowyn, wren, Zed, which is what a player would expect of "by name".
- "Just played" ignores starting times. Of four sessions yesterday, posted for 23:00, 12:00, 09:00 and 06:00, it lists 06:00 first and leaves out 23:00.

### For the owner to decide
No written rule forbids these, and each was seen.
1. **A disabled admin's invitations still work.** Eve, an admin, invites a second address of hers as an admin, and is then disabled. She opens the link, which lasts a week, and is an admin again. Should disabling someone end the invitations that they've sent?
2. **A game master can let back in a player whom an admin has disabled.** The admin disables Ann, and Gia's call to enable her is accepted. NOTES.md only says that game masters invite players and disable them. Should an admin's ban hold?
3. **The plan's flags can close the Flags screen,** which is the only place to accept the plan. README.md warns of a reply of 89 MB, but it can be worse. With five characters in all of 520 sessions, the last 210 fixed and the first three extended to 9,999 days, that screen says only "Something went wrong." The board still opens. This goes with item 2 of the review above.

### What was tried
- Upgrades from 163d384, 562d042 and 36b4acc, with what only the older releases allowed, such as 231 characters and a recap on a session to come. Also going back, and a page left open across an upgrade.
- A journal that's cut short, emptied, damaged or missing, a missing folder with DATA_THERE set, and a second server on the same folder. The server refuses to start each time.
- Mail through a local SMTP relay: rejected and deferred addresses among good ones, an outage with a restart, odd addresses, and joining or resetting a password while invited or disabled.
- In Chromium and in scenes: Back and links under open dialogs, midnight under an open screen, another account at the same browser, markup in names, the real years 27, 9999 and 20277, story years of 1 and 39,960 days, searching and sorting the chronicle, and random steps by four people.
- A player's 32 largest previews, 16 at a time, which didn't slow anyone else.

Backups and the Dockerfile weren't tried, since `stet deploy docker` needs a tool that wasn't installed. Nor was a relay with TLS or a login.
