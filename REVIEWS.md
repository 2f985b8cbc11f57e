# Reviews

## 2027-01-09, of 06001b3
**No bug was found** that loses data, gives a wrong answer, or lets anyone see or change what isn't theirs.

### What was tried
- On the built server: visitors and players at routes that aren't theirs, a game master against an admin's invitation, 150 races of two swaps and a sign-up for one seat, an extension repeated before and after a kill, restarts with another ADMIN_EMAIL, and blank, odd and longest text.
- In scenes: dates, parties and the plan changing under the dialogs that swap, extend, move, accept and take out. Also lost replies, long outages, reloads with unsaved notes and recaps, and a session canceled or moved while its recap is typed.
- In Chromium: double clicks and double taps, the main screens at 360 pixels with the longest names, the story years 0 and 99,999, bad addresses, and other languages and time zones.
- At size: with 520 sessions and a player of 200 characters, the board opens in 2 s. With 12,000 characters, the world's timeline is the slowest screen tried, at 6.5 s.

### A blemish
Hal opens "Accept my moves…", Gia extends The Barrow by another day, and Hal presses Accept. He should be told once that his part of the plan has changed. He's told twice, by a toast and by a notice. Nothing moves, which is right.

### For the owner to decide
Each of these follows README.md or NOTES.md, and each was seen. The names are from TICKET.md's cases.
1. **Nobody can mend a played session whose game master has gone, if it has a recap.** Gia writes a recap of The Barrow, and is demoted. She can still extend it, adds 9,000 days, and is disabled. The admin can't change or cancel it, and Ann can't withdraw Wren, who is now away for 25 story years. The plan offers to put three sessions off until 437. The only way to undo it is to let Gia back in. Should an admin be able to cancel it, or take a character out?
2. **Enough clashes lock everyone out.** With five characters in all of 520 sessions, extending 200 of them to 9,999 days left each screen saying "Something went wrong.", including the one on which the dates could be mended. With 10 extended, the flags are 9.6 MB, and the board takes 4 s. Only a game master can bring this about. Should the list of flags have a limit?
3. **A disabled game master's sessions still take sign-ups, with no warning.** Once Hal is disabled, Cy can sign Moss up for The Tor, whose page just says "Run by hal". That holds Cy's evening and Moss's days until Cy withdraws or an admin cancels it. A disabled player's characters are marked. Should these sessions be too?
4. **A latecomer can't undo a wrong choice.** At 19:05 on The Tor's evening, Cy can sign Moss up with one click, and is then refused a withdrawal. A swap is refused from the starting time too, though the ticket offers one while sign-ups are open. That's the open question in NOTES.md.
