# Reviews

## 2027-01-08, second review, at 04c28ea

**Two bugs, both small.** Neither changes a result or loses data.

### Bugs

1. **The File can't find a sheet by the number that's printed on it.**
   - Input: from the untouched sample, press Start a blank sheet, which is No. 0002. Add a place, test it, close it and start another blank sheet. In the File, search for `0002`, or for `No. 0002`.
   - Right answer: that sheet. The customer's copy and the File's own list both give its number as "No. 0002", so that's what a customer will quote.
   - What it did: "No results", for both. Only `2` finds it. In a File of 1,201 sheets, `0042` found nothing, and `42` filled the first page with other sheets. `No. 1100` found nothing either.
2. **The Record leaves out a leak's floor when two rooms' names differ only in capitals.**
   - Input: on a blank sheet, list Hearth on the ground floor, "Back bedroom" on the first and "Back Bedroom" on the second. Clear the first two, record a leak at the third, and close the sheet.
   - Right answer: "Smoke was seen at: Second floor Back Bedroom." README.md says that the sentences give the floor when places on different floors share a name. To a customer these are one name, and Note a leak ignores capitals too. With both typed alike, the floor is given.
   - What it did: "Smoke was seen at: Back Bedroom." and "Leak: Back Bedroom." Neither says which. The findings table and the drawing do show the floor.

### What I tried

I read the rules and the views, and drove the released page in Chromium, mostly where the first review hadn't.

- **The File:** 1,201 sheets put into its storage, then searched, sorted, opened, deleted and tested again. It stayed quick. A File that won't open, and storage that's blocked, each gave a warning.
- **The plan:** moving places by touch and by keyboard, even with a new name half typed. Blank names, a dozen odd times, fast typing with a second tab open, and Japanese input in the middle of a name.
- **The walk:** Enter held down on Clear, a double tap on Take back, and typing a leak's note as the smoke ran out. With stand-ins for the voice and the screen lock, the warning came after the call, and the lock was let go after the round.
- **The browser:** dark mode, a phone on its side, 320 by 568, plain HTTP, no network, and leaving mid-walk and coming Back.
- **The Record:** a second round on the next day, odd characters in the remarks, and a filed sheet with 70 lines of remarks printed on A4 and A5. Nothing was cut off.

I didn't try other browsers, a real phone or audible sound.

### For the owner to decide

I saw each of these. None is a bug by the spec, but each could hurt. The first review's four are still open.

1. **Enter records a leak before its floor is chosen.** In Note a leak, choose Somewhere else, type "Next door attic" and press Enter. The leak is recorded at once on the Ground floor, and neither it nor its floor can ever be changed. Should Enter move on to the floor, or the floor begin unchosen?
2. **With no signal, a reload loses the page.** An open page works offline, through to filing. But a reload in mid-walk gave the browser's error page, so he had no timer and no list of seals. The sheet was whole once the network came back. Should the page open offline, or README.md name this limit?
3. **A seal's times have no date.** With round 1 in the afternoon and round 2 the next morning, the Record says "Fitted 3:16 PM, removed 9:17 AM." That reads as backwards, or as a flue left sealed overnight, though the seals came out after each round. Should it give the dates, or each fitting?
4. **Two saves at once can lose a leak** (in README's Limits). Of two leaks recorded in two tabs within a millisecond, one was lost with no message. From 5 milliseconds apart, both were kept. With a spare tab open and a leak recorded just as the smoke ran out, none was lost in 30 tries, so one sweep is unlikely to meet this. Is the limit acceptable?
5. **When storage is full, its notice covers Note a leak** at 390 by 800, with Dismiss where that button was. One press clears it. Should it sit above the foot of the sheet?

## 2027-01-08, at c410f79

**No bug found.**

### What I tried

I read the rules and the views, and drove the built page in Chromium, by touch at 390 by 800 and 360 by 640, and by mouse.

- **False starts:** in rounds 1 and 2, with seals fitted, added and left open, and with a change of direction. The question was left open through a reload, the end of the smoke, another tab's false start, and a frozen tab. The Record of round 1 never changed. Start the walk and Note a leak were in sight at both sizes.
- **Doing it twice:** double taps on Clear, Record leak, Strike it out, Start the walk, Remove and Drop. A quick second tap never pressed what had come under it.
- **Saved work:** a sheet from the last release, opened during sealing. Full storage, which gives a warning. A browser that was killed with a leak not yet in its local storage, and reopened before or after the smoke ran out. The leak came back each time.
- **Size and odd text:** 60 places, with long, repeated and non-Latin names, walked, closed, printed, filed and started again. That printout has large gaps, and its drawing is split across two pages.

I didn't try other browsers, a real phone, audible sound, or two saves within milliseconds.

### For the owner to decide

I saw each of these. None is a bug by the spec, but each could hurt.

1. **Setting the clock back gives more smoke** (in README's Limits). With 0:10 left, I set it back a minute. The timer read 1:10, the last Clear was taken 40 seconds after the smoke should have gone, and the flue passed. Setting it back to before the lighting ends the round, which then reads "timed for 0:00" beside a Clear "0:03 after lighting". Should the sheet warn of a clock that has gone back?
2. **Go back after a false start forgets the warming.** Warm for 0:30, light, strike it out, press Go back and remove a place. The only way on is Start warming, and if he skips that, the Record says "Warmed for 0:00". Go back has always done this, but the ticket says both that he needn't warm again and that he can go back to change a place. Should the warming be kept?
3. **Smoke is lit isn't held by a seal that's typed but not added.** Type "Vent" during sealing, and strike the lighting out. The Light screen has no reminder, and he can light and walk without that seal. Start warming would have been held. Should this be?
4. **Two taps can do more than he meant.** A double tap on Leave till last puts off two stops. At 360 by 640, No access comes up under Start the walk, so a second tap 0.4 seconds later marks the hearth. Both are in sight, and can be put right.

I also tried two other limits that README.md names, and found no harm in them. A false start on an old sheet freed a seal that round 1 had left open, but the Record still named it. A leak at a new place on the fifth floor added 0:20 to the sample's running walk, which errs toward a warning.
