# Reviews

## 2027-01-08, at c410f79

**No bug found.**

### What I tried

I read the rules and the views, and drove the built page in Chromium, by touch at 390 by 800 and 360 by 640, and by mouse.

- **False starts:** in rounds 1 and 2, with seals fitted, added and left open, and with a change of direction. The question was left open through a reload, the end of the smoke, another tab's false start, and a frozen tab. The Record of round 1 never changed. Start the walk and Note a leak were in sight at both sizes.
- **Doing it twice:** double taps on Clear, Record leak, Strike it out, Start the walk, Remove and Drop. A quick second tap never pressed what had come under it.
- **Saved work:** a sheet from the last release, opened during sealing. Full storage, which gives a warning. A browser that was killed with a leak not yet in its local storage, and reopened before or after the smoke ran out. The leak came back each time.
- **Size and odd text:** 60 places, with long, repeated and non-Latin names, walked, closed, printed, filed and started again. That printout has large gaps, and its drawing is split across two pages.

I didn't try other browsers, a real phone, audible sound, or two saves within milliseconds.

### For the owner to decide

I saw each of these. None is a bug by the spec, but each could hurt.

1. **Setting the clock back gives more smoke** (in README's Limits). With 0:10 left, I set it back a minute. The timer read 1:10, the last Clear was taken 40 seconds after the smoke should have gone, and the flue passed. Setting it back to before the lighting ends the round, which then reads "timed for 0:00" beside a Clear "0:03 after lighting". Should the sheet warn of a clock that has gone back?
2. **Go back after a false start forgets the warming.** Warm for 0:30, light, strike it out, press Go back and remove a place. The only way on is Start warming, and if he skips that, the Record says "Warmed for 0:00". Go back has always done this, but the ticket says both that he needn't warm again and that he can go back to change a place. Should the warming be kept?
3. **Smoke is lit isn't held by a seal that's typed but not added.** Type "Vent" during sealing, and strike the lighting out. The Light screen has no reminder, and he can light and walk without that seal. Start warming would have been held. Should this be?
4. **Two taps can do more than he meant.** A double tap on Leave till last puts off two stops. At 360 by 640, No access comes up under Start the walk, so a second tap 0.4 seconds later marks the hearth. Both are in sight, and can be put right.

I also tried two other limits that README.md names, and found no harm in them. A false start on an old sheet freed a seal that round 1 had left open, but the Record still named it. A leak at a new place on the fifth floor added 0:20 to the sample's running walk, which errs toward a warning.
