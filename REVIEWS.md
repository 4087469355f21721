# Reviews

## 2027-01-09, of 8ebdea0

**No bug found.**

I read all the code, and played the built page in Chromium by pointer, touch and keys, taking each trial's plate, suit and angle from what was drawn. I tried:

- Choosing a wobble during the rehearsal, at its end, during a trial and from a second tab, and with a tab that was frozen or brought back by Back.
- Double presses on answers, sizes, Add and Delete, and keys behind the dialogs and the menu. Fourteen windows from 320 by 480 up, where a trial always had all 24 spots in sight.
- Storage that was full, blocked, damaged, or cleared by another tab. Saving a file, starting over and opening the file, which gave back the same trials.
- Files that were cut short, empty, binary, deeply nested, opened twice or oddly named. A shelf of 19,040 trials, where loading, the map and a match each took under 0.3 s.
- Made-up players with equal eyes, 200 shows at a time, also with one crowding, and with one player far ahead in acts. From 0% to 8% were told of a difference, which fits "about one in twenty".

### For the owner to decide

I saw each of these. README.md allows for the first five, at least in part, but each could hurt a player.

1. **A tab that once failed to save may never save again.** With storage full, play three trials. Make room, play one trial of that logbook in a second tab, and then two more in the first. The first tab saves none of its five, and a reload loses them. It does warn, but says "Storage may be full" when it isn't, and doesn't say that Save as a file would keep them. README.md's "that logbook's next save tries again" doesn't hold here.
2. **Making room doesn't save what's waiting.** With storage full, play three trials, delete another logbook, and reload. The three are lost, since nothing tries again until that logbook next changes. The warning stays up until the reload.
3. **The wobble can't be chosen after one answer in Act 1,** though the ticket sets no such limit. Even a wrong suit locks it, with both maps blank and the verdict saying "This trial doesn't count". README.md already asks about this.
4. **Two tabs that save at the same instant lose a trial, with no warning.** When a script answered one logbook in both, that happened six times in six. Adding a logbook in both made a thirteenth. One person can hardly do either.
5. **A ring with half caught can have no reach.** Catch one of two at each inner spot, and miss all the others. The page gives a reach of 0% beside "8 of 16", and its legend says that reach is "where you catch at least half".
6. **Start over doesn't say whose trials it wipes.** With Ann's and Ben's one-card maps on screen, it says "Both maps will be wiped". It wipes the open logbook, which spares Ben's map and takes Ann's three-card one.
7. **The copy of a damaged save is of little use.** A save of 64 trials that lacked its last five characters started afresh. The page offers no way to get the copy, and a second damaged save replaced it.

### What's called proved

In a scratch copy, `stet prove` still passed with four slips at once: every save wrote a blank logbook, every answer was recorded as "I didn't see it", choosing 3° gave 5°, and a size could be chosen while a trial waited for its answers. The program has none of them. README.md now says that those steps are only tested.
