# Reviews

## 2027-01-09, of 8ebdea0

**No bug found.**

I read all the code, and played the built page in Chromium by pointer, touch and keys, taking each trial's plate, suit and angle from what was drawn. I tried:

- Choosing a wobble during the rehearsal, at its end, during a trial and from a second tab, and with a tab that was frozen or brought back by Back.
- Double presses on answers, sizes, Add and Delete, and keys behind the dialogs and the menu. Fourteen windows from 320 by 480 up, where a trial always had all 24 spots in sight.
- Storage that was full, blocked, damaged, or cleared by another tab. Saving a file, starting over and opening the file, which gave back the same trials.
- Files that were cut short, empty, binary, deeply nested, opened twice or oddly named. A shelf of 19,040 trials, where loading, the map and a match each took under 0.3 s.
- Made-up players with equal eyes, 200 shows at a time, also with one crowding, and with one player far ahead in acts. From 0% to 8% were told of a difference, which fits "about one in twenty".

### For the owner to decide

I saw each of these. README.md allows for the first five, at least in part, but each could hurt a player.

1. **A tab that once failed to save may never save again.** With storage full, play three trials. Make room, play one trial of that logbook in a second tab, and then two more in the first. The first tab saves none of its five, and a reload loses them. It does warn, but says "Storage may be full" when it isn't, and doesn't say that Save as a file would keep them. README.md's "that logbook's next save tries again" doesn't hold here.
2. **Making room doesn't save what's waiting.** With storage full, play three trials, delete another logbook, and reload. The three are lost, since nothing tries again until that logbook next changes. The warning stays up until the reload.
3. **The wobble can't be chosen after one answer in Act 1,** though the ticket sets no such limit. Even a wrong suit locks it, with both maps blank and the verdict saying "This trial doesn't count". README.md already asks about this.
4. **Two tabs that save at the same instant lose a trial, with no warning.** When a script answered one logbook in both, that happened six times in six. Adding a logbook in both made a thirteenth. One person can hardly do either.
5. **A ring with half caught can have no reach.** Catch one of two at each inner spot, and miss all the others. The page gives a reach of 0% beside "8 of 16", and its legend says that reach is "where you catch at least half".
6. **Start over doesn't say whose trials it wipes.** With Ann's and Ben's one-card maps on screen, it says "Both maps will be wiped". It wipes the open logbook, which spares Ben's map and takes Ann's three-card one.
7. **The copy of a damaged save is of little use.** A save of 64 trials that lacked its last five characters started afresh. The page offers no way to get the copy, and a second damaged save replaced it.

### What's called proved

In a scratch copy, `stet prove` still passed with four slips at once: every save wrote a blank logbook, every answer was recorded as "I didn't see it", choosing 3° gave 5°, and a size could be chosen while a trial waited for its answers. The program has none of them. README.md now says that those steps are only tested.

## 2027-01-09, second review, of a659cae

**Three bugs found.** I looked where the review above didn't, in the built page in Chromium 156. Its seven points still stand, since the code hasn't changed.

### Bugs, worst first

1. **A browser that's killed can lose many minutes of trials.**
   - *Input:* open a long logbook in a freshly started browser, and answer a trial about every five seconds for 340 seconds, which is 71 trials. Kill the browser with SIGKILL, and start it again on the same profile.
   - *Right:* at most the last minute's trials are gone, which is about 13. That's the limit that README.md gives, beside room for about 20,000 trials.
   - *Seen:* the longer the logbook, the more was lost, and the page said nothing before or after. A browser that was quit normally, after 19 trials on top of 8,000, lost none.

     | Trials at the start | Lost, of the 71 | Age of the oldest lost |
     |-|-|-|
     | 1,024 | 17 | 81 s |
     | 2,048 | 35 | 165 s |
     | 8,000 | 69 | 330 s |

2. **With two Hebrew or Arabic names, a match shows its figures beside the wrong player.**
   - *Input:* two logbooks at 14°, each with six acts and two one-card trials at every spot. The first caught the inner and middle rings, and the second only the inner. Name the first `דן` and the second `רות`, or `علي` and `مريم`. Open the first, and compare it with the second. Below, A is the first name and B the second.
   - *Right:* "…54% of the floor for A, and 20% for B. A did better in 8 regions, and B in 0." The names are allowed, and the logbooks' ticket has the text give both areas and both counts by name.
   - *Seen:* from left to right it reads "…54% of the floor for A, and 20% for A .B did better in 8 regions, and B in 0." So the loser's area stands beside the winner, and the winner's regions beside the loser. That was so at five widths from 320 to 1920, and on the saved poster. The headline is right. So is the text when a script reads it back, so look at a picture.

3. **With larger text, a narrow window scrolls sideways.** This one is small.
   - *Input:* set the browser's default font size to 24 pixels, and open the page at 390 by 664, with scrollbars that take up room.
   - *Right:* neither screen scrolls sideways. README.md says that the page fits its window, and the headline's ticket asks for that at any width from 320 up.
   - *Seen:* both screens scroll sideways by 16 pixels, and the help button is cut off. At 320 wide it's 86 pixels, or 21 with a font of 20. The ring's width still fits.

### For the owner to decide

1. **A match can favor whoever has played less.** I gave two made-up players the same eyes, catching 90%, 80% and 40% going outward, with 40 acts for one and 4 for the other. In 1,000 one-card matches, the newcomer "reaches further" 110 times, and the veteran once. That follows your rule, but it's twice README.md's "about one show in twenty", and nearly all one way. With 8 acts against 4, ten kinds of eyes gave about 7% at most.
2. **Luck adds up over a show.** One in twenty is for one look, but every act ends at the headline. Of 1,000 made-up players who were equally good at both tricks, 152 were told of a difference at some point in eight acts.
3. **A tab from before Wobble undoes a choice.** Leave the page of 1b672fd open, and choose 10° for a new logbook in today's. One trial of that logbook in the old tab puts it back to "Tuning", with no notice.
4. **A light high-contrast theme hides some things.** With forced colors, the Sound button, the legend's colors and the bars can't be seen. The trials, maps and counts still work.

### Tried, with nothing wrong

- Saves played in three earlier builds, a file from the last of them, and an old tab and a new one taking turns at one logbook.
- Real downloads opened again, with slashes, emoji, markup and invisible characters in the name. Files with a byte order mark or reformatted, which opened, and ones in UTF-16, doubled, nested or of 96 MB, which were refused.
- Shifted digits, the number pad, Caps Lock, Ctrl and Alt, and answering after a click outside the stage. Double presses on a suit that Next then covers, and whether one on See map or Start over could land on another button.
- Opening and deleting logbooks during a match, with its table open. That the tunes play, and stop when the sound is off.
- A processor slowed six times with 18,000 trials, where no trial was interrupted. Memory and the flash's length after many changes of screen.

Not tried: other browsers, a real phone and a screen reader.
