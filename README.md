# Plates at the Edge

This is a circus show that maps the reach of your attention. You keep your eyes on a card at center stage, while one spinning plate wobbles off to the side. Then you name the card's suit, and point to the plate. Trial by trial, the page paints a map of where you notice trouble, and shows whether that area shrinks when the card trick gets harder.

It's a toy and not an eye test. Your trials stay in your browser, unless you send them.

## Your first map

The page is written in Stet. Run this in the project's folder, and open http://127.0.0.1:8080.

    stet run --watch

1. Press **Begin**, and look at the gold dot. The card turns over for an instant, just as one plate wobbles.
2. Press the suit that you saw, and then the plate, or **I didn't see it**. The page gives its verdict, and **Next** begins another trial.
3. The first eight trials are a rehearsal, which finds a wobble that you can only just see. After the eighth, press **Continue**.
4. Press **Begin**, and play the sixteen trials of Act 1. Each one where you name the right suit paints a region of the one-card map.
5. Press **See map**. Blue is where you caught the wobbles, red is where you missed them, and white is untested. So long as you named one suit correctly, the page says:

   > **Your map is taking shape**
   >
   > To compare the tricks, 6 regions have to be tested with both. So far you have 0.

6. Press **On with the show** for Act 2, which has the hard trick. Four acts fill in most of both maps, and a clear result often takes four to eight acts, or more.

You can play by pointer, touch or keyboard. The keys 1 to 4 name a suit, the arrows and Enter pick a plate, N begins a trial, and `?` lists the rest.

## The rules

### Trials

- Exactly one plate wobbles in each trial. Trials vary in its distance, its direction and its *crowding*, which is how closely its neighbors stand.
- The easy *trick* shows one card. The hard one shows three, and asks for the odd one out.
- After a wait that varies comes the *flash*, the 300 ms in which the cards are face up and the plate wobbles. The cards then lie face down for 200 ms before the questions.
- The eight trials of the rehearsal aren't scored. The scored trials come in acts of sixteen, which go easy, hard, hard, easy, and then repeat, so that practice helps both tricks about equally.
- A trial is thrown away if you leave it, or if the page stalls for over 100 ms during the flash, or 500 ms around it. It's also thrown away if its plate or the cards are out of sight during the flash, as when the page is scrolled or pinched in, or a notice covers them.

### Maps

Each trick has a map of 24 *regions*, in three rings and eight directions. Your *reach* is the area where you catch at least half of the wobbles.

- A trial goes on the map only if you named the right suit. The wrong plate and "I didn't see it" are both a miss where the wobble really was.
- A region stays blank until a trial there has counted.
- Neighboring regions' catch rates blend into each other, whatever their numbers of trials. A plate that you always caught is inside your reach, and one that you never caught is outside.
- For each scored trial, ten regions are drawn by lot, and the trial goes to the one that its trick's map is least sure of. A blank region comes first, and tested ones go by the variance of their catch rate. Each region gets the three crowdings in turn.
- **Your map** can show just the trials with one crowding, and its headline and poster follow that choice. The poster is 1800 by 1260, and grows taller if long names need more lines.

### The headline

Two maps are compared once they've tested six of the same regions, and only in those regions.

- A map *wins* a region if it caught the higher share of wobbles there, with no blending or rounding. With equal shares, neither does.
- It has a *clear lead* if it won more regions than the other, and the gap between the two counts, squared, is at least four times their sum. So 4 to 0 and 12 to 4 are clear, and 3 to 0 and 11 to 4 aren't.
- It *reaches further* if it has a clear lead, and its reach is also more than five points larger, by the two whole percents shown.

The headline is "The hard trick shrinks your reach" if the one-card map reaches further, and "You reach further with the hard trick" if the three-card map does. Otherwise it's "No clear difference in reach so far". The text under it gives both areas and both counts of regions won, and calls them a rough sketch until each map has 48 trials.

### Logbooks

Each player has a *logbook*, which holds their rehearsal, their wobble and their acts. Its name is on both screens and the poster. Pressing the name lists the logbooks, to add, open, rename, delete or send.

- A trial joins only the logbook that it was played for, and nothing done to one logbook changes another.
- A browser holds one to twelve, in the order added. The first is "Player 1", and a save from before there were names opens as that one. A logbook's number of trials leaves out its rehearsal.
- A name has 1 to 20 characters once the spaces at its ends are trimmed. Characters are Unicode's code points, so some emoji count as several. No two names are equal, counting A to Z as a to z.
- A name reads in its own direction, and moves no word around it. So it's shown without Unicode's controls that embed, override or isolate a direction, and with a space for any line break. It's saved as it was typed.
- Adding a logbook opens it. Opening another logbook throws away an unanswered trial.
- Deleting needs a yes, and the only logbook can't be deleted. Deleting the open one opens the first that's left.
- **Start over** wipes the open logbook and keeps its name. It needs a yes to a question that names that logbook and gives its number of trials, whichever maps are on screen.

### The wobble's size

Every scored trial in a logbook has the same size of wobble, which its maps, its headline, its matches and its file all rely on. The size comes about in one of three ways.

- It's *tuned* by the rehearsal, unless you borrow or choose one. Only Start over goes back to tuning.
- It's *borrowed* if you ask for the open logbook's size as you add another. A logbook can lend its size once it has finished rehearsing.
- It's *chosen* with **Wobble**, on the show's screen, which offers 36°, 26°, 19°, 14°, 10°, 7°, 5° and 3°. A choice replaces a tuned or borrowed size.

A borrowed or chosen size stays fixed through the rehearsal, and is then lent and compared like a tuned one.

- Wobble shows the size that the next trial will tip by, or "Tuning" while the rehearsal is still finding one.
- It can't be used from a trial's start until its verdict or interruption.
- Choosing begins no trial, and never changes or drops an answered one. It keeps your place, with any verdict that's showing, and is saved at once.
- Choosing the size that's shown changes nothing, so a borrowed one stays borrowed. While Wobble shows "Tuning", any size is a choice, even the one that the rehearsal has reached.
- The first answer in Act 1 locks the size, even if it has the wrong suit. Pressing Wobble then says why, and that a new logbook or Start over allows another size.

### Matches

In a *match*, Your map shows one trick's maps from the open logbook and another, and its figures and poster follow those two. The winner is the same whichever is open.

- If both have finished rehearsing and their wobbles differ, the headline is "Different wobbles can't be compared". No areas or regions won are given, and neither's reach is traced on the other's map.
- Otherwise, with too few shared regions, it's "Too early to compare".
- Otherwise it goes by the same rule as for two tricks, and names the one who reaches further, as in "Ann reaches further than Ben".

### Files

**Save as a file** saves the open logbook, with its size of wobble and where that came from. Opening such a file adds a new logbook, and asks for another name if its own is taken.

A file is refused whole, with the reason, if it isn't a logbook, if storage has no room for it, or if play couldn't have produced its trials. That means mixed wobbles, a rehearsal trial among the scored ones, tricks out of order, or scored trials before the rehearsal's end.

### Saving

- Logbooks are kept in local storage. If a save fails, the page says why, points to Save as a file, and plays on.
- The unsaved changes wait, and are saved as soon as deleting or starting over makes room, in any tab, or else with that logbook's next save. A tab that's showing a trial waits for its questions first.
- Each change is also backed up in IndexedDB, since a browser can hold local storage back from the disk for many minutes. After a crash, the page puts back what was lost before it shows anything, and says so if it can't.
- The page warns of a backup that fails once the browser holds 500 trials. Fewer reach the disk in time without one.
- If a saved logbook can't be read, the page says so. That logbook keeps its name and starts afresh, and playing on keeps a copy of the damaged text. A save that mixes sizes of wobble counts as damaged.
- A saved name that's damaged is shown as the first free "Player N".

### Several tabs

- Each tab has its own open logbook, and a page loads with the one that was last opened, in any tab.
- A tab loses its unanswered trial if another tab changes that logbook, as by choosing a size, or deletes it. After a deletion, the page says why. A new name, or a change to another logbook, never disturbs a trial.
- But a tab with changes that it couldn't save plays on from its own copy, at the size that it shows. If another tab has changed the logbook meanwhile, neither copy replaces the other, and the warning says so.

### The window

The whole ring fits any window from 320 pixels wide up, and neither screen scrolls sideways. In a narrow window, the table of regions scrolls inside its own box. The text grows with the browser's default font.

## Known limits

What the maps can tell you:

- The difficulty hasn't been tried on people.
- At any one look, about one show in twenty names a difference that's only luck, and a small real difference may never show. Every act ends with another look, so luck adds up, to about one show in seven over eight acts.
- Very unequal play can favor whoever has played less, in as many as one match in eight.
- Because rates blend, a region with mixed results can fall on either side of the line, even with just half caught. So can a whole ring, and a reach of 0% can stand beside a bar that says 8 of 16.
- The stage's size isn't recorded, so trials from small and large windows share a map. A fair map or match needs the same screen, window and viewing distance.

What can be lost:

- Local storage holds about 20,000 trials among all the logbooks.
- A browser that's killed can lose the last minute of trials, however long the logbook is, and usually loses none. The page may then open on a logbook that was open earlier.
- Clearing local storage alone looks like a crash, so the logbooks come back. To remove them, clear all of the site's data.
- Storage has no lock. If two tabs save the same logbook within a few milliseconds, one trial can be lost. If both add a logbook in that time, both are kept, even as a thirteenth.
- A tab left open from an older version can undo a chosen wobble, and a logbook that's deleted there can come back.
- The page offers no way to get the copy of a damaged save, and a second damaged save replaces it.

Where it works:

- Stet's pages are experimental. This one has been run only in Chromium, and not on a real phone or with a screen reader.
- A light high-contrast theme hides the Sound button, the legend's colors and the bars.
- Motion is the thing being measured, so the plates spin even if the device asks for reduced motion.

## What's proved, and what's only tested

    stet prove           # proves the claims
    stet test --scripts  # the page tests need Chromium, and the scripts Python too

A proof covers every input, and a test only those that it tries. Each part below lists what's proved, and then names what you might take for proved but isn't. Two things are only tested throughout:

- **What's saved.** The proofs are about the logbooks as one tab has them in memory, and about where in storage it may write. Writing the right trials, reading them back, and all that involves two tabs are only tested.
- **What you see and press.** The proofs say which plates, cards and regions the page asks to have painted. The pixels, the words and figures on the page, and what each button or key passes on are only tested. The page tests play as a person would, by reading the canvas.

The tunes and the poster's pixels aren't checked at all. The proofs are about calls that return, and those on handlers and painting rely on Stet's experimental model of a page. Working out how sure a region is would overflow at about 96,000 catches and as many misses, which is far more than a browser can save.

### Trials

These are proved:

- The trial's plate is painted with its wobble in each frame of the flash. Until the verdict, no plate leans otherwise.
- Until the verdict, the trial's cards are face up just during the flash. Every hand has just one right answer.
- However the frames fall, a trial that's scored had a flash of at least three frames, which lasted at least 300 ms and under 400. The 200 ms after it go by the trial's own clock.
- A stall throws a trial away just when it's over the limit, and that trial can't come back.
- If no gap between frames is over 100 ms and the page doesn't interrupt, the questions are under 100 ms late. Any two answers then complete the trial, and it holds those two.
- A logbook takes a trial just when it has the logbook's wobble and is the kind that's due.
- No note is played while the sound is off.

It's only tested that the clock is given the real gaps between frames, that the wait varies, and that the plate tips by the right angle. So is ending a trial for a hidden tab, a slow screen, the help, leaving the stage or being out of sight.

### Maps

These are proved:

- A region's catches and misses are exactly its scored trials that had the right suit, and only a region that has some is given a color or a contour line.
- Each scored trial goes to the least certain of its ten regions, so until ten are tested, every trial is at a blank one.
- Fewer trials at the same rate never make a region seem surer, and nor does a more even split of as many trials.
- The step that picks a crowding picks one that the region has had least.
- The poster's maps and headline are given the right logbook's and trick's trials.

The blending, the contours and the areas are only tested, including that a map which went no worse in any region never has the smaller reach. So are the drawing of lots, the crowdings' turns, the trials that the page gives to each map and to the planner, and the poster's text.

### The headline and matches

These are proved:

- Reach is measured from just the shared regions, and never from fewer than six.
- Given the two areas, the headline follows its rules, for tricks and for matches. It never names a trick on a lead of three regions or fewer.
- Swapping the tricks' results swaps "shrinks" and "further", and swapping the players leaves the headline as it is.
- A match names a winner only if every scored trial in both logbooks had the same wobble.

It's only tested that the areas appear as soon as six regions are shared, and how often made-up players are told of a difference, with and without a real one.

### Logbooks

These are proved:

- Only an answer records a trial, and only in the logbook that was open as it began. Opening another ends the trial.
- Recording never changes or drops an earlier trial. Starting over and deleting each need a yes.
- Recording, choosing a size, renaming, wiping and deleting write only to that logbook's own keys, and leave the other logbooks unchanged. Adding one writes nothing of another, except the name that the first already has.
- Nothing else saves but opening a logbook, the sound switch, making or putting back a backup, and trying a failed save again, which changes no trial.
- Adding is refused at twelve, and deleting never leaves none.
- A name is accepted just when it has the right length and differs from those that it's checked against. Names that are read from storage are made to differ.

It's only tested that the logbooks keep their order, that a name is checked against all the others, and that typing one sets off no shortcuts. That names move no words is tested with Hebrew, Arabic and every control of direction. For the poster and the list of rivals, those tests lay out the same text in the page.

### The wobble's size

These are proved:

- Every scored trial in a logbook has the same size.
- Only a logbook that has finished rehearsing lends its size.
- Once a size is tuned, borrowed or chosen, each trial is planned with it, and no trial changes it.
- A logbook takes a choice just when it has no scored trial and isn't already fixed at that size. Otherwise it's unchanged.
- A choice changes no logbook's scored trials or place in the rehearsal. It begins no trial, and does nothing while the page counts one as under way.

It's only tested that a trial counts as under way from its start until its verdict or interruption, that the dialog borrows from the open logbook, and that starting over tunes afresh.

### Files, saving and the window

It's proved that a logbook that's read from a file has none of the four faults in its trials that are listed under **Files**. A file that was edited by hand can be free of them, and still opens. A save is checked for mixed wobbles each time that it's read.

The rest of **Files**, **Saving**, **Several tabs** and **The window** is only tested. The tests check that a refusal leaves storage as it was, that neither a crash nor an old backup undoes a change of any kind, and that a backup holds only its own logbook. They try a sample of windows, with scrollbars that take up room, names of twenty Ws and Ms, and each default font from 16 to 24 pixels.

## The code

The page is in site/src.

| Where | What's there |
|-|-|
| rules/ | Trials, logbooks, names and files are plain functions here, with most of the claims. steady.stet, exposure.stet and doubts.stet hold only proofs. |
| map/ | These plain functions make the contours, compare two maps and word the headline. evidence.stet holds only proofs. |
| storage/ | layout.stet has every logbook's keys, book.stet settles whose copy wins, and shelf.stet makes each change. backups.stet writes the backups, and recovery.stet undoes a crash. |
| onstage.stet, desk.stet, show.stet | The first holds the trial, the second holds the open logbook and hears other tabs, and the third runs the show. |
| paint/, views/ | These draw the canvases and the markup. |
| app.stet | It has the claims that cover every handler. |
| testing/ | These are the page tests' helpers. |

A `spec fn` may look like a copy of the code that it checks, and a test's figure like one of the page's constants. They're kept apart so that one slip can't change both.

The scripts in test/ open the built site in Chromium, for what the page tests can't see, such as scrollbars, a real quota and a killed browser. slow/long_session.py plays for minutes before its kill, so it's run by hand.

The tabs, dialogs, menu, popover, tooltips, toasts, shortcuts, icons, file button and table are Stet's own parts. These were left out:

- widgets/list_keys moves along a list, and the arrow keys here move across rings.
- extra/data_table isn't used for the logbooks, which are a list of buttons with no columns.
- widgets/menus isn't used for the rival, whose options need no markup. Wobble is a menu, since a select that has the focus takes the N that begins a trial.
- Toasts aren't used for notices about logbooks, since one would go away unread in a hidden tab, or cover a plate.
- storage.slot can't give each logbook keys of its own. For the backups, storage.records would read them all at every visit, and `:unsent` would need the old saves moved.
