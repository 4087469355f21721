# Plates at the Edge

A circus show that maps the reach of your attention. Keep your eyes on the card at center stage. It turns over for 300 ms, just as one plate wobbles off to the side. Name the suit, and point to the plate.

Eight unscored trials tune the wobble to your eyes, unless you choose its size. Then come acts of sixteen, with an easy trick (one card) or a hard one (the odd one out of three). Trials vary in distance, direction and crowding, and paint a contour map for each trick on a dinner plate. Four acts fill in most of both maps, and a clear result often takes four to eight acts, or more. **Your map** says whether your reach shrinks, filters by crowding, compares two players, and saves a poster.

Play by pointer, touch or keyboard: 1 to 4 name a suit, the arrows and Enter pick a plate, and `?` lists the rest. Your trials stay in your browser, unless you send them. It's a toy and not an eye test, and its difficulty hasn't been tried on people.

    stet run --watch    # serves it at http://127.0.0.1:8080
    stet test --scripts # the page tests need Chromium, and the scripts Python too
    stet prove

It's written in Stet, whose pages are experimental. It has been run only in Chromium.

## Choosing the wobble

The size is locked from the first scored trial. Every scored trial in a logbook has the same wobble, which its maps, the headline, a match and its file all rely on, and choosing may never change or drop a trial. So from the first answer in Act 1, even one with the wrong suit, the control only shows the size. Pressing it says why, and that a new logbook or Start over allows another.

**Wobble**, on the show's screen, offers 36°, 26°, 19°, 14°, 10°, 7°, 5° and 3°. It shows the open logbook's size, or "Tuning" while the rehearsal is still finding one.

- It can't be used from a trial's start until its verdict or interruption. Choosing begins no trial, and keeps your place, with any verdict that's showing.
- A choice is saved at once, and goes into the logbook's file. If it can't be saved, the page says so and plays on.
- A chosen size replaces a borrowed one, and stays fixed through the rehearsal. After that it's lent and compared like a tuned one. Only Start over goes back to tuning.
- Choosing the size that's shown changes nothing, so a borrowed one stays borrowed. While it shows "Tuning", any size is a choice, even the one that the rehearsal has reached.
- Another tab that has the logbook open loses its unanswered trial. But a tab with changes that it couldn't save plays on from its own copy, at the size that it shows, so as not to drop them.

Two things always hold. When the control shows a size, the next trial tips by that size. Choosing never changes or drops an answered trial, and changes no other logbook.

## The headline

Once both tricks have tested six of the same regions, the page and the poster compare them, going by the trials in the chosen crowding.

- A trick **wins** a shared region if it caught the higher share of wobbles there, with no blending or rounding. With equal shares, neither does.
- A trick has a **clear lead** if it won more regions than the other, and the gap between the two counts, squared, is at least four times their sum. So 4 to 0 and 12 to 4 are clear, and 3 to 0 and 11 to 4 aren't.
- The headline is "The hard trick shrinks your reach" if one card has a clear lead, and its reach is also more than five points larger, by the two whole percents shown. It's "You reach further with the hard trick" if the same holds for three cards. Otherwise it's "No clear difference in reach so far".

The text under it gives both areas and both counts of regions won, and calls them a rough sketch until each map has 48 trials.

Trials can't settle this for certain. At any one look, about one show in twenty names a difference that's only luck, and a small real difference may never show. Every act ends with another look, so luck adds up, to about one show in seven over eight acts. And very unequal play can favor one player, in as many as one match in eight.

## Logbooks

Each player has a named logbook, with its own rehearsal, wobble and acts. Its name is on both screens and the poster, and pressing it lists the logbooks, to add, open, rename, delete or send.

- A browser holds one to twelve, in the order added. The first is "Player 1", and a save from before there were names opens as that one.
- A name has 1 to 20 characters once the spaces at its ends are trimmed. Characters are Unicode's code points, so some emoji count as several. No two names are equal, counting A to Z as a to z.
- A name reads in its own direction wherever it's shown, and moves no word around it. So it's shown without Unicode's controls that embed, override or isolate a direction, and with a space for any line break. It's saved as it was typed.
- Adding a logbook opens it. It tunes its own wobble, or borrows the open one's if that has finished rehearsing. A borrowed wobble stays fixed through the rehearsal, unless you choose another.
- Deleting needs a yes, and the only logbook can't be deleted. Deleting the open one opens the first that's left. Start over wipes only the open one, keeps its name, and tunes afresh. Its question names that logbook and gives its number of trials, whichever maps are on screen.
- Each tab has its own open logbook, and a page loads with the one that was last opened, in any tab. Opening another throws away an unanswered trial. So does deleting the open one in another tab, and the page says why. Changes to other logbooks never disturb a trial.
- A logbook's number of trials leaves out its rehearsal.
- If a saved logbook can't be read, the page says so, and the others are unharmed. It keeps its name and starts afresh, and playing on keeps a copy of the damaged text. A saved name that's damaged is shown as the first free "Player N".

**Comparing.** Your map can show one trick's maps from the open logbook and another, and the crowding, the figures and the poster follow those two. A fair match needs the same screen and viewing distance.

- If both have finished rehearsing and their wobbles differ, the headline is "Different wobbles can't be compared", with no areas and no regions won, and neither's reach is traced on the other's map.
- Otherwise, with fewer than six shared regions, it's "Too early to compare".
- Otherwise the rule above applies to the two players, and it's like "Ann reaches further than Ben", or else "No clear difference in reach so far".

**Sending.** The open logbook can be saved as a file. Opening such a file adds a new logbook and opens it, and asks for another name if its own is taken. A file is refused whole, with the reason, if it isn't a logbook, if storage has no room for it, or if play couldn't have produced its trials: mixed wobbles, a rehearsal trial among the scored ones, tricks out of order, or scored trials before the rehearsal's end.

Two things always hold. A trial joins only the logbook that it was played for, and nothing done to one logbook changes another. One logbook is said to reach further only when both have the same wobble, and the winner is the same whichever is open.

## The rules, and how they're checked

Two limits apply to the whole table.

- **What's saved is only tested.** The proofs are about the logbooks as one tab has them in memory, and about where in storage it may write. That the right trials are written and read back is only tested, and so is all that involves two tabs.
- **What you see and press is only tested.** The proofs say which plates, cards and regions the page asks to have painted. The pixels, the figures on the page, and what each button or key passes on are only tested.

The *flash* is the 300 ms in which the cards are face up and the plate wobbles. The *verdict* is what's shown once you've given both answers.

| Rule | Proved | Only tested |
|-|-|-|
| Exactly one plate wobbles in each scored trial. | The trial's plate is painted with its wobble in each frame of the flash. Until the verdict, no other plate leans, and that one leans only in the flash. A trial can't be scored unless it has had at least three frames of flash. | How far the plate tips, and that some frames show at least half of that each way. That the canvas shows one plate tipping, at each crowding, and at the right angle for all eight sizes of wobble. That a trial isn't scored if its plate or its cards were out of sight. |
| The cards show for 300 ms. | The trial's cards are painted face up during the flash, and at no other time until the verdict. However the frames fall, a trial that reaches its questions showed them for at least 300 ms, and under 400. They then lie face down for 200 ms, by the trial's own clock. | That this clock is given the real gaps between frames, that the canvas shows those times, and that the wait before the flash varies. |
| A stall throws a trial away, and a steady screen doesn't. | A gap between frames throws a trial away just when it's over 100 ms in the flash, or over 500 ms around it. That trial can't come back. If no gap is over 100 ms and the page doesn't interrupt it, the questions are under 100 ms late, and any two answers complete the trial. | That a hidden tab, a slow screen, the help and leaving the stage each end a trial. |
| A trial is on the map only if the central symbol was right. | A region's catches and misses are exactly its trials that had the right suit, leaving out the rehearsal. Every hand of cards has just one right answer. A finished trial holds the two answers that it was given. | That the answers you press are the ones recorded, that each button lies over its plate, and that each map is given its own trick's trials. |
| New trials favor the least certain regions. | After the rehearsal, ten of the 24 regions are drawn by lot, and the trial goes to the one that its trick's map is least sure of. A blank region always comes first, so until ten are tested, every trial is at a blank one. Tested regions go by the variance of their catch rate. So fewer trials at the same rate never make one seem surer, and nor does a more even split of as many trials. | That the lots vary, and that the page plans from the saved logbook. |
| Untested regions stay blank. | Only the regions where a trial has counted are given a color or a contour line. | That a region's paint and lines stay inside its wedge, and that the rest of the plate stays bare. |
| The maps can be compared. | Every scored trial in a logbook has the same size of wobble. A logbook takes a trial just when it has the logbook's wobble and is the kind that's due: eight rehearsals, and then acts of sixteen that go easy, hard, hard, easy. The headline's reach is measured from just the regions that both tricks have tested, and never from fewer than six. | The two areas, and that they appear at six regions. That a trick which went no worse in any region never has the smaller reach. That each region gets the three crowdings in turn. Only the step that picks its least tried one is proved. |
| The headline waits for evidence. | Once the tricks are compared, the headline names a difference just when the same trick has both a clear lead and a reach that's more than five points larger, and otherwise says that there's no clear one. It never names one on a lead of three regions or fewer. Swapping the tricks' results swaps "shrinks" and "further". | The two areas that it goes by, the text under it, and that the page shows the chosen crowding's headline. How often made-up players are told of a difference, with and without a real one. |
| Your trials are kept. | Recording a trial never changes or drops an earlier one in memory. Starting over and deleting each need a yes, and only an answer records a trial. Nothing else saves but adding, renaming or opening a logbook, choosing a wobble, the sound switch, trying a failed save again, which changes no trial, and making or restoring a backup. | That an answer saves its own trial and changes nothing else, that a save reads back, as does one from before there were names, and that two tabs keep each other's trials. That waiting changes are saved once there's room, and that the warning gives the right reason. That a crash undoes no change of any kind, and that an old backup undoes none either. |
| Logbooks are kept apart. | An answer is recorded only in the logbook that was open as its trial began, and opening another ends the trial. Recording, renaming, wiping and deleting write only to that logbook's own part of local storage, and leave the others unchanged. Adding one writes nothing of another, except the name that the first already has. | That each button acts on the logbook that it names, and that Start over's question is about the one that it wipes. What happens when a logbook can't be read. That a refusal leaves storage as it was. That a backup holds, and puts back, only its own logbook. |
| There are one to twelve logbooks, each with its own name. | Adding is refused at twelve, and deleting never leaves none. A name is accepted just when it has 1 to 20 characters once trimmed, and differs from those that it's checked against. Names that are read from storage are made to differ. | That a name is checked against all the others, their order, and that typing sets off no shortcuts. |
| A borrowed wobble stays fixed. | Only a logbook that has finished rehearsing lends its wobble, and no trial changes a borrowed one. | That the dialog borrows from the open logbook, and that starting over tunes afresh. |
| A chosen wobble is the one that's played. | A logbook takes the size that it's given just when it has no scored trial and isn't already fixed at that size. Otherwise it's unchanged. Once a size is tuned, borrowed or chosen, each trial is planned with that size, and no trial changes it. | That the size you pick, by pointer, touch or key, is the one that the logbook is given. That the control shows it or "Tuning", and that the plate tips by it. That a choice is saved, reads back from storage and from a file, and is owned up to if it can't be saved. |
| Choosing harms no trial. | A choice changes no logbook's scored trials or place in the rehearsal. It writes only to its own logbook's part of local storage, and leaves the others unchanged. It begins no trial, and does nothing while the page counts one as under way. | That a trial counts as under way from its start until its verdict or interruption. That the tab first catches up with what other tabs have saved, that their unanswered trials end, and that the press that chooses sets off nothing else. |
| A match is fair. | Its headline follows the three rules under **Comparing**, going by the two logbooks' trials with the chosen trick and crowding. It names a winner only if every scored trial in both had the same wobble, and it's the same whichever is open. | The two areas that it goes by, that they appear at six regions, the text under it, and that the page passes on the logbooks and the trick that were chosen. |
| No name changes whose a figure seems to be. | Nothing. A name has a type of its own, which is set apart from the words around it in any string that it's put in. | Where the letters are drawn on the page and in its dialogs, with Hebrew and Arabic names, and with drawn ones that have every control of direction. The poster's lines and the list of rivals are checked by laying out the same text in the page. That a name is saved as it was typed. |
| A file holds only what play could produce. | A logbook that's read from a file has one wobble throughout, no rehearsal trial among the scored ones, and its tricks in order. It has no scored trial before its rehearsal's end. A file that was edited by hand can meet all of that, and still opens. | That a saved file reads back the same, and the reason that each refusal gives. |
| The page fits its window. | Nothing. | That in a sample of windows from 320 pixels wide up, with scrollbars that take up room, the whole ring fits and neither screen scrolls sideways, even with names of twenty Ws and Ms. In a narrow one, the table of regions scrolls inside its own box. That with each default font from 16 to 24 pixels nothing scrolls sideways, no control leaves the window, and the text grows. |

The page tests play as a person would, by reading the canvas. The maps' blending, contours and areas are only tested. It's proved that no note is played while the sound is off, and that the poster's maps and headline are given the right logbook's and trick's trials. That the poster's text is the page's, whole and unsqueezed, is only tested. The tunes and the poster's pixels aren't checked at all.

The proofs are about calls that return. Working out how sure a region is would overflow, and panic, once one region had about 96,000 catches and as many misses, which is far more than a browser can save. The claims on handlers and painting rely on Stet's experimental model of a page. One rule is also checked at run time: a save that mixes sizes of wobble isn't read, and the page says so.

## What else it decides

- **Reach** is the area where you catch at least half of the wobbles. Neighboring regions' rates blend into each other, whatever their numbers of trials, so one with mixed results can fall on either side of the line. That goes for one with just half caught, and even for a whole ring, so a reach of 0% can stand beside a bar that says 8 of 16. A plate that you always caught is inside it, and one that you never caught is outside. The headline compares the tricks using only the regions that both have tested, once there are six.
- The wrong plate and "I didn't see it" are both a miss where the wobble really was.
- A trial is thrown away if you leave it, or if the page stalls while it plays: for over 100 ms during the flash, or 500 ms around it. It's also thrown away if its plate or the cards are out of sight during the flash, as when the page is scrolled or pinched in, or a notice covers them.
- Trials are kept in local storage, which holds about 20,000 of them among all the logbooks. If a save fails, the page says so and plays on. The changes wait, and are saved as soon as deleting or starting over, in any tab, makes room, or else with that logbook's next save. A tab that's showing a trial waits for its questions first. If another tab has changed the logbook meanwhile, neither copy replaces the other, and the warning says so. Save as a file keeps the trials either way.
- A browser that's killed can lose the last minute of trials, however long the logbook is, and usually loses none. A browser can hold local storage back from the disk for much longer than that, so each change is also backed up in IndexedDB, and the page puts back what a crash took before it shows anything. It may then open on a logbook that was open earlier. It says so if it can't put trials back, or if a backup fails once the browser holds 500 trials, since fewer reach the disk in time without one. Clearing local storage alone looks like a crash, so to remove everything, clear all of the site's data.
- Storage has no lock. If two tabs save the same logbook within a few milliseconds, one trial can be lost. If both add one in that time, both are kept, even as a thirteenth.
- The poster is 1800 by 1260, and grows taller if long names need more lines.
- The acts go easy, hard, hard, easy, and then repeat, so that practice helps both tricks about equally.
- Motion is the thing being measured, so the plates spin even if the device asks for reduced motion.

## The code

In site/src, rules/ and map/ are plain functions, with most of the claims. rules/steady.stet, rules/exposure.stet, rules/doubts.stet and map/evidence.stet hold only proofs. paint/ draws on the canvases, with claims about what it paints. views/ has the markup, shelf.stet keeps the logbooks in local storage, backups.stet keeps their backups, show.stet has the rest of the state, and app.stet has the claims that cover every handler. The scripts in test/ open the built site in Chromium, for the scrollbars, the default font, the poster's text, where letters are drawn, the storage quota and a killed browser, which the page tests can't see. slow/long_session.py plays for minutes before the kill, so it's run by hand.

The tabs, dialogs, menu, popover, tooltips, toasts, shortcuts, icons, file button and table are Stet's own parts. widgets/list_keys was left out, because it moves along a list, and the arrow keys here move across rings. The logbooks are a list of buttons with no columns, so extra/data_table isn't used there, and a plain select picks the rival, since its options need none of widgets/menus' markup. Wobble is a menu and not a select, since a select that has the focus takes the N that begins a trial. Notices about logbooks are in the page, since a toast would go away unread in a hidden tab, or cover a plate. Each logbook has keys of its own, which storage.slot can't give. The backups are plain files, since storage.records would read them all at every visit, and `:unsent` would need the old saves moved.
