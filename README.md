# Plates at the Edge

A circus show that maps the reach of your attention. Keep your eyes on the card at center stage. It turns over for 300 ms, just as one plate wobbles off to the side. Name the suit, and point to the plate.

Eight unscored trials tune the wobble to your eyes. Then come acts of sixteen, with an easy trick (one card) or a hard one (the odd one out of three). Trials vary in distance, direction and crowding, and paint a contour map for each trick on a dinner plate. Two acts usually give a first comparison, and four fill in most of both maps. **Your map** shows how far your reach shrinks, filters by crowding, and saves a poster.

Play by pointer, touch or keyboard: 1 to 4 name a suit, the arrows and Enter pick a plate, and `?` lists the rest. Your trials stay in your browser. It's a toy and not an eye test, and its difficulty hasn't been tried on people.

    stet run --watch    # serves it at http://127.0.0.1:8080
    stet test           # the page tests need Chromium
    stet prove

It's written in Stet, whose pages are experimental. It has been run only in Chromium.

## The rules, and how they're checked

| Rule | Proved | Only tested |
|-|-|-|
| Exactly one plate wobbles in each scored trial. | During the flash, exactly one plate is marked as wobbling, and it's the main plate at the trial's spot. At other times in a trial, none is. A trial can't be scored unless it has had at least three frames of flash. | That the canvas draws those frames, and that each button lies over its plate. |
| A trial is on the map only if the central symbol was right. | A region's catches and misses are exactly its trials that had the right suit, leaving out the rehearsal. Every hand has just one right answer. | That the page passes on the answers that were given. |
| New trials favor the least certain regions. | From a shortlist, the region with the greatest doubt is picked, and a blank one always beats a tested one. | That doubt is the variance of the catch rate, and that each trial is picked this way from ten regions drawn by lot. |
| Untested regions stay blank. | There's terrain for just the regions where a trial has counted. | That a region's terrain stays inside its wedge, and that the rest of the plate stays bare. |
| The maps can be compared. | Every scored trial in a logbook has the same size of wobble. | That the canvas tips the plate accordingly. |

The smoothing, the contours, the areas and all the figures on the page are only tested. The page tests play as a person would, by reading the canvas's pixels. The sounds and the poster's contents aren't tested.

## What else it decides

- **Reach** is the area where you catch at least half of the wobbles. Neighboring regions blend into each other. The headline compares the tricks using only the regions that both have tested, once there are six.
- The wrong plate and "I didn't see it" are both a miss where the wobble really was.
- A trial is thrown away if you leave it, or if the page stalls while it plays: for over 100 ms during the flash, or 500 ms around it.
- The acts go easy, hard, hard, easy, and then repeat, so that practice helps both tricks about equally.
- Motion is the thing being measured, so the plates spin even if the device asks for reduced motion.

## The code

In site/src, rules/ and map/ are plain functions, with the claims. paint/ draws on the canvases, views/ has the markup, and show.stet has the state.

The tabs, dialogs, tooltips, toasts, shortcuts, icons and table are Stet's own parts. widgets/list_keys was left out, because it moves along a list, and the arrow keys here move across rings.
