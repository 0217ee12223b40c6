# How Much Will It Hold

Throw a generous mug and the kiln gives you back a small one, because clay shrinks in every direction. This page is a drill that trains you to see the fired pot in the wet one.

It draws a wet pot, cut open, beside a hand, and asks one of four things: what it will hold, where it will be half full, how far to stretch it to reach a size, or what its twin will hold. Type, slide or drag your answer, and the pot is fired and filled with water. Pots come in kiln loads of ten. From the second load on, they exaggerate whatever you seem to misjudge.

- **Your eye** plots your misses against each feature, and reports your biases.
- **Notebook** has your typical miss on each shape and in each load, and a row for each pot.
- **Plan a pot** shows what a pot of your own will hold.

There's no server, and your answers stay in your browser. It's written in Stet, whose pages are experimental and have been tried mostly in Chromium.

    stet run --watch    # serves it at http://127.0.0.1:8080, and needs Node 22.15 or later
    stet prove          # proves the claims
    stet test           # runs the tests, some of them in Chromium
    stet release        # writes the site to site/dist

## The rules that it keeps

The proofs cover site/src/rules, for calls that return. What the page draws and says is only tested.

**Capacity comes from the inside profile, shrunk in all three dimensions.**
- Proved: a capacity is the volume of the inside profile, in slices of a millimetre, times the cube of what's left of each length, to the nearest millilitre. It's never more than the unshrunk pot's. The inside starts above the floor, and is at least a wall's thickness in from the outside.
- Proved: no whole millimetre divides the inside more evenly than the half-full line.
- Only tested: that the inside is no smaller than it should be, which is compared with a slow model and with cones and cylinders. So are the outside's curve, the best stretch, and the marking of answers.

**Each comparison pair differs in exactly one feature.**
- Proved: the two pots have the same form, and differ in just one of height, belly width, wall thickness and shrinkage. A saved pair is checked as it's loaded.
- Only tested: that the difference is large enough to matter.

**A bias is reported only after it has appeared on several different forms.**
- Proved: every bias names at least three different forms. On each, there's an answer among those fitted in which the feature stood out, and which missed by more than about 5% in the way that's reported.
- Only tested: turning answers into misses, the fit, and that real biases do get found. The tests play whole sessions as imaginary potters with known faults. The fit is statistics, so chance misses can still pass for a bias now and then, and a slight one can take several loads to show.

**Later pots exaggerate the feature that you misjudge.**
- Proved: a pot that's said to exaggerate one of the four features has at least 145% of its form's usual height, 130% of its belly, an 11 mm wall or 18% shrinkage, as the case may be.
- Only tested: choosing which feature to exaggerate, and naming it only once it's a reported bias.

It's also proved that no pot is marked twice, and that going on does nothing until the pot has been answered.

## What the brief left open

- Capacity is to the brim, and glaze takes no room. Shrinkage is from wet to fully fired, and the floor is as thick as the wall.
- "Several" forms is three, of the eight. A bias also has to be about 8% or more, stand clear of your scatter, and survive leaving out any two forms. One that's under a third of another feature's waits its turn.
- A wider belly swells the pot most where it's widest, and changes its neck and foot much less.
- A miss is the room that you saw against the room that there is. Within 5% is spot on, within 15% close, and beyond 30% fooled. The typical miss is the median.
- Beside the four features, the fit has two more things to report: a miss that's the same on every pot, and taper. Half-full lines count only toward taper, since shrinkage can't move that line.
- The last 40 answers are fitted, so a bias that you've cured goes away. The last 300 are kept.

## The code

site/src/rules has the geometry, the questions, the fit and the dealing, with no vars or views. site/src/session.stet holds the saved drill, and picture/ draws the pots. drill/, eye/, notebook/ and planner/ are the four screens.

The look, the tabs, the dialog and the table are Stet's own parts. Of the others, widgets/shortcuts was left because the drill needs no keys beyond Enter and the arrows, which its form already has. widgets/toasts was left because a verdict has to stay until it's been read. The plots are drawn by hand, as this copy of Stet has no part for charts.
