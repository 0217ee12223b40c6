# How Much Will It Hold

Throw a generous mug and the kiln gives you back a small one, because clay shrinks in every direction. This page is a drill that trains you to see the fired pot in the wet one.

It draws a wet pot, cut open, beside a hand, and asks one of four things: what it will hold, where it will be half full, how far to stretch it to reach a size, or what its twin will hold. Type, slide or drag your answer, and the pot is fired and filled with water. Pots come in kiln loads of ten. From the second load on, they exaggerate whatever you seem to misjudge.

- **My clay**, under the drill, deals the pots in the clay that you throw.
- **Your eye** plots your misses against each feature, and reports your biases.
- **Notebook** has your typical miss on each shape and in each load, and a row for each pot.
- **Plan a pot** sizes a pot of your own to an order, such as a 12 oz mug, says what to throw, and keeps the plan under a name.

There's no server, and your answers and plans stay in your browser. It's written in Stet, whose pages are experimental and have been tried mostly in Chromium.

    stet run --watch    # serves it at http://127.0.0.1:8080, and needs Node 22.15 or later
    stet prove          # proves the claims
    stet test           # runs the tests, some of them in Chromium
    stet release        # writes the site to site/dist

## The rules that it keeps

The proofs are about the calculations in site/src/rules. These things are only tested, for every rule below:
- That a calculation finishes, without a panic.
- Handing your input to the calculations, saving their results, and all that the page draws and says.
- The curve of a pot's outside, and the *fit*, which estimates from your misses how much each feature misleads you. The prover can't follow a logarithm or a power.

A *form* is one of the eight shapes, such as a mug or a jug. Its *limits* are 60% to 170% of its usual height, and 70% to 150% of its usual belly. The proofs take these limits as the code gives them. The two proofs "of every screen" rest on Stet's experimental model of a page.

**Capacity comes from the inside profile, shrunk in all three dimensions.**
- Proved: a capacity is the volume of the inside profile, in slices of a millimetre, times the cube of what's left of each length, to the nearest millilitre. It's never more than the unshrunk pot's.
- Proved: the inside runs from the floor to the rim. Each slice is as wide as it can be while staying a wall's thickness from the outside, to the nearest tenth of a millimetre.
- Proved: no whole millimetre divides the inside more evenly than the half-full line.
- Proved: an answer is marked against what the asked pot holds, which is the twin of a pair, a stretched pot as you left it, or the part below your line. The miss is the nearest whole percentage, and the grades change after 5%, 15% and 30%.
- Only tested: that the outside leaves room for a hollow at all, and finding the best stretch.

**Each comparison pair differs in exactly one feature.**
- Proved: the two pots have the same form, and differ in just one of height, belly width, wall thickness and shrinkage. A dealt pair differs by at least 25% in height, 15% in belly, 4 mm of wall or 5 points of shrinkage.
- Only tested: that this changes what they hold by enough to matter.

**A bias is reported only after it has appeared on several different forms.**
- Proved: biases are found from just your last 40 answers, less any slips. A slip never makes, unmakes or resizes a bias, except by pushing an older answer out of the 40.
- Proved: a *slip* is a typed amount that's at least five times what the pot holds, or at most a fifth of it, in whole millilitres. A line or a stretch is never one.
- Proved: every bias names at least three different forms. On each of them, one of those answers missed by more than 5%, on the side that the bias would put it, on a pot where the feature stood out. A half-full line counts in this way only for taper, and a twin only for its one difference.
- Proved, if the fit's figures are right: a bias is about 8% or more, and stands clear of your scatter by 2.5 standard errors, or by 2 with any two forms left out. One feature's bias isn't reported while another feature's effect is over three times as large.
- Proved, in the same way: a bias is ruled out just when it's been tried on three forms or more, and the fit puts it under 8%, with one more condition for shrinkage, below. Counting those forms is only tested. The card then says "No steady bias", and it says "Too soon to say" of a larger effect that isn't reported.
- Proved, whichever clay is chosen: shrinkage is ruled out only if the counted answers that bear on it include clays at least 5 points apart. Those answers are capacities and stretches, in any clay, and pairs that differ in shrinkage, with both of their clays.
- Only tested: that a form is named only if its own answers show at least half of the effect. The proof alone would let one chance miss stand for a form.
- Only tested: measuring how far a feature stood out and which way, how much a miss counts in the fit, and that real biases do get found. The tests play whole sessions as imaginary potters with known faults.
- The fit is statistics, so chance misses can pass for a bias now and then, and a slight one can take several loads to show. Of 400 drills of 50 pots with no clay chosen, and answers that wander by about 15%, a potter with no fault is told of a bias at some point in 2%, and one who's 60% over on just two forms in 9%. One who ignores shrinkage is being told so at pot 40 in 90%.

**Later pots exaggerate the feature that you misjudge.**
- Proved: a pot that's labelled as exaggerating one of the four features has at least 145% of its form's usual height, 130% of its belly, an 11 mm wall or 18% shrinkage, as the case may be. One that's labelled as exaggerating taper is a half-full line on a tapering form, with a wall of at least 10 mm and at least 130% of its usual belly.
- Proved: the label only names a bias that's being reported as the pot is dealt. Labelled or not, a pot as it's first shown exaggerates only what the fit has you misjudging by about 8% or more, which a few chance misses can bring about. Nothing in the first load is exaggerated, nor is the first pot of a pair.
- Only tested: that a reported bias does get such pots, and that reaching a stretch's target doesn't exaggerate the pot.
- Only tested: that a taper pot is half full farther from its middle than nine in ten ordinary pots of its form. That's still only about 2% to 4% of the depth farther than on the usual pot.

**The drill deals in your own clay, except to test shrinkage.**
- Proved: with a clay chosen, every pot that's dealt from then on is in it, and so is the first mug after Start over. There are three exceptions:
  - a twin that differs in shrinkage;
  - a pot that shrinks 18% or more, because you seem to misjudge shrinkage;
  - with 16% chosen, the first pot of a pair whose twin shrinks 18% or more.
- The proofs above hold in every clay.
- Only tested: that choosing never changes the pot on show, an answer or a kept plan, and that the page hands the latest choice to the dealer. The choice is saved apart from the answers and the plans.
- Only tested: that "Any" deals just as it did before there was a choice, against six recorded sessions of 60 pots. So is that a stretch can be answered spot on in every clay, and that just one pot of the first load is in another.
- Only tested: that biases are still found, though in one clay that can take longer. Of 100 drills in each clay, with answers that wander by about 15%, a potter who sees 40% more room in every pot is being told so at pot 40 in 99 or more, and one who sees 20% more in 74 to 78, against 70 with "Any". One who ignores shrinkage is being told so in 96 at 5%, 56 at 12%, and only 39 at 15%.

**Size in general is about the clay that its card names.**
- Proved: a capacity's or a stretch's shrinkage is measured from the chosen clay, or from 12% with "Any", so one in that clay is no distance from it. The next pot is dealt from answers that are read in that way.
- Only tested: that the card names that clay, and that its figure and its plot give the miss on the pots in it. The tests draw students who know only their own clay, in every clay, from 40% under to 60% over. With wandering answers, one who's right in their own clay was told of a bias in general at pot 40 in none of 100 drills in each clay.

**Your answers are kept as you gave them.**
- Proved: an answer is recorded against the pot that was asked, after the earlier ones. The drill never changes one, and drops one only when there are 300 after it. No pot is marked twice, and going on does nothing until the pot has been answered.
- Proved, of every screen: Start over happens only after a yes in a dialog, and nothing saves except answering, going on, starting over, choosing a clay, and keeping or deleting a plan.
- Checked as a saved drill is loaded: each pot against its form's limits, each pair's one difference, each answer's range, that the last answer fits the pot on show, and the order of the pots. A drill that fails gives way to a fresh one, and the page says so. It's proved that a drill which the page has made passes all of these. A saved label isn't checked again.
- Only tested: reloading, and sharing the drill between tabs. The typical miss comes from a proved median, but gathering the misses for it is only tested.
- An answer that hasn't been fired isn't saved.

**A pot never serves more than it holds to the brim.**
- Proved: the wet fill line is the fewest whole millimetres down that shrink to at least the room at the top, and a pot serves the volume of its inside profile below that line, shrunk as a capacity is. That's never more than its capacity, and with no room it's just the capacity that the drill uses.
- Proved: the wheel's depth and rim width are those of the wet inside profile, and the clay is 1.9 g for each millilitre between the outside and the inside, rounded up to 10 g.

**Sizing gives the least pot that serves the order.**
- Proved: the sized pot serves at least the amount. Of the sizes that the chosen way allows within the form's limits, none that serves it is shorter or narrower.
- Proved: sizing is refused only when none of those sizes would do. The pot is then unchanged, and the most that's named is what the best of them serves. A sized pot is called the smallest just when it is the smallest and serves more than was wanted.
- Proved: after a refusal, the same sizing accepts an amount just when it's no more than the most that was named. An order in tenths of an ounce comes to no more than that just when it's within the ounces that are named. Putting those figures into the sentence is only tested.
- Only tested: that sizing starts from the pot on show, that several sizings by both in a row use the proportion from before the first, and what ends such a row.
- Proved: tenths of an ounce become the nearest millilitre, and millilitres the nearest tenth, and an order in ounces comes back from that unchanged. Reading the typed text, and writing it back when a plan is opened, are only tested.

**A kept plan changes only when it's kept again, or deleted.**
- Proved: there are at most 30 plans, no two have matching names, and each pot is within its form's limits. A save is checked against the same rules as it's loaded.
- Proved: keeping puts a plan first, and leaves those with other names as they were, in their order. Deleting leaves them so too. A new plan is refused just when its name is taken or there are 30, and a refusal changes nothing.
- Proved, of every screen: a plan that's listed is replaced or deleted only after a yes in a dialog.
- Only tested: that two names match just when they're the same but for the case of A to Z, which decides what's replaced or deleted. So is that the dialog names the right plan.
- Only tested: that planning never changes the drill's answers, nor the drill a plan, with each save whole, damaged or missing. So are reloading, sharing between tabs, and that a kept plan has all of the planned pot.

**Whenever a reload would lose something because a save failed, the page says so.** All of this is only tested, with drawn sessions in which storage fills and empties.
- Each keep, replace or delete that isn't saved says so by the Keep button.
- While the answers, the plans or the choice of clay are unsaved, a warning at the foot of every screen names which. It can't be dismissed, and each stays named until it has been saved.
- The page goes on working meanwhile. The next change of that kind that can be saved takes the earlier ones with it, and nothing is tried again before then.

**Answers and plans can still be lost.** Each of the two is one value in the browser's local storage.
- A browser that's killed can lose the last minute's changes, and two tabs that save in the same instant can lose one.
- If another tab saves answers or plans while this tab's are unsaved, this tab's can't be saved on top of them, even once there's room. Its warning stays, and a reload gives the other tab's.
- One damaged answer makes all the answers unreadable, and one damaged plan all the plans. The page says so. Firing a pot, or keeping a plan, then replaces them without asking. The page keeps a copy of an unreadable save, but can't restore it.

## What the brief left open

- The drill is in millilitres and to the brim, and glaze takes no room. Shrinkage is from wet to fully fired, and the floor is as thick as the wall.
- "Several" forms is three, of the eight. A bias also has to be about 8% or more, stand clear of your scatter, and survive leaving out any two forms. One that's under a third of another feature's waits its turn.
- A wider belly swells the pot most where it's widest, and changes its neck and foot much less.
- A miss is the room that you saw against the room that there is. Within 5% is spot on, within 15% close, and beyond 30% fooled. The typical miss is the median. An answer that's marked spot on never counts as a bias appearing on its form.
- A slip is fired, marked and kept like any other answer, and counts in the typical miss. Its verdict says that it may be a slip. It has no dot, and doesn't test its form, though that form still waits a few pots to come round again.
- A typed amount that isn't a slip counts at its full size. A line or a stretch counts as at most about two and a half times out, which is also as far as the plots reach.
- Beside the four features, the fit has two more things to report: a miss that's the same on every pot, and taper. Half-full lines count only toward taper, since shrinkage can't move that line. A line that's always drawn too low can sometimes pass for taper.
- The picture stays in sight of the controls, in a window of any shape. A spill's label stands above its own pot, clear of the hand, the other pot and other words, and the puddle stays inside the picture. The label for too little water is on its own pot, by its line, and is clear of the same things.
- On an upright touch screen of 360 by 550 or larger, each new pot appears with the whole picture, its number and its question in sight and uncovered, wherever you had scrolled to. After firing, so do the picture, the grade and the verdict's heading. You may have to scroll to the controls, and a new pot doesn't raise the keyboard. That's tested in Chromium's touch emulation, and not on real phones.
- The last 40 answers are fitted, so a bias that you've cured goes away. The last 300 are kept.

## Drilling with your own clay

- **My clay** is "Any", where it starts, or a whole percentage of shrinkage from 5% to 16%. With "Any", the drill picks each pot's clay.
- An *ordinary* pot is one in the clay that's chosen now, or 12% with "Any". Size in general, with its plot and its rule of thumb, is about that pot, and its card always names the clay.
- A capacity or a stretch in the chosen clay doesn't test shrinkage, so it has no dot and adds no form on that card. It does count as one of the two clays that are needed to clear it.
- Choosing another clay reads the same answers afresh, so it may change the findings at once, and later pots follow those. The pot on show keeps any label that it was dealt with.
- For dealing, the choice counts from the next pot. It never changes the pot on show, an answer, whether given or being worked on, or a kept plan. Plan a pot takes no notice of it.
- It survives a reload and Start over, and is the same in every tab. After Start over, the first mug is its usual size, in the chosen clay.
- Earlier answers go on counting, whatever clay they were about.

**Pots that test shrinkage can't all be in your clay.** The ticket asks for the drill's pots in the chosen clay, but a pair has to differ in one feature, and later pots have to exaggerate what you misjudge. Those rules win, on just these pots, and a note by the choice says so:
- In a pair that differs in shrinkage, the first pot is in your clay, and its twin is at least 5 points from it. That's about one pot in a load. Without these pairs, the fit couldn't tell shrinkage from size in general, and in most clays would report neither.
- If you seem to misjudge shrinkage, the pots that exaggerate it still shrink 18% to 20%. That's up to five in a load, and they're labelled only once the bias is reported, as ever.
- No clay here shrinks 5 points more than 16%. So with 16% chosen, a pair that exaggerates shrinkage is dealt as with "Any", and neither pot is in your clay.

Where that left a choice:
- A first visit's mug shrinks 13% until it's been fired, even through a reload, since it's the pot on show. So does the mug that takes the place of an unreadable drill.
- A saved choice that can't be read is "Any". The choice shows that, and there's no notice.

## Planning a pot

- **The fill line.** Room at the top is 0 to 30 fired millimetres. Wet, that's the fewest whole millimetres that shrink to at least as much. A pot *serves* what it holds below that line once fired, which is nothing if the line is at or under its floor.
- **The amount wanted** is whole millilitres, or US fluid ounces (29.5735 ml) with at most one decimal. It's rounded to the nearest millilitre, and must be 1 to 20,000. Changing the unit empties the field. Another form keeps the room, the unit and the amount.
- **Sizing** by height, belly or both takes the least size within the form's limits that serves the amount. If none does, the pot stays, and the page says the most that one could. If even the smallest serves more, it's taken, and the page says so.
- **The most,** in ounces, is the largest amount in tenths that this sizing would accept, or 0.0 if there's none. Other figures in ounces are the nearest tenth, so a mug that's sized to its most of 21.1 oz can serve 21.2.
- **Both** goes by height, with the belly in proportion, halves up, and skips heights whose belly would break its limits. Several in a row use the proportion from before the first.
- **At the wheel** are the wet inside depth and rim width, and the clay to weigh out: 1.9 g for each millilitre of walls and floor, rounded up to 10 g, without trimmings or a handle.
- **A kept plan** has a name of 1 to 40 characters, the pot, the room, the unit and any valid amount. There's room for 30, listed with the latest kept first. Replacing one, whose name matches but for the case of A to Z, needs a yes, and so does deleting. Only keeping and deleting save, so a reload loses a pot that wasn't kept. If the plans are unreadable, the page says so and lists none.

Where that left a choice:
- A row of sizings by both ends when the height or the belly is set in another way: by its slider, a sizing by height or belly, another form or an opened plan. Changing the wall, the clay, the room or the amount doesn't end it, nor does a sizing that's refused.
- Millilitres may have a comma before their thousands, as the page writes them. The decimal mark is a point. Enter in the field sizes by both.
- A name's characters are Unicode code points, so an emoji that's built from several counts as several.
- Opening a plan fills in its name, and takes the place of the pot that was being planned, without asking.
- The notice of unreadable plans is on every screen, as the drill's is, until a plan is kept.
- A yes is about the name, so it covers what another tab has kept under that name while the question was open.

## Known limits

These come from REVIEWS.md, but for the first. The counts are of 100 simulated drills, with answers that wander by about 15%.

- Size in general is only a guess about a clay that none of your answers was near, until pots in a second clay have been answered. After six pots at 5%, with each capacity and stretch 30% under, choosing 16% gives "No steady bias".
- Many pots aren't in the chosen clay. A student who knows only their own gets 10 to 14 of their first 40 in another, on average. Chance alone gives a potter with no fault unlabelled pots of 18% to 20% in 50 to 71 drills, by the clay, and at worst 15 of 40 pots were in another clay.
- "No steady bias" goes by the fit's best figure, and not by how sure that is. At pot 40, Shrinkage says it to a potter who ignores shrinkage in up to 14 drills, at 11% and 12%, against 2 with "Any". With "Any", it says it to one who takes shrinkage off just once, and not in three dimensions, in 23, and to one who judges the wet outside in 18. Size in general does warn those two.
- The kiln compares a load's typical miss with the last load's, without saying that later pots are exaggerated. A student who ignores shrinkage, and doesn't change, can be told that it's up from about 11% to about 47%.
- A newcomer can't have their first mug in their own clay, since Start over isn't offered until it has been answered.
- In the drill, an amount such as 350.5, "350 ml", 0 or 25000 is refused with only "This isn't valid."
- With two biases reported, the last tab is cut off on a phone that's 390 wide, and out of sight at 320. The row can be swiped sideways, but shows no sign of that.

## The code

site/src/rules has the geometry, the questions, the fit, the dealing, the sizing and the plans, with no vars or views. site/src/session.stet holds the saved drill and the chosen clay, planner/kept.stet the saved plans, and planner/bench.stet the pot that's being planned. unsaved.stet warns of a save that failed. picture/ draws the pots. drill/, eye/, notebook/ and planner/ are the four screens.

The look, the tabs, the dialog and the tables are Stet's own parts. Of the others, widgets/shortcuts was left because the drill needs no keys beyond Enter and the arrows, which its form already has. widgets/toasts was left because a verdict, or what a sizing or a keep came to, has to stay by its control until it's been read, and the warning of unsaved work mustn't be dismissed. The plots are drawn by hand, as this copy of Stet has no part for charts.
