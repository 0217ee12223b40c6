# How Much Will It Hold

Throw a generous mug and the kiln gives you back a small one, because clay shrinks in every direction. This page is a drill that trains you to see the fired pot in the wet one. It learns which shapes mislead you, and it can size a pot of your own to an order.

## Try it

The page is written in Stet. With Stet and Node 22.15 or later installed, run this in the project's folder, and open http://127.0.0.1:8080.

    stet run --watch

**Answer the first mug.** On a first visit, the page draws a wet mug beside a hand, and asks how much it will hold once it's fired. Type `450`, and press **Fire it and fill it**. The mug shrinks, the water spills over, and the page says:

> It holds 317 ml.
>
> You said 450 ml. You saw 42% more room than there is.

**Plan a 12 oz mug.** Open **Plan a pot**, and slide **Room at the top** to 10 mm. Change the unit to **US fl oz**, type `12` as the **Amount wanted**, and press **Size by both**. The page says:

> By both, this is the least size that serves 355 ml.

The wet mug is now 10.9 cm tall and 10.1 cm wide. It serves 358 ml, or 12.1 oz, and holds 405 ml to the brim. You'll need 420 g of clay to throw it.

There are two more screens. **Your eye** plots your misses and reports your biases, which are the mistakes that you keep making. The **Notebook** has a row for each pot, and your typical miss on each shape and in each kiln load.

There's no server, so your answers and plans stay in your browser. Stet's pages are experimental, and have been tried mostly in Chromium.

## What's proved and what's only tested

The sections below give the page's rules. A rule that's *proved* has been shown by Stet's prover to hold for every input. Take any other rule as *only tested*, which means that it has been tried on examples.

The proofs are about the page's calculations. They cover what a pot holds, how an answer is marked, when a bias may be reported, which pots are dealt, and how a plan is sized and kept. These things are only tested, even under a rule that's proved:

- Each calculation finishes without crashing.
- The page hands your input to the calculations, saves their results, and draws and words them correctly.
- The curve of a pot's outside is right, and so is the *fit*, which estimates from your misses how much each feature misleads you. The prover can't follow the logarithms and powers in those two.

## What a pot holds

A *form* is one of the eight shapes, such as a mug or a jug. A pot has four *features*, which are its height, belly width, wall thickness and shrinkage. A form's *limits* are 60% to 170% of its usual height, and 70% to 150% of its usual belly. The proofs take those limits as the code gives them.

Shrinkage is measured from wet to fully fired. The floor is as thick as the wall, and glaze takes no room. A wider belly swells a pot most where it's widest, and changes its neck and foot much less.

These rules are proved:

- A pot's capacity is the volume of its inside, in slices of a millimetre, shrunk in all three dimensions and rounded to the nearest millilitre. It's never more than the unshrunk pot's.
- The inside runs from the floor to the rim. Each slice is as wide as it can be while staying a wall's thickness from the outside, to the nearest tenth of a millimetre.
- No whole millimetre divides the inside more evenly than the half-full line does.

It's only tested that the outside always leaves room for a hollow.

## The drill

Pots come in kiln loads of ten. The page asks what a pot will hold, where it will be half full, how far to stretch it to reach a size, or what its twin will hold. You type, slide or drag your answer. Amounts are in millilitres, with the pot full to the brim.

These rules are proved:

- An answer is marked against the pot that was asked about. That's the twin of a pair, a stretched pot as you left it, or the part of a pot below your line.
- Your *miss* compares the room that you saw with the room that there is, to the nearest whole percentage. Within 5% is spot on, within 15% is close, within 30% is some way off, and beyond that you were fooled.
- The two pots of a pair have the same form, and differ in exactly one feature. A dealt pair differs by at least 25% in height, 15% in belly, 4 mm of wall or 5 points of shrinkage.
- An answer is recorded against its own pot, after the earlier answers. It's never changed, and it's dropped only when there are 300 after it.
- No pot is marked twice, and you can't go on until you've answered.

Your *typical miss* is the median. Taking the median is proved, but gathering the misses for it is only tested. It's also only tested that a pair's difference changes what it holds by enough to matter, that the best stretch is found, and that a stretch can be answered spot on in every clay.

### Slips

A *slip* is a typed amount that's at least five times what the pot holds, or at most a fifth of it, in whole millilitres. A line or a stretch is never a slip. That much is proved. So is that a slip never makes, unmakes or resizes a bias, except by pushing an older answer out of those that count.

A slip is fired, marked and kept like any other answer, and counts in the typical miss. Its verdict says that it may be a slip. It gets no dot in Your eye and doesn't test its form, though that form still waits a few pots to come round again.

## Your eye

Your eye has a card for each of the four features, and two more. *Size in general* is a miss that's the same on every pot. *Taper* is misjudging where a pot that's wider at one end is half full.

These rules are proved:

- Biases are found from just your last 40 answers, so one that you've cured goes away.
- A bias is reported only after it has appeared on at least three different forms. On each of them, an answer missed by more than 5%, on the side that the bias would put it, on a pot where the feature stood out.
- A half-full line is evidence only of taper, since shrinkage can't move it. A twin is evidence only of its one difference.
- Shrinkage is ruled out only if the answers that bear on it include clays at least 5 points apart. Those answers are capacities and stretches in any clay, even your own, and pairs that differ in shrinkage, with both of their clays.

These are proved as long as the fit's figures are right:

- A bias is about 8% or more. It stands clear of your scatter by 2.5 standard errors, and still by 2 when any two forms are left out.
- One feature's bias isn't reported while another feature's effect is over three times as large.
- A bias is ruled out just when it has been tried on three forms or more, the fit puts it under 8%, and shrinkage has the clays that it needs.

These are only tested:

- A card says "No steady bias" when its bias is ruled out, and "Too soon to say" when it has been tried but is neither ruled out nor reported.
- The page counts the forms that were tried, and measures how far a feature stood out and which way.
- A form is named only if its own answers show at least half of the effect. The proof alone would let one chance miss stand for a form.
- A typed amount counts at its full size. A line or a stretch counts as at most about two and a half times out, which is as far as the plots reach.
- Real biases do get found. The tests play whole drills as imaginary potters with known faults, and the known limits below say how often.

### Later pots exaggerate what you misjudge

These rules are proved:

- A pot, as it's first shown, exaggerates only what the fit has you misjudging by about 8% or more. Nothing in the first load is exaggerated, and nor is the first pot of a pair.
- An exaggerated pot is labelled only with a bias that's being reported as it's dealt.
- A pot that's labelled with a feature has at least 145% of its form's usual height, 130% of its usual belly, an 11 mm wall or 18% shrinkage, as the case may be.
- A pot that's labelled with taper asks for the half-full line of a tapering form. It has a wall of at least 10 mm, and at least 130% of its usual belly.

These are only tested:

- A reported bias does get such pots, up to five in a load.
- Reaching a stretch's target doesn't exaggerate the pot.
- A taper pot is half full farther from its middle than nine in ten ordinary pots of its form. That's still only about 2% to 4% of the depth farther than on the usual pot.

## My clay

**My clay**, under the drill, lets you practise in the clay that you throw. It's a whole percentage of shrinkage from 5% to 16%. It starts at "Any", which lets the drill pick each pot's clay.

It's proved that once you've chosen a clay, every pot that's dealt is in it, with three exceptions:

1. In a pair that differs in shrinkage, the first pot is in your clay and its twin isn't. Without these pairs, the fit couldn't tell shrinkage from size in general.
2. If you seem to misjudge shrinkage, the pots that exaggerate it shrink 18% to 20%.
3. No clay here shrinks 5 points more than 16%. So with 16% chosen, a pair that exaggerates shrinkage can start in another clay. It's dealt as it is with "Any", with neither pot in your clay, though that part is only tested.

A note by the choice warns that these pots use other clays.

An *ordinary* pot is one in the clay that's chosen now, or in a clay of 12% with "Any". These rules are proved too:

- A capacity's or a stretch's shrinkage is measured from the ordinary pot's, and the next pot is dealt from answers that are read in that way.
- After Start over, the first mug is the same size as on a first visit, and is in the chosen clay.
- The proofs about the drill and Your eye hold in every clay.

These are only tested:

- The latest choice counts from the next pot. It never changes the pot on show or its label, an answer that's been given or is being worked on, or a kept plan. Plan a pot takes no notice of it.
- Just one pot of the first load is in another clay, and an ordinary pair that differs in shrinkage comes about once a load.
- Size in general is about the ordinary pot, and so are its plot and its rule of thumb. Its card always names the clay. The tests try students who know only their own clay, in every clay, from 40% under to 60% over.
- A capacity or a stretch in the chosen clay doesn't test shrinkage, so it has no dot and adds no form on that card.
- Earlier answers go on counting, whatever clay they were about. Choosing another clay reads them afresh, so the findings may change at once, and later pots follow those.
- A first visit's mug shrinks 13% until it has been fired, even through a reload. So does the mug that takes the place of an unreadable drill.

## Plan a pot

Nobody fills a pot to the brim, so you can leave 0 to 30 fired millimetres of room at the top. A pot *serves* what it holds below that line once it's fired, which is nothing if the line is at or under its floor.

The amount wanted is whole millilitres, or US fluid ounces of 29.5735 ml with at most one decimal. It must come to between 1 and 20,000 ml. You can size the pot to it by height, by belly or by both. Sizing by both goes by height, keeps the belly in proportion with halves rounded up, and skips any height whose belly would break its limits.

These rules are proved:

- The wet fill line is the fewest whole millimetres down that shrink to at least the room at the top.
- What a pot serves is worked out as a capacity is, and is never more than its capacity. With no room at the top, it's just the capacity that the drill uses.
- A sized pot serves at least the amount. Of the sizes that the chosen way allows within the form's limits, none that serves it is shorter or narrower.
- A sized pot is called the smallest just when it is the smallest, and serves more than was wanted.
- Sizing is refused only when no size would do. The pot then stays as it was, and the most that's named is what the best size serves.
- After a refusal, the same sizing accepts an amount just when it's no more than that most. In ounces, the most is the last tenth that would be accepted, or 0.0 if there's none.
- Ounces become the nearest millilitre, and millilitres otherwise become the nearest tenth of an ounce. An order in ounces comes back from that unchanged, but a mug that's sized to its most of 21.1 oz can serve 21.2.
- The depth and rim width under **At the wheel** are those of the wet inside. The clay to weigh out is 1.9 g for each millilitre of walls and floor, rounded up to 10 g, without trimmings or a handle.

These are only tested:

- The page reads the amount that you type, and puts the right figures in its sentences. Millilitres may have a comma before their thousands, and the decimal mark is a point.
- Sizing starts from the pot on show, and Enter in the field sizes by both.
- Changing the unit empties the field. Choosing another form keeps the room, the unit and the amount.
- Several sizings by both in a row use the proportion from before the first. The row ends when the height or the belly is set by its slider, a sizing by height or belly, another form or an opened plan. Changing the wall, the clay, the room or the amount doesn't end it, and nor does a sizing that's refused.

### Keeping a plan

A kept plan has a name of 1 to 40 characters. Characters are Unicode code points, so an emoji that's built from several counts as several.

These rules are proved:

- There are at most 30 plans, no two have matching names, and each pot is within its form's limits.
- Keeping a plan puts it first. Keeping or deleting one leaves those with other names as they were, in their order.
- A new plan is refused just when its name is taken or there are 30 already, and a refusal changes nothing.

These are only tested:

- A plan keeps the whole pot, the room, the unit and any valid amount.
- Two names match just when they're the same but for the case of A to Z. That decides which plan is replaced or deleted.
- The dialog that asks first names the right plan. Your yes is about the name, so it covers whatever another tab has kept under it while the question was open.
- Opening a plan fills in its name and its amount. It takes the place of the pot that was being planned, without asking.

## Saving your work

Your answers, your plans and your choice of clay are each saved as a separate value in the browser's local storage. An answer that hasn't been fired isn't saved, and nor is a pot that hasn't been kept.

These two rules are proved of every screen, with Stet's experimental model of a page:

- Starting over, replacing a listed plan and deleting one each happen only after a yes in a dialog.
- Nothing saves except answering, going on, starting over, choosing a clay, and keeping or deleting a plan.

A save is checked as it's loaded. Plans are checked against the rules for keeping them. A drill is checked for each pot's limits, each pair's one difference, each answer's range, the order of the pots, and a last answer that fits the pot on show. A saved label isn't checked again. It's proved that a drill which the page has made passes those checks.

These are only tested:

- All three saves survive a reload, and are the same in every tab. The choice of clay survives Start over too.
- Planning never changes the drill's answers, and the drill never changes a plan, whether each save is whole, damaged or missing.
- An unreadable drill gives way to a fresh one, and unreadable plans aren't listed. Every screen says so, until firing a pot or keeping a plan replaces that save, which it does without asking.
- An unreadable choice of clay is shown as "Any", with no notice.
- If a save fails, a warning at the foot of every screen names what a reload would lose. It can't be dismissed, and each kind of work stays named until it has been saved. Each keep, replace or delete that isn't saved also says so by the Keep button.
- The page goes on working while something is unsaved. The next change of that kind that can be saved takes the earlier ones with it, and nothing is tried again before then.

## What stays in sight

All of these are only tested:

- The picture stays in sight of the controls, in a window of any shape.
- A spill's label stands above its own pot, and the label for too little water is on its own pot, by its line. Both are clear of the hand, the other pot and other words. The puddle stays inside the picture.
- On an upright touch screen of 360 by 550 or larger, each new pot appears with the whole picture, its number and its question in sight and uncovered, wherever you had scrolled to. After firing, so do the picture, the grade and the verdict's heading. You may have to scroll to the controls, and a new pot doesn't raise the keyboard. This is tested in Chromium's touch emulation, and not on real phones.

## Known limits

### The findings are statistics

Chance misses can pass for a bias now and then, and a slight bias can take several loads to show. These figures come from simulated drills, with answers that wander by about 15%. The first three with "Any" are of 400 drills each, and the others are of 100.

| A potter who | Is told | How often |
|-|-|-|
| has no fault | of some bias, at some point in 50 pots | 2% with "Any" |
| is 60% over on just two forms | of some bias, at some point in 50 pots | 9% with "Any" |
| ignores shrinkage | so, at pot 40 | 90% with "Any", 96% in a clay of 5%, 56% in one of 12%, and 39% in one of 15% |
| sees 40% more room in every pot | so, at pot 40 | 99% or more in each clay |
| sees 20% more room in every pot | so, at pot 40 | 74% to 78% in each clay, and 70% with "Any" |
| is right in their own clay | of a bias in general, at pot 40 | 0% in each clay |

- Size in general is only a guess about a clay that none of your answers was near, until you've answered pots in a second clay. After six pots at 5%, with each capacity and stretch 30% under, choosing 16% gives "No steady bias".
- "No steady bias" goes by the fit's best figure, and not by how sure that is. At pot 40, the Shrinkage card says it to a potter who ignores shrinkage in up to 14 of 100 drills, in clays of 11% and 12%, against 2 with "Any".
- With "Any", that card also clears a potter who takes shrinkage off just once, and not in three dimensions, in 23 of 100 drills. It clears one who judges the wet outside in 18. Size in general does warn those two.
- A line that's always drawn too low can sometimes pass for taper.
- Many pots aren't in the chosen clay. A student who knows only their own clay gets 10 to 14 of their first 40 in another, on average.
- A few chance misses can get a pot exaggerated. A potter with no fault gets unlabelled pots that shrink 18% to 20% in 50 to 71 of 100 drills, depending on the clay. At worst, 15 of their 40 pots were in another clay.
- The kiln compares a load's typical miss with the last load's, without saying that later pots are exaggerated. A student who ignores shrinkage, and doesn't change, can be told that it's up from about 11% to about 47%.

### Work can be lost

- A browser that's killed can lose the last minute's changes, and two tabs that save in the same instant can lose one.
- A tab's unsaved work never overwrites another tab's save. If another tab saves answers or plans while this tab's are unsaved, this tab can't save them, even once there's room. Its warning stays, and a reload gives the other tab's work.
- One damaged answer makes all the answers unreadable, and one damaged plan does the same to the plans. The page keeps a copy of an unreadable save, but can't restore it.

### Rough edges

- A newcomer can't have their first mug in their own clay, since Start over isn't offered until it has been answered.
- In the drill, an amount such as 350.5, "350 ml", 0 or 25000 is refused with only "This isn't valid."
- With two biases reported, the last tab is cut off on a phone that's 390 wide, and is out of sight at 320. The row can be swiped sideways, but shows no sign of that.

## Working on the code

    stet prove --thorough           # proves the claims
    stet test                       # runs the tests, some of them in Chromium
    stet test --thorough --scripts  # runs them in full, as a change must before it lands
    stet release                    # writes the site to site/dist

The code is in site/src.

| Where | What's there |
|-|-|
| rules/ | The calculations and their claims, with no vars or views. drill.stet is the saved course, and evidence.stet proves that the findings rest on its answers. |
| drill/, eye/, notebook/, planner/ | The four screens. |
| picture/ | The drawing of the pots. |
| session.stet, planner/kept.stet | The saved drill and choice of clay, and the saved plans. |
| planner/bench.stet | The pot that's being planned. |
| unsaved.stet | The warning that a save failed. |
| helpers/ | What the tests share, which is saves, imaginary students and clicks. |

Each .tests file is beside the code that it's about. rules/dealer.tests has recorded sessions of 60 pots, with "Any" and in each clay, so a change to what a seed deals will fail there. Its quick `Session`, the slow models in the tests and the spec functions are there to check the code, so keep them apart from it.

The look, the tabs, the dialog and the tables are Stet's own parts. The page doesn't use widgets/shortcuts, because the drill needs no keys beyond Enter and the arrows, which its form already has. It doesn't use widgets/toasts, because a verdict or a notice has to stay by its control until it's been read, and the warning of unsaved work mustn't be dismissed. The plots are drawn by hand, as this copy of Stet has no part for charts.
