# Reviews

## 2027-01-09, of 80bb2d1

I played the built page in Chromium, with a separate model of the pots to work out answers, and ran imaginary potters through the rules, 100 drills each. Their answers wander by about 15%, where nothing else is said.

There are two bugs, both in what Your eye says once a clay is chosen. These showed none: odd amounts and plan names, double clicks, a held Enter, a drag out of the picture, two tabs, Back, full storage, a drill of 312 pots, a phone's window, and each form's capacity at its limits. Each of 32,400 dealt questions could be answered spot on, and no twin or stretch was spot on if left unchanged.

### Bug 1: Size in general misstates the miss on a potter's own pots, and can reverse it

**Input.** Choose 5% as My clay, and start over. Play 30 pots as a student who knows only that clay: judge every pot as if it shrank 5%, less a tenth. Scale a twin from its first pot's given amount, and put each line in the right place. Every capacity and stretch in their clay is then marked −10%. They're over only on pots in the other clays, which are dealt to test shrinkage.

**Right answer.** A shrinkage bias, which the page does report. Size in general should say that they see less room than there is, or that it's too soon to say. It speaks of "an ordinary pot", and they were 10% under on every ordinary capacity and stretch that they were dealt. The ticket's aim is a feel for their own clay.

**What it did.** "You see more room than there is. On an ordinary pot, your estimate is about 14% higher than it should be." That came in both of two drills, and was still there at pot 40. A student who heeds it gets worse in their own clay. The figure would be true of a clay of 12%, but they were dealt none, and the card doesn't name one.

Other students who judge every pot as if it were in their own clay:

| My clay | On their own pots | Size in general, at pots 30 and 40 on the page | With wandering answers, at pot 40 |
|-|-|-|-|
| 5% | spot on | "You see more room than there is", by 27% | told so in 82 of 100 |
| 8% | spot on | the same, by 15% | 41 of 100 |
| 16% | 20% over | "No steady bias, after 8 forms", though every capacity and stretch was at least 19% over | 76 of 100 |

### Bug 2: Shrinkage is cleared before a second clay has been seen

**Input.** Choose 5%, and start over. Answer the first six pots correctly, and open Your eye. In about half of drills, neither twin so far differs in shrinkage, so every pot has been at 5%.

**Right answer.** Shrinkage says "Not tested yet" or "Too soon to say". Answers in just one clay can't show whether a potter allows for a change of clay. With 12% chosen, it's never cleared at this point.

**What it did.** "No steady bias, after 3 forms." A potter who takes no notice of a change of clay is told that at pot 6 in 59 to 67 of 100 drills at 5%, 8%, 9%, 15% and 16%, against 2 with Any. In 45 to 48 of the 100, they had seen only one clay. The card usually takes it back once a second clay has been answered, but at pot 10 it's still there in 19 to 26 of 100 at 5%, 8%, 15% and 16%.

### For the owner to decide

README.md names each of these gaps. I tried them, and they could hurt a user.

- **Many pots aren't in the chosen clay.** A student who knows only their own clay gets about 13 of their first 40 in another, at 5%, 8% or 16%. Chance alone gives a potter with no fault unlabelled pots of 18% to 20% in 45 to 67 of 100 drills, and at worst 15 of 40 pots were in another clay. Should those wait until the bias is reported?
- **Some clays hide a moderate bias.** A potter who's 20% over on every pot is being told so at pot 40 in 70 of 100 drills with Any, but in 14 at 5%, 25 at 8%, 31 at 15% and 26 at 16%. At 12%, one who ignores shrinkage is told "No steady bias" of it at pot 40 in 12 of 100, against 2 with Any.
- **A newcomer's first mug isn't in their clay,** even if they choose before answering and reload. Start over isn't offered until they've answered it.
- **One damaged entry costs all the answers, or all the plans.** With one wall changed from 6 to 60 in a save, the page warned and showed none. The next pot that was fired, or plan that was kept, replaced them without a dialog. The copy that's kept can't be restored from the page.
- **Opening a plan discards the pot that was being planned,** without asking, and it can't be got back.

One small thing that README.md doesn't name: in the drill, 350.5, "350 ml", 0 and 25000 are refused with only "This isn't valid." Plan a pot says what to type.

## 2027-01-09, second review, of fd9d09a

I looked where the review above didn't, with Any as the clay. On the built page in Chromium, I tried saves that keep failing, whole loads by touch on small phones, ounces, and the tabs once biases are reported. That found the four bugs below, numbered on from those above. Bugs 1 and 2 weren't tried again.

These showed none: the planner's sliders from each form to each other and on opening a plan, sorting each column of the Notebook, its later page after Start over in another tab, drags in five sizes of window, "1,200" in four languages, and the arrow keys.

I also ran 32 imaginary potters through the rules, for 100 drills of 70 pots each, with steady answers and with ones that wander by about 15%. Some learn part way, some are steadily under, and some judge by the outline or the outside. At pots 20, 40 and 60, the ones who learn were told of a bias that they never had in at most 2 drills of 100 for any one feature. A line that's always a tenth of the depth too low or too high passed for taper in at most 3.

### Bug 3: After one warning, plans and answers are lost without another

**Input.** Keep a plan called Old, and then fill the site's storage. Keep a plan called One, and dismiss "Your changes couldn't be saved on this device." Keep Two, and over a minute later Three and Four. Reload. A browser that's set to block site data also warns of just the first plan.

**Right answer.** Each Keep that fails says so, or the plan isn't listed as kept. The list is a potter's evidence that a plan is safe, and the dismissed notice was about an earlier change.

**What it did.** Two, Three and Four each went to the top of Kept plans, with no warning anywhere on the page. The only sign was that "Kept “Two”." didn't appear. After the reload, only Old was left. The drill is the same: once the notice was dismissed, it went on from pot 23 to pot 26 without a word, and a reload took it back to pot 22.

### Bug 4: On a phone, a new pot's question is hidden behind the picture

**Input.** Use a touch screen of 390 by 664, which is about what a phone's browser leaves for the page. Play the first load, scrolling down only as far as each button needs. Tap "Throw the next load".

**Right answer.** Pot 11 appears with its question in sight. There are four kinds of question, and the picture doesn't say which is being asked.

**What it did.** The page jumped 172 pixels down by itself, in each of three drills. The picture covered the pot's number, the question and its hint, leaving a pot, an empty field and "Fire it and fill it". After firing, the verdict's heading was covered too. Scrolling back up shows them, but nothing suggests it. It's the same at 360 by 640. At 375 by 553, 13 of the 21 questions from pot 2 to pot 22 were wholly hidden, and 6 more in part. At 390 by 800, none was.

### Bug 5: Sizing refuses the ounces that it names as the most

**Input.** In Plan a pot, with the usual mug, choose ounces, type 24 and size by belly. It says "The most is 626 ml, or 21.2 oz." Type 21.2, and size by belly again.

**Right answer.** The most that's named is an amount that can be ordered, which here is 21.1 oz.

**What it did.** It left the pot as it was, and said "By belly, no size serves 627 ml. The most is 626 ml, or 21.2 oz." So it refuses 21.2 oz and offers it in the same message. That happens for 7 of the 24 usual forms and ways, such as the tumbler by height at 12.7 oz, and the mug by both at 32.6.

### Bug 6: With two biases, the last tab is cut off on a phone

**Input.** Play until two biases are reported, as by taking every wall for 6 mm and adding 30%, for 32 pots. Look at the drill in a window of 390 by 800.

**Right answer.** Nothing is cut off at that size, as case 7 of TICKET.md says.

**What it did.** Beside the badge "2 biases", the last tab reads "Plan a po". At 320 wide, it's wholly out of sight. The row can be swiped sideways, but shows no sign of that. With one bias, it fits at 390.

### For the owner to decide

Both of these follow README.md's rules, and could mislead the student that the spec describes.

- **Shrinkage can be cleared for a student who takes it off only once,** and not in three dimensions. With wandering answers, the card says "No steady bias" at pot 20 in 41 of 100 drills, and at pot 40 in 23, when it reports the bias in 40. It says so at pot 40 in 18 of 100 for one who judges the wet outside, and allows for no shrinkage at all. Size in general does warn both. Should "No steady bias" wait until the fit is sure that the effect is small?
- **The kiln tells an unchanged student that they've got much worse.** I played three drills on the page as one who ignores shrinkage, and is otherwise exact. They were "typically" 10% to 13% out in the first load, though 24% to 62% over on every capacity and stretch. After the second, they were told that it was up to between 40% and 52%. The second load's pots are exaggerated, and the comparison doesn't say so.
