# Reviews

## 2027-01-09, of 80bb2d1

I played the built page in Chromium, with a separate model of the pots to work out answers, and ran imaginary potters through the rules, 100 drills each. Their answers wander by about 15%, where nothing else is said.

There are two bugs, both in what Your eye says once a clay is chosen. These showed none: odd amounts and plan names, double clicks, a held Enter, a drag out of the picture, two tabs, Back, full storage, a drill of 312 pots, a phone's window, and each form's capacity at its limits. Each of 32,400 dealt questions could be answered spot on, and no twin or stretch was spot on if left unchanged.

### Bug 1: Size in general misstates the miss on a potter's own pots, and can reverse it

**Input.** Choose 5% as My clay, and start over. Play 30 pots as a student who knows only that clay: judge every pot as if it shrank 5%, less a tenth. Scale a twin from its first pot's given amount, and put each line in the right place. Every capacity and stretch in their clay is then marked −10%. They're over only on pots in the other clays, which are dealt to test shrinkage.

**Right answer.** A shrinkage bias, which the page does report. Size in general should say that they see less room than there is, or that it's too soon to say. It speaks of "an ordinary pot", and they were 10% under on every ordinary capacity and stretch that they were dealt. The ticket's aim is a feel for their own clay.

**What it did.** "You see more room than there is. On an ordinary pot, your estimate is about 14% higher than it should be." That came in both of two drills, and was still there at pot 40. A student who heeds it gets worse in their own clay. The figure would be true of a clay of 12%, but they were dealt none, and the card doesn't name one.

Other students who judge every pot as if it were in their own clay:

| My clay | On their own pots | Size in general, at pots 30 and 40 on the page | With wandering answers, at pot 40 |
|-|-|-|-|
| 5% | spot on | "You see more room than there is", by 27% | told so in 82 of 100 |
| 8% | spot on | the same, by 15% | 41 of 100 |
| 16% | 20% over | "No steady bias, after 8 forms", though every capacity and stretch was at least 19% over | 76 of 100 |

### Bug 2: Shrinkage is cleared before a second clay has been seen

**Input.** Choose 5%, and start over. Answer the first six pots correctly, and open Your eye. In about half of drills, neither twin so far differs in shrinkage, so every pot has been at 5%.

**Right answer.** Shrinkage says "Not tested yet" or "Too soon to say". Answers in just one clay can't show whether a potter allows for a change of clay. With 12% chosen, it's never cleared at this point.

**What it did.** "No steady bias, after 3 forms." A potter who takes no notice of a change of clay is told that at pot 6 in 59 to 67 of 100 drills at 5%, 8%, 9%, 15% and 16%, against 2 with Any. In 45 to 48 of the 100, they had seen only one clay. The card usually takes it back once a second clay has been answered, but at pot 10 it's still there in 19 to 26 of 100 at 5%, 8%, 15% and 16%.

### For the owner to decide

README.md names each of these gaps. I tried them, and they could hurt a user.

- **Many pots aren't in the chosen clay.** A student who knows only their own clay gets about 13 of their first 40 in another, at 5%, 8% or 16%. Chance alone gives a potter with no fault unlabelled pots of 18% to 20% in 45 to 67 of 100 drills, and at worst 15 of 40 pots were in another clay. Should those wait until the bias is reported?
- **Some clays hide a moderate bias.** A potter who's 20% over on every pot is being told so at pot 40 in 70 of 100 drills with Any, but in 14 at 5%, 25 at 8%, 31 at 15% and 26 at 16%. At 12%, one who ignores shrinkage is told "No steady bias" of it at pot 40 in 12 of 100, against 2 with Any.
- **A newcomer's first mug isn't in their clay,** even if they choose before answering and reload. Start over isn't offered until they've answered it.
- **One damaged entry costs all the answers, or all the plans.** With one wall changed from 6 to 60 in a save, the page warned and showed none. The next pot that was fired, or plan that was kept, replaced them without a dialog. The copy that's kept can't be restored from the page.
- **Opening a plan discards the pot that was being planned,** without asking, and it can't be got back.

One small thing that README.md doesn't name: in the drill, 350.5, "350 ml", 0 and 25000 are refused with only "This isn't valid." Plan a pot says what to type.
