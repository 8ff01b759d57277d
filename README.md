# Poking the Sourdough Starter

Bakers are told to leave their starter alone. Here is one that you can bother.

Yeast fills a jar of flour paste with gas. Pockets swell, press on each other and join. A young batch springs back from a finger, a lively one lifts its lid and creeps down the glass, and an old one caves in with a sigh. Bake it, and see what your bothering did to the crumb.

    stet run --watch    # serves the page, and prints its address
    stet test           # the page's own tests need Chromium
    stet prove

Every slow test has the same time limit, of five minutes, which is only there to stop one that hangs. The slowest run takes about 80 seconds on a busy machine.

It's written in Stet, whose pages are experimental. It has only been tried in Chromium.

## How to play

- **Prod:** press on the jar. Hold and drag to push further.
- **Stir:** take the spoon, and drag it round the jar.
- **Thump:** press the button, or the counter. Quick thumps each throw the paste less far, so drumming can't empty the jar.
- **Feed:** swap most of the batch for fresh paste, and knock back the rest. Coarser flour works faster, and has weaker walls, but any flour springs back while it's young.
- **Bake:** a feed whose discard goes to the oven. During a pour, Feed and Bake are unavailable, but keep the focus.
- **The shelf** has the last five loaves, newest first, and the best. Press one to open it.
- **Hours** sets how fast the yeast lives. Pausing stops only the yeast, so you can poke at leisure.
- **Kitchen** sets the warmth. A cool jar is slower, and keeps more of its gas dissolved.
- **Sound** mutes the page at once. If the browser suspends the sound, the next click, tap or key resumes it, unless it's muted.

Paste that's flung out of the jar lies in a blob on the counter. It's a spill like any other, so its gas is counted, it isn't baked, and a feed clears it.

The keys are P, S, T, F and B, and Escape closes a loaf. One press of a key feeds or bakes once at most, however long it's held, and not at all if it begins during a pour. A mouse button that's pressed on Bake during a pour, and let go after it, bakes once. With the focus on the jar, the arrows move your hand and Space pushes it in. Only the shelf is saved, so a reload brings a new jar, count and list of mischief.

## Feeding

Feed and Bake both knock back the paste that stays in the jar, so no pocket outlasts a feed.

- At the press, every pocket is emptied, whatever its size, and its gas counts as escaped. Pockets and Trapped read 0 until hours pass again.
- The picture shows those pockets shrinking away over the first second and a half of the pour, small and large alike.
- Once the pour has settled, the paste lies about level at the rubber band, until rising makes it uneven again.
- The hand stands aside until the pour ends, so all of it lands in the jar. A click during a pour does nothing. A hand that's still held down at the end goes back in, but that push earns no bounce, cave-in or stir. It may leave the surface uneven, and so may drumming.
- Knocking back breaks no walls, and a pour earns no mischief.
- Not every batch is meant to lift its lid. Rye leaks the most, and needn't in a mild kitchen, where it stops at about 2.2×. No flour need in a cool one. A jar at Race may take a little over 20 hours to creep to the band.

## Loaves

All of the discard is baked, including paste above the rim, except for spills, which are outside the glass and below the rim. Each pocket in it becomes one hole with the same gas, which counts as escaped. Dissolved gas makes no hole, and nor does the gas that's knocked out of the paste that stays. The verdict is the first that fits:

| Verdict | When |
|-|-|
| Brick | It has under 3,000 units |
| Sour pancake | The batch was past ripe |
| Mouse hole | One hole has at least a fifth of the gas |
| Prize loaf | The batch was ripe, and it has 12,000 units or more |
| Good loaf | It has 8,000 units or more |
| Dense loaf | Otherwise |

- Pockets run together with age as well as with bothering, so an untouched batch can be a Mouse hole, and its advice says so.
- While a batch is ripe and lifting its lid, the advice is to bake it now.
- More gas makes a loaf taller, though a pancake slumps, and the batch's own flour colors the crumb. Every hole is drawn inside the crust, overlapping no other, with an area in proportion to its gas. Where a hole lies has nothing to do with where its pocket was.
- While a loaf is open no hours pass, but the pour goes on and the controls work. It sits beside the jar in a wide window, and covers the jar in a narrow one. Opening it leaves the focus where it was, and Close or Escape gives the focus back to whatever last had it outside the loaf.
- The best is the Prize loaf with the most gas, or the earlier on a tie, however long ago it was baked.
- If the saved shelf can't be read, it starts empty. If it can't be saved, the page says so, baking still works, and the new loaves last until a reload. Tabs share one shelf. If a tab's save fails, and another tab then saves, the first goes on warning, and saves nothing more until it's reloaded.
- Baking a Prize loaf or a Mouse hole is ticked off as mischief, and opening one never is. A bake cancels a stir or a prod, as a feed does.

## The rules, and what's proved

In each tick the yeast has its turn, then walls fail, then skins burst, and then the hand pokes. The proofs cover the whole tick that the page runs, whether or not hours pass, but say nothing of one that panics. The compiler checks that the page uses the ways to move gas only in a tick or a feed. It wouldn't stop a new function in gas.stet from writing the count directly, if that still added up, or the page from swapping the whole jar for another.

The proofs take three things as given, which are only tested: when the hand is pushing, is in the paste or has let go; that a feed starts a pour, and how long that lasts; and which paste is the discard, and how much.

**All gas made is counted in whole units, as dissolved, trapped or escaped.** It's proved that the three always add up to what was made, that no count goes below zero, and that no tick, feed or thump brings escaped gas back. A thump moves no gas by itself, and the count runs on across feeds. That the page shows its count is only tested.

**No pocket outlasts a feed, and a feed makes no gas and loses none.** It's proved that a feed empties every pocket, and that the escaped gas rises by just what was trapped, plus 600 parts in 850 of the dissolved gas. It's also proved that the press moves no paste but the discard, and that a feed during a pour changes nothing. It's only tested that the pockets shrink in the picture, none forms until hours pass, and no wall breaks.

**Whatever the hand does, a pour ends up in the jar and earns no mischief.** It's proved that during a pour the hand is out of the paste and keeps no click for later, that the paste is moved with no tool in its way, and that no deed is ticked off while it lasts, leaving aside the thump's and a bake's own. The thump's deed, where the paste lands and its height are only tested, with random moves, clicks, holds and drumming.

**The page keeps one jar, and its count never starts over.** That's only tested. A test presses every button that it finds on the page, and tries each key and gesture, before, during and after a pour. None may lower the gas made or the gas escaped.

**Pockets join only when the wall between them fails.** It's proved that a tick takes each wall in turn, and joins its pockets exactly when it's stretched past its strength and still has gas on both sides. The larger pocket gets all the gas of both, and no other changes. It's also proved that the walls are just those between pockets that touch and are tied by a strand. Tying the strands, measuring the gaps, and working out each stretch and strength are only tested. Pockets that have just met may wait a tick for their strand, and so for their wall.

In the yeast's turn, pockets take in dissolved gas and leak some back. It's proved that this turn joins and vents nothing, and that no pocket takes gas in after any has leaked, so it can't pass gas from one to another within a tick. It's also the same wherever the hand is. The amounts are only tested, and so is that they ignore the strain that a hand has left in the paste.

**A poke vents only the pockets that it opens to the air.** It's proved that a tick vents a pocket only if it's marked as being at the surface, and either has outgrown its skin or is opened by the tool. A tool opens pockets only while it's held down or is finishing a poke, and only those within a skin's thickness of it. A hovering hand opens none, though it may disturb the paste so that some burst. A finger spares a pocket that's small for its gluten. The pockets that burst or are opened are all emptied. A skin's strength depends on the gluten and on a thump, and never on the hand. Marking the surface, sizing each pocket, measuring its distance from the tool, and the figures for a skin's strength are only tested. A poke also strains the walls near it, which may then fail by the rule above.

**A prod is scored by the surface.** It's proved that a prod counts as a bounce only if it made a clear dent and at least two thirds of that came back, and as a cave-in only if a clear dent is left. Measuring the dent is only tested. So is that a bounce takes a young batch and a cave-in an old one, and that an earned prod does get ticked off.

**A stir is scored by the gas that's stirred out.** That's the gas of pockets that burst or are opened while the spoon is pushed into the paste, and the player has moved it within the last half second. Gas that seeps away never counts. Holding Space isn't a move, and nor is dragging where a spoon in the paste can't follow, as past the glass. The stir is ticked off on letting go, if it got out at least half of the gas that was trapped when the spoon went in, which must be 2,000 units or more.

It's proved that a stir is never ticked off with less, and that its count starts from nothing and gains just what's reported as vented while the spoon is in and moving. It's also proved that a pour or a change of tool cancels a stir, and that a spoon's own sinking isn't a move. The rest is only tested: the report, the gas at the start, which gestures are moves, the wait for letting go, and that an earned stir does get ticked off.

**A thump is scored by the walls that fail while the jar shakes,** which is for 0.4 seconds. It's proved that it takes a count of 30, and that the count gains nothing while a finger or a spoon is pushed into the paste. The counting is otherwise only tested, including that it skips the tick in which the hand lets go. Walls that the yeast would have broken in that moment anyway may still count, and so may those that go as the paste settles after a stir.

**A batch that hasn't risen to the rim earns neither "Let it…" deed.** It has risen once its top is at the rim, on average, while its pockets hold enough gas to keep it there. That's 16,000 units, and 30 more for each of the 850 parcels that has been spilled. Throwing adds no gas. From then until the next feed, both deeds can be earned at any speed, and any spill counts, even an earlier one.

The limit is that jars really reach the rim with anything from about 15,300 to 16,500 units. So one that's a few minutes short of the rim may count if it's thrown there, and one that has only just reached it may not count yet. If it's at its peak, as rye can be in a mild kitchen, it may never count.

It's proved that a batch counts as risen just by that rule, and that each deed is ticked off just when a risen batch lifts its lid, or has a smear past the band. Measuring the top, the spills, the lift and the smear is only tested. So is that the rule tells rising from throwing, for which random play is compared with an untouched twin of the jar.

**A loaf's holes are exactly the pockets that were baked.** It's proved that they're the discard's pockets, less the spills, one for one and unit for unit, that their gas has left the jar and is counted as escaped, and that the loaf has the old batch's flour, age and hours. Nothing has a way to change a loaf afterwards, and it's proved that the shelf moves loaves along unchanged. That a saved loaf reads back the same, and that the page shows and draws it truly, are only tested.

**Bake leaves the jar and its count exactly as Feed would have.** That's proved of the step that bakes, and so is that it gives a loaf just when there's no pour. That the button and the key take that step and do nothing else to the jar is only tested.

**Opening or closing a loaf moves no gas.** It's proved that neither changes the jar, and the compiler checks that the shelf's buttons and putting a loaf away never run a tick or a feed. That no hours pass meanwhile is only tested.

**The verdict, the shelf and the deeds for loaves.** It's proved that the verdict is just the one in the table above, given the batch's age, and that adding a loaf keeps the newest five in order, and makes it the best just when it's a Prize loaf with more gas than the last best. It's also proved that noting a bake ticks off just its loaf's deed, and that no tick or opening does. When a batch is ripe, that each bake is noted and shelved, and the saving are only tested.

**A cool kitchen may keep a batch in its jar,** even one that's called lively. So while the kitchen is Cool and the title is "Lively", the advice says that it's sluggish, and to try a warmer kitchen. That's only tested.

## What's only tested

- The geometry and the amounts that feed the rules. A referee works out the walls, the air and the tool's reach with its own code, and expects the exact gas in every pocket after each tick, given the yeast's turn. It checks that turn to within a few units. It watches prodding, stirring, thumping, random play and jars that are left alone. It has its own copy of the figures, so a retuned wall, skin, tool or leak has to be changed there too.
- What feeds the score. A scorer with its own code follows random play at each speed, and expects the exact count for a stir and a thump after each tick. That the page scores every tick is only tested too.
- That a young batch springs back, and an old one caves in, with each of the three flours. Five seconds after a click, a young batch usually keeps about an eighth of its dent, and seldom over a quarter. A finger that's held down can leave about a third.
- That a pour lies level at the rubber band, unless the hand is held down or the counter is drummed. Five seconds later, the surface's highest and lowest points usually differ by a tenth of the depth at the band, and the tests allow a quarter. At Race five hours have passed by then, so it's checked as the pour ends.
- That later batches of white flour rise without caves, and bake into Prize loaves if they're left alone and baked as they turn ripe.
- The layout of a loaf's holes, which is checked from their corners by separate code, for real loaves, random ones and extremes.
- Lifting the lid and spilling, with white and wholemeal in a mild kitchen and rye in a warm one, and that no quickly repeated move empties the jar. All of the motion is tried on a few fixed seeds, and the size of a cave-in varies from jar to jar.
- That flung paste lies in a blob. After twelve seconds, no heap that's clear of the jar is over twice as tall as it's wide, unless it's lower than a quarter of the band's height. That's tried on stirred jars, and on lumps that are thrown at random.
- The yeast, the page's words and figures, the rest of the list of mischief, and the shapes of the pockets.
- The pointer, touch and the keyboard, including gestures that are interrupted and keys that are held, and that the controls fit windows from 320 pixels wide.

Tests read only a few pixels of the pictures. They run the sounds, and see the page ask to resume them, but nobody has listened to them. They see the verdict put in a status region, but no screen reader has been tried. The physics is tuned to be fun, and isn't a guide to baking.

## The code

The paste is 850 soft, sticky discs, tied by strands of gluten. Any of them can hold a pocket. Everything is in site/src.

| Part | Files |
|-|-|
| The rules | gas, walls, probe, and starter, which ties everything together |
| What judges them | rules, for the claims, and referee.tests, geometry.tests, scorer.tests and spills.tests |
| The yeast | culture, foam |
| The physics | parcel, strands, paste, lid, hand, jar, air |
| Baking | oven, loaf, shelf |
| What's shown | outline, pockets, slice, smears, puffs, mood, notebook, camera |
| The page | kitchen (its state), app, stage, controls, readings, board, sound, picture/ |

The page uses Stet's look, icons and shortcuts. It leaves extra/gestures, which is for panning and zooming and holds back a drag until it can't be a tap, where a finger has to act at once. It leaves toasts too, since a ticked-off deed should stay in its list, and not cover the controls. It leaves the dialog, which is modal, where the controls have to work while a loaf is open.
