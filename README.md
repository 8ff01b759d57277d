# Poking the Sourdough Starter

Bakers are told to leave their starter alone. This web page has one that you can bother.

Yeast fills a jar of flour paste with pockets of gas, which swell and join. A young batch springs back from a finger, a lively one lifts its lid and creeps down the glass, and an old one caves in. Bake it to see what you did to the crumb. It's tuned to be fun, and isn't a guide to baking.

## Running it

    stet run --watch    # serves the page, and prints its address
    stet test           # takes about ten minutes, and needs Chromium
    stet prove

It's written in Stet, whose pages are experimental, and has only been tried in Chromium. Every slow test has a limit of five minutes, which is only there to stop a hang. The slowest run takes about 80 seconds on a busy machine.

## From the first screen to a loaf

1. The page opens on a batch that was fed three hours ago. Click the jar, and the paste springs back.
2. Press **Race**, which passes an hour a second.
3. At about ten hours the advice is "Bake it now", so press **Bake**.
4. The loaf opens, and is usually a Prize loaf. Press **Close**, and the next batch starts to rise.

This takes steps 2 and 3 in a test's browser, which always gets the same jar:

    stet eval site/src/app.stet --for 2m <<'END'
    tab = open_tab("/"); tab.click("Race"); wait(7s); tab.click("Bake"); tab.texts(css(".board :is(h2, dd)"))
    END

It answers with the verdict, the flour, the age, the gas, the number of holes and the largest:

    ["Prize loaf", "White", "10h 00m", "13,837 units", "198", "1,537 units"]

## The rules

### Controls

- **Prod** (P) by pressing on the jar, and hold and drag to push further. **Stir** (S) by dragging the spoon round it. With the focus on the jar, the arrows move your hand and Space pushes it in.
- **Thump** (T) with the button or on the counter. Quick thumps throw the paste less far, so drumming can't empty the jar.
- **Feed** (F) swaps most of the paste, the *discard*, for fresh, and knocks back the rest. **Bake** (B) is a feed whose discard goes to the oven. A press of a key does either once at most, however long it's held.
- **Hours** sets the yeast's speed, and Pause stops only the yeast.
- **Kitchen** sets the warmth. A cool jar is slower, and keeps more gas dissolved. While it's "Lively", the advice is that it's sluggish and needs a warmer kitchen.
- **Next feed** sets the flour. Coarser flour works faster and has weaker walls, but any flour springs back while it's young.
- **Sound** mutes the page at once. Unless it's muted, any click, tap or key resumes sound that the browser has suspended.

### The jar

All gas is counted in whole units, as dissolved, trapped or escaped, and the count runs on across feeds. In each tick the yeast has its turn, then walls fail, then skins burst, and then the hand pokes.

- **Pockets join only when the wall between them fails.** Pockets that touch and are tied by a strand have a wall, though they may wait a tick for the strand. It fails when it's stretched past its strength, and the larger pocket takes all the gas.
- **A pocket vents only at the surface,** when it outgrows its skin or a tool opens it. A skin's strength depends on the gluten and on a thump, and never on the hand.
- **A tool opens only pockets within a skin's thickness of it,** while it's held down or finishing a poke. A finger spares those that are small for their gluten. A poke also strains nearby walls, and even a hovering hand may disturb the paste so that some pockets burst.
- **Not every batch lifts its lid.** Rye leaks the most, and may stop at about 2.2× in a mild kitchen. Any flour may stay in a cool jar. At Race, creeping to the rubber band may take a little over 20 hours.
- **A spill** is paste that's outside the glass and below the rim. Flung paste is one too, and lies in a blob on the counter. A spill's gas is counted, and a feed clears it.

### The pour

A feed or a bake starts a pour of 3.4 seconds, in which no hours pass.

- At the press, every pocket is emptied, and its gas escapes along with 600 parts in 850 of the dissolved gas. The picture shows the pockets shrinking away over a second and a half. No wall breaks, and no pocket forms until hours pass.
- Feed and Bake are unavailable, but keep the focus. A key that goes down during a pour never feeds or bakes. A mouse button that's pressed on Bake, and let go after the pour, bakes once.
- The hand stands aside and a click does nothing, so all the paste lands in the jar. A hand that's still held down goes back in at the end, but that push isn't scored.
- A pour earns no mischief, and cancels a prod or a stir.
- The paste settles about level at the rubber band, until rising, a held hand or drumming makes it uneven.

### Loaves

All of the discard is baked, including paste above the rim, but not spills. Each pocket in it becomes one hole with the same gas, and no other gas makes a hole. The verdict is the first that fits:

| Verdict | When |
|-|-|
| Brick | It has under 3,000 units |
| Sour pancake | The batch was past ripe |
| Mouse hole | One hole has at least a fifth of the gas |
| Prize loaf | The batch was ripe, and it has 12,000 units or more |
| Good loaf | It has 8,000 units or more |
| Dense loaf | Otherwise |

- The advice is to bake while a batch is ripe and lifting its lid. Age alone can make a Mouse hole, and that loaf's advice says so.
- More gas makes a loaf taller, though a pancake slumps, and the batch's own flour colors the crumb. Holes lie apart and inside the crust, with areas in proportion to their gas, in places that have nothing to do with their pockets.
- While a loaf is open no hours pass, but the pour goes on and the controls work. It sits beside the jar, or covers it in a narrow window. Opening it leaves the focus alone, and Close or Escape returns the focus to whatever last had it outside the loaf.
- The shelf has the last five loaves, newest first, and the best ever, which is the Prize loaf with the most gas, or the earlier on a tie. Press one to open it.
- Only the shelf is saved, and tabs share it. A reload brings a new jar, count and list of mischief.
- A shelf that can't be read starts empty. If it can't be saved, the page says so, baking still works, and the new loaves last until a reload. If a tab's save fails, and another tab then saves, the first goes on warning, and saves nothing more until it's reloaded.

### Mischief

- **A bounce** takes a young batch, and a clear dent of which at least two thirds comes back. **A cave-in** takes an old batch, and a clear dent that stays.
- **A stir** is ticked off on letting go, if it got out at least half of the gas that was trapped when the spoon went in, which must be 2,000 units or more. It counts gas that vents while the spoon is pushed in and the player has moved it within half a second, and never gas that seeps away. Holding Space isn't a move, nor is the spoon's own sinking, nor is dragging where it can't follow. A change of tool cancels it.
- **A thump** has to break 30 walls in the 0.4 seconds that the jar shakes. None counts while a tool is pushed in, or in the tick when it lets go. Walls that the yeast or an earlier stir would have broken anyway may count.
- **The two "Let it…" deeds** need a batch that has reached the rim. Its top has to be there, on average, while its pockets hold 16,000 units, and 30 more for each spilled parcel, so throwing alone won't do. From then until the next feed, a lifted lid or any smear past the band counts at any speed, even an earlier smear. Jars really get there with about 15,300 to 16,500 units. So one that's a few minutes short may count if it's thrown there, and one that barely gets there, as mild rye can, may count late or never.
- **A Prize loaf or a Mouse hole** is ticked off when it's baked, and never when it's opened.

## What's proved

The proofs cover the whole tick that the page runs, whether or not hours pass, but not one that panics. The compiler checks that the page moves gas only in a tick or a feed. It wouldn't stop a new function in gas.stet from writing a count that still added up, or the page from swapping the jar for another.

- **The count.** Its three parts add up to what was made, none goes below zero, and escaped gas never comes back. A thump moves no gas by itself, and nor does opening or closing a loaf.
- **The yeast.** Its turn joins and vents nothing, can't pass gas from one pocket to another, and is the same wherever the hand is.
- **Joining.** The walls are just those in the rule. A tick takes each in turn, and joins its pockets exactly when it has failed and still has gas on both sides. No other pocket changes.
- **Venting.** A tick vents just the pockets that burst or are opened by the rules above, and empties them all.
- **A feed.** The press empties every pocket, lets out just the gas in the rule, makes none, and moves no paste but the discard. During a pour it changes nothing.
- **A pour.** The hand is out of the paste, keeps no click for later, and isn't in the paste's way. No deed is ticked off, leaving aside the thump's and a bake's own.
- **A bake.** It leaves the jar exactly as a feed would, and gives a loaf just when there's no pour. The holes follow the rule unit for unit, and their gas has escaped. The loaf has the old batch's flour, age and hours, and nothing can change it.
- **The verdict and the shelf.** The verdict follows its table, given the batch's age. Adding a loaf keeps the last five and the best by their rule, and changes no loaf.
- **A prod.** Neither deed is ticked off without its dent.
- **A stir.** It's never ticked off with too little gas. Its count starts from nothing, and gains just what's reported as vented while the spoon is in and moving. The spoon's sinking isn't a move, and a pour or a change of tool cancels a stir or a prod.
- **A thump's deed.** It takes a count of 30, which gains nothing while a tool is pushed in.
- **The other deeds.** Each "Let it…" deed is ticked off just by its rule. Noting a bake ticks off just its loaf's deed, and no tick or opening does.

## What's only tested

What isn't listed above is only tested, apart from the tab that stops saving, which was seen by hand. The proofs take these things as given:

- **The geometry and the amounts.** These are the strands, gaps, sizes, stretches and strengths, which pockets are at the surface, and how much gas the yeast moves, whatever strain a hand has left. A referee with its own code expects the exact gas in every pocket after each tick, and checks the yeast's turn to within a few units. It has its own figures, so retune a wall, skin, tool or leak there too.
- **What the hand is doing.** That's when it's pushing, is in the paste or has let go, and which gestures are moves.
- **What feeds the scores.** That's the dent and the batch's age, the gas that a stir starts with and vents, a thump's count, and the top, spills, lift and smear. A scorer with its own code expects the exact counts for a stir and a thump in random play. Rising is told from throwing by an untouched twin of the jar.
- **The pour and the discard.** That's which paste goes and how much, that a pour starts and how long it lasts, and that it lands in the jar and earns no thump's deed, whatever the hand does.

The paste's motion is tried on a few fixed seeds:

- **Prods.** Each flour springs back while it's young, and caves in by a varying amount when it's old. Five seconds after a click, a young batch usually keeps an eighth of its dent, and seldom over a quarter. A held finger can leave about a third.
- **Leveling.** Five seconds after a pour, the surface usually varies by a tenth of the depth at the band, and the tests allow a quarter. At Race it's checked as the pour ends.
- **Rising.** White and wholemeal lift the lid and spill in a mild kitchen, and rye does in a warm one. Later white batches rise without caves, and are Prize loaves if they're left alone and baked as they turn ripe.
- **Flinging.** No quickly repeated move empties the jar. After twelve seconds, no heap that's clear of it is over twice as tall as it's wide, unless it's lower than a quarter of the band's height.

The tests of the page cover three things:

- **Its wiring.** It scores every tick, notes and shelves every bake, and does nothing else to the jar at a bake. No button, key or gesture lowers the gas made or escaped, before, during or after a pour.
- **What it shows and saves.** That's its words, figures and pictures, and the saved shelf. Separate code checks a loaf's holes from their corners.
- **Its controls.** That's the pointer, touch and keys, including interrupted gestures and held keys, in windows from 320 pixels wide.

Tests read only a few pixels of the pictures. They run the sounds and see the verdict put in a status region, but nobody has listened or tried a screen reader.

## The code

The paste is 850 soft, sticky discs, called parcels, which are tied by strands of gluten. Any of them can hold a pocket. Everything is in site/src, and a file's own tests are beside it.

| Part | Files |
|-|-|
| The rules | gas, walls, probe, pour, and starter, which ties everything together |
| The yeast | culture, foam |
| The physics | point, parcel, strands, paste, lid, hand, jar, air |
| Baking | oven, loaf, shelf |
| Mischief | notebook, and prod, stir, thump and rising in scores/ |
| What's shown | outline, pockets, slice, smears, puffs, mood, camera |
| The page | kitchen (its state), app, stage, controls, readings, board, sound, picture/ |
| Judges, which repeat the code on purpose | rules (for the claims), referee.tests, geometry.tests, scorer.tests, spills.tests, slice.tests |
| Helpers for the jar's tests | batches.tests, play.tests |
| The page's tests | app.tests, sound.tests, and page_tests/, which has a file for each subject and one of helpers |

The page uses Stet's look, icons and shortcuts. It leaves extra/gestures, which holds back a drag until it can't be a tap, since a finger has to act at once. It leaves toasts, which would cover the controls, and the dialog, which is modal, since the controls have to work while a loaf is open.
