# Poking the Sourdough Starter

Bakers are told to leave their starter alone. Here is one that you can bother.

Yeast fills a jar of flour paste with gas. Pockets swell, press on each other and join. A young batch springs back from a finger, a lively one lifts its lid and creeps down the glass, and an old one caves in with a sigh.

    stet run --watch    # serves the page, and prints its address
    stet test           # the page's own tests need Chromium
    stet prove

It's written in Stet, whose pages are experimental. It has only been tried in Chromium.

## How to play

- **Prod:** press on the jar. Hold and drag to push further.
- **Stir:** take the spoon, and drag it round the jar.
- **Thump:** press the button, or the counter.
- **Feed:** swap most of the batch for fresh paste. Coarser flour works faster, and has weaker walls. Any flour springs back while it's young.
- **Hours** sets how fast the yeast lives. Pausing stops only the yeast, so you can poke at leisure.
- **Kitchen** sets the warmth. A cool jar is slower, and keeps more of its gas dissolved.

The keys are P, S, T and F. With the focus on the jar, the arrows move your hand and Space pushes it in. Nothing is saved, so a reload brings a new jar.

## The rules, and what's proved

**All gas made is counted in whole units, as dissolved, trapped or escaped.** It's proved that the three always add up to what was made, that no count goes below zero, and that escaped gas never comes back. The count runs on across feeds, and the gas in paste that's thrown away counts as escaped.

**Pockets join only when the wall between them fails.** It's proved that a join happens exactly when a wall is stretched past its strength and has gas on both sides, that the joined pocket has all the gas of both, and that no other pocket changes. Finding the walls and working out their stretch and strength is only tested. Apart from joining, a pocket takes in dissolved gas and leaks some back as the hours pass.

**A poke vents only the pockets that it opens to the air.** It's proved that a finger or a spoon empties each pocket that it opens and leaves every other as it was, and that it never opens one that's marked as buried or is more than a skin's thickness from the tool. Marking which pockets are buried, and measuring that distance, is only tested. A poke also strains the walls near it, which may then fail by the rule above. A pocket at the surface can burst by itself too, if it outgrows its skin.

## What's only tested

- How the paste moves: rising, springing back, caving in, lifting the lid and spilling. These are tried on a few fixed seeds, and the size of a cave-in varies from jar to jar.
- That the rules hold from tick to tick under random play.
- The yeast, the page's words and figures, the list of mischief, and the shapes of the pockets.
- The pointer, touch and the keyboard, including gestures that are interrupted.

Tests read only a few pixels of the picture. They run the sounds, but nobody has listened to them. The physics is tuned to be fun, and isn't a guide to baking.

## The code

The paste is 850 soft, sticky discs, tied by strands of gluten. Any of them can hold a pocket. Everything is in site/src.

| Part | Files |
|-|-|
| The rules | gas, walls, probe, and starter, which ties everything together |
| The yeast | culture, foam |
| The physics | parcel, strands, paste, lid, hand, jar, air |
| What's shown | outline, crumb, smears, puffs, mood, notebook, camera |
| The page | kitchen (its state), app, stage, controls, readings, sound, picture/ |

The page uses Stet's look, icons and shortcuts. It leaves extra/gestures, which is for panning and zooming and holds back a drag until it can't be a tap, where a finger has to act at once. It leaves toasts too, since a ticked-off deed should stay in its list, and not cover the controls.
