# Reviews

## 2027-01-09, at f408b3b

I found one bug.

**Tried in Chromium:** feeding and baking with the hand in and near the jar; 400 random moves, after each of which the gas added up and Escaped hadn't fallen; both sides of each verdict's limit; loaves of 0, 1 and 850 holes; saved shelves that were cut short or edited; full storage; two tabs; held and modified keys; and a 320-pixel window.

**Tried on the jar's model:** each flour in each kitchen at each speed; feeds from 3 to 24 hours, also after a stir or a thump; eight feeds in a row; 300 hours of neglect; and half a minute of hard stirring or drumming. No proved rule broke, and nothing panicked.

### Bug: a feed just after the pointer was over the jar throws paste out, and earns mischief

**Input.** On the first screen, press Pause. Move the mouse to the middle of the jar, without pressing. A second later, click Feed, and touch nothing more. Look five seconds after the pour.

**Right answer.** The paste lies about level at the rubber band, Height reads 1.0×, and no mischief is earned. TICKET.md says so of every feed, and README.md's "Feeding" gives the same rules. The player hasn't touched the paste.

**What it did.** The stream is scattered over the lid, the outside of the glass and the counter. The paste settles well below the band, and Height reads **0.8×**. **"Let it creep down to the rubber band" is ticked off,** at 0h 00m and with no pockets.

- F and Bake do the same, and so does a click on the jar a second and a half into the pour. Clicking the jar, and then Feed a second and a half later, gave 0.7×.
- On the model, all eight ten-hour jars lost 141 to 148 of their 850 parcels this way, and earned the deed. With the hand away, the same jars lost none. A click during the pour lost up to 288.
- It happens with either tool, if the pointer last moved near the middle of the jar within about a second and a half of the feed. That's an ordinary way to reach the Feed button, which is just below the jar. After two seconds, or with the tool held in the paste throughout, at most two parcels were lost.
- The next batch suffers. Baked at nine hours, all eight of those jars gave less gas than with the hand away, and two missed the Prize that they'd have had.

### For the owner to decide

- **An untouched batch can still be told "Somebody has been bothering this one."** I left 16 second batches of white flour alone, in a mild kitchen at Slow, and baked a copy of each at four times while it was ripe. All 32 loaves up to 9.2 hours were Prize loaves. Of the 32 at 9.9 and 10.8 hours, three were Mouse holes and eight were Good loaves.
- **Some lively batches never lift their lid,** though SPEC.md says that a lively one does. README.md admits it. No flour did in a cool kitchen, where rye stops at 1.4× and is usually a Brick when it's ripe. In a mild one, rye lifted it only at Race, and no advice suggests more warmth.
- **A tab can stop saving until it's reloaded.** Bake while storage is full, free the storage, bake in a second tab, and then bake in the first again. The first still says that the browser wouldn't save, and shows a different shelf from the second. A reload loses both of its new loaves. With no second tab, it recovers at the next bake.
- **A hand that only hovers can cost gas.** Waving it for ten seconds over a paused eight-hour batch let out 754 of 18,536 units, where none left with the hand away. At five other ages it cost nothing. README.md lets it brush the paste.
- **Holding B bakes again as each pour ends.** Eight seconds put three loaves on the shelf, so a longer hold would push off the five that were there.

## 2027-01-09, a second review, at 6fce45f

I found one more bug, which is only in how the page looks. The code hasn't changed, so the bug above is still open, and I didn't try it again.

**Tried in Chromium, with the real clock:** stirring in a wide window; letting go over the panel, over a button and outside the window; two mouse buttons at once, and Space with the mouse; leaving during a pour and coming back; a frozen tab; dark mode and forced colors; and twelve bakes in a row, after which the shelf and the best were right and memory hadn't grown.

**Tried on the jar's model:** where paste ends up after stirring, dragging and drumming; changing tools in the middle of a push; a thump at eleven moments of a pour; and the titles through 36 untouched batches. The ticket's case 5 held at 15 places in each of 12 jars. All 120 clicks on a young batch earned a bounce, and all 141 on an "Old and fragile" one, of any flour, earned a cave-in. Nothing panicked.

### Bug: paste that's stirred out of the jar stands on the counter as a tall, straight pole

**Input.** Open the page in a window of 1600 by 800. Press Race, and Pause at about 6h 30m. Take the spoon, and drag it in clockwise circles for eight seconds. Center them on the rubber band, make them two thirds as wide as the jar, and take a second and a quarter over each. Let go, wait twelve seconds, and look at the bag of flour. Jars differ, so it may take a few reloads.

**Right answer.** Paste that's flung over the rim lands on the counter and lies in a blob, or flies out of sight. SPEC.md's starter is a paste that creeps and collapses, and nothing at that spot could hold it up.

**What it did.** The paste stood on end in front of the bag, as a perfectly straight, upright rod, about as thick as the glass. That happened in four of ten tries, and the rods were 70, 112, 160 and 226 high, where the rubber band is at 177 and the rim at 372.

- On the model, the same stir left a pole of 50 or more in 8 of 16 jars at six or seven hours. Dragging a finger does it too, and so does stirring from side to side. The tallest was 491, which is well above the lid.
- It stays there. One of 309 was still 122 high after five thumps and thirty more hours. A feed clears it.
- It's out of sight in a window of 1280 by 800, and in the 900 by 700 that the page's tests open.

### For the owner to decide

These are all from the model.

- **Rough handling earns the two "Let it…" deeds, even at Pause.** Dragging a finger in circles at five or five and a half hours splashed the glass, and earned "Let it creep down to the rubber band" in 7 of 12 jars that had never reached the rim. One also earned "Let it lift its lid", as did two of six that were drummed on at six hours.
- **A pour doesn't lie level if a finger is held in it, or the counter is drummed.** README.md tests that only with the hand away. Five seconds after the pour, 27 of 30 held fingers had left the surface more uneven than the ticket's quarter of the depth, and the worst by more than twice that. Drumming left about a third of the depth, in three jars of three. A single thump or a held spoon earned no mischief, and spilled nothing.
- **An untouched batch can bake into a Mouse hole while the advice is "Bake it now",** and not only with white flour in a mild kitchen. I saw it with warm white, mild wholemeal and warm rye, in 4 of the 36 batches.
