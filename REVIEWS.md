# Reviews

The five bugs below have since been dealt with, and painting up to the picture's edge now gets a warning. The owner left the other questions as they are, and README.md gives each as a limit.

## 2027-01-09, of 4fff7ec

I used the built page in Chromium, by mouse, keys and touch. I tried odd entries in all four fields, double clicks and taps, two tabs, reloads, odd and repeated names, sorted linings under a new margin, 100 versions, 1,620 surface cells, pictures of one material, and walls at 45°. I also compared each example repair's verdict at margins from 0 to 5, in 42 kinds of weather. Nothing panicked, and the slowest step took about 4 s, to load 100 versions.

The weather is 20 °C, −5 °C and 55%, with no margin, unless it's given. A cell is (column, row), counted from 0 at the top left.

### Bugs

**1. A slanting wall reads too warm, so a damp one is said to have no dew.**

- **Input:** on Your own, 24 cm of brick at 45°, as in a bay. Cells where column + row is below 43 are Outdoor air, those from 43 to 59 are Brick, and the rest are Room air.
- **Right answer:** about 9.7 °C, with dew on over half of the surface, since the dew point is 10.7 °C. That's from a separate solver with smooth faces and the page's own conductivity and surface resistances, and is the same on grids of 1 cm and 5 mm. The page itself gives 9.6 °C and 60 of 60 damp cells for 24 cm of brick that's drawn upright.
- **What it did:** "No dew, but mold may grow", 10.9 °C, 0 of 60 damp, and "It needs no lining" against dew. The heat is 67.9 W/m, and should be 59.3. With brick from 35 to 59 it gives 13.1 °C, which should be 11.9. There's no warning. README.md's junctions without steel read at most 0.1 °C too warm, and How it works warns of too warm a reading only around steel.

**2. A double click or tap on Open paints on the version that it opens.**

- **Input:** on a phone of 390 × 800, scroll to the bottom of the Corner and double-tap Open beside "Patch in the corner". Or, in a window of 900 × 700, paint something, pick Fill and Insulation, scroll "As built" toward the middle, and double-click its Open.
- **Right answer:** the version as it was saved, which for the patch has 26 damp cells of 68. One Undo should bring back the earlier drawing, as the page's notice says. Try takes a double click safely.
- **What it did:** the phone's drawing gained a cell of Insulation, and showed 25 damp cells. In the window, the room was filled with Insulation, and one Undo didn't bring back the earlier drawing. The saved version is unharmed. It happens only if the picture lands under the pointer, which I saw at widths of 390, 600 and 900, and not from 960 up.

**3. A temperature with the page's own minus sign is taken as above zero.**

- **Input:** on the Corner, copy "−5.0" from the scale under the thermal picture, paste it into Outdoors, and press Enter. Typing "−8" with that sign (U+2212) does the like.
- **Right answer:** −5 °C and 24 damp cells, or a refusal, as "-2,5" gets.
- **What it did:** it took +5 °C with no message, and said "No dew, but mold may grow". The field and the pictures do show 5.0.

### For the owner to decide

Each of these follows from a rule or a limit in README.md. I saw each one, and it could mislead a landlord or lose his work.

1. **Should a larger margin be able to give a kinder verdict?** On the Window at 12 °C outdoors and 65%, "Wall lined inside" chills the coldest spot by 0.5 °C. It's "Makes it worse" at a margin of 4. At 4.5 it's "Helps", and the spot "stays at 12.0 °C", since both have stopped at the coldest air. It happens above that air too. On the Corner at 5 °C and 50%, "Patch in the corner" is "Moves the cold spot" at 0, and "Stops the dew" at 3.
2. **Should the margin stop at the coldest air?** The ticket takes it off every surface, and SPEC.md lets no cell be colder than that air. On the Corner at 12 °C outdoors, a margin of 5 takes only 3.9 °C off the coldest surface. The page says that it has stopped.
3. **Should painting up to the picture's edge get a warning?** On the Corner, paint Concrete from (0, 0) to (59, 8), and from (0, 0) to (8, 50). It's "Stops the dew", at 12.4 °C, because no heat crosses the edge. Start both at (1, 1) instead, and it's 7.7 °C with 14 damp cells. Find a lining refuses such a layer, but a painted one gets a verdict.
4. **Should a wall behind Air gap be checked?** On Your own at 60%, save a version, and draw a wardrobe with Air gap in columns 38 and 39 and Timber in 40. It's "Stops the dew", though the brick behind it reads 6.3 °C and the dew point is 12.0 °C. Air gap alone, open to the room, gets that verdict too. Only Find a lining warns of what's behind a layer.
5. **Should steel that meets steel only at a corner be flagged on the drawing?** On the Timber frame, paint Timber from (37, 26) to (41, 26). It's "The wall stays dry" at 15.3 °C, where README.md's finer solver has 11.3 °C, which risks mold. Only How it works warns of it.
6. **Should a cavity that's crossed the long way be flagged?** Take 4 cm of brick, 20 cm of Air gap and 2 cm of plaster, and all 60 cells are damp at 8.9 °C. Put Timber across the gap in every sixth row, and there's no dew at 11.8 °C. How it works doesn't mention this.
7. **Should an unsaved drawing be kept once it's replaced?** After Start over or Open, only Undo has it. A reload loses it, and so does one stroke on that junction in another tab. Start over gives no notice.
8. **Should a slanting wall get a lining?** For the wall in bug 1, all twenty are "Doesn't fit. It reaches the picture's edge", though there's ample air on both sides.

## 2027-01-09, a second look, of bf85268

The code is the same as above, so those bugs and questions stand. The weather and the cells are given in the same way.

I wrote a separate solver from README.md's rules and the code's formulas, and compared the built page with it in Chromium. That took 150 random drawings, each in its own weather and margin, and all twenty linings on 41 of them. The figures, damp marks, humidity limits, reasons for not fitting and four answers all agreed, but for one humidity limit that was a tie within rounding. This checks the page against its own rules, and not against a real wall. I also tried full, blocked, cleared and cut-short storage, Back after another tab's changes, decimal commas, dragging off the picture, the wheel, swipes and pinches, Undo's keys from several places, the versions' pages and sorting, and double clicks in the dialogs. Nothing panicked.

### Bugs

**1. After a failed save, Try again never works if another tab has saved since, and the work is lost.**

- **Input:** open two tabs, and fill the site's storage. I did that with a key of junk, so it's rare in real use. In the first tab, paint on the Corner and save it as "Mine", and the page warns that it couldn't keep that. Remove the junk. In the second tab, save a version on the Window. Go back to the first, press Try again, and reload.
- **Right answer:** "Mine" is kept, since there's room now and the other tab changed another junction. It is kept if the second tab saves nothing.
- **What it did:** the warning stayed through three presses, with the second tab closed and nearly all the storage free. Deleting a version, as it advises, didn't help. A version that was saved afterward wasn't kept either, and the reload lost both. The same happens if the room is made by deleting versions in the second tab. If that tab paints on the Window, the Corner's drawing is lost in the same way. The page does warn throughout, but it offers no way to keep the work.

**2. A double click on Cancel or Delete, in the question about deleting a version, paints on the drawing.**

- **Input:** on the Corner, in a window of 2560 × 1300, pick Fill. Press the bin beside "As built", and double-click Cancel.
- **Right answer:** nothing changes, as with one click. After Delete, only the version goes.
- **What it did:** the room was filled with Insulation, and the results became "There's no indoor surface to check". With Box, the room gains one cell of Insulation, which is easy to miss, and the count goes from "24 of 70" to "24 of 71". The drawing is kept that way with no notice, though Undo takes it back. It's like the double click on Open above, but it needs a tall window, where a picture is behind the dialog. I also saw it at 1920 × 1080 and 1440 × 1300, and not at 1920 × 950 or 1280 × 720.

### For the owner to decide

1. **Should the warning about a vapor barrier outlast Try?** On the Corner, try "Inside 4 cm", close the linings, and save it. It's "Stops the dew", and neither the results nor the version speaks of a barrier, though the old plaster reads −1.6 °C. Insulation that's already on the drawing hides the warning in the list too. On Your own, paint Insulation in columns 38 to 42. The brick behind it is at −1.6 °C, but "Inside 2 cm" has 13.4 °C behind it and no warning, since only the present surface is read.
2. **Should the graph's dashed line show the compared version's own cold spot?** It leaves out what a repair has buried. With "Patch in the corner" on the Corner, "As built" never goes below 8.9 °C while "Now" dips to 7.1, so the patch looks 1.7 °C colder. The verdict says that it "stays at 7.1 °C". At 50% with "Inside 10 cm", the line never reaches the dew band, though "As built" has 6 damp cells. Neither README.md nor How it works says how that line is drawn.
3. **Should scrolling on a phone be able to change the weather?** At 390 × 800, a swipe up that began on the Humidity slider scrolled the page, and also set 17% in place of 55%. The Corner became "The wall stays dry", and the new weather was kept, with no Undo. The margin's slider does the like. So does a plain slider in Chromium, and the touches were emulated.
4. **Should a pinch on the picture of materials paint?** A cell is about 6 pixels wide on a phone, so people will try to zoom. Spreading two fingers over the Corner's cold spot zoomed nothing, and painted a box of Insulation.
5. **Should air that's painted into the wall get a notice when it isn't sealed room air?** On Your own, erase columns 26 and 27 with Room air, from edge to edge. That cavity is heated, so it's 6.0 °C with 60 damp cells, where Air gap gives 13.0 °C and none. Outdoor air that's shut in the brick, from (35, 28) to (35, 31), stays at −5 °C and takes the coldest surface from 11.7 to 3.6 °C. Both read too cold, so they could lead him to buy a lining that he doesn't need.
