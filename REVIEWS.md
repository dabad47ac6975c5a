# Reviews

## 2027-01-08, of 6909398

I drove the built page in Chromium, with a mouse at 1280 by 800, and with emulated touch at 390 by 844 and 844 by 390. I tried my size with the Showroom, codes, links and Undo; two tabs, a frozen tab and Back; double clicks; odd budgets and codes; and damaged and full storage. From each showroom bicycle I chose every part and took every offer, 1,369 in all, and read back the count, total, sheet, size and Undo. A test that isn't committed checked the reasons in 14,233 offers, from random bicycles, locks and needs. Two bugs turned up.

### Bugs

**1. Pressing an offer can fit a different bicycle from the one on its card.**
- *Input:* At 1280 by 800, pick the Road racer, set a budget of `3200`, and press Meet my needs. The card keeps the Swift Carbon Racer, and says "$3,199.87 in all" and "Make 9 swaps". Type `2800` in Budget, without Enter or Set, and click "Make 9 swaps".
- *Right answer:* The offer that was pressed, or no change until the new offer has been shown. README.md says that an offer's button makes that offer, and that one which replaces the frame says so at its top.
- *What it did:* It fitted a Dove Step-Through, 6832-3277-5222-32V5 at $2,730.72, and closed the offer. That card could only have shown while the mouse was down. Undo brings the Road racer back. README.md says that a new budget can change the offer, but not that the same press takes it.
- *In a clash too:* On the Trail bike, set Steep and `3200`, and choose the Plover Gravel. Type `3400`, and click the button of Meets your needs, which says $3,187.84. The bicycle is 4553-66A9-A532-33H3, at $3,207.84.

**2. An offer gives a reason for a new frame that the new frame makes worse.**
- *Input:* Pick the World tourer, and choose the Corgi 50 tires.
- *Right answer:* The reason for the Wren Mini Velo is the clash that it mends: these tires hold the cranks 177 mm up, and the pedals need 260.
- *What it did:* Both offers swap the Albatross for the Wren because "The tires and fenders need 60 mm of width, and the frame clears 57 mm." The Wren clears only 54 mm, as the fourth swap then says. The cranks aren't mentioned on either card, so a customer would think that giving up the fenders could save the frame. The bicycle that's offered does fit. This is rare: 7 of the 14,233 offers had a swap that its reason didn't call for, all with 20-inch wheels, and none from Meet my needs.

### For the owner to decide

README.md allows or names the first five, and I saw each.
- **A code or a link ignores my size,** as README.md asks at its top. Press L, and open 5646-4533-2345-34Y4. It's in M, though the ticket says that any other bicycle comes in my size. The warning is beside the size buttons, and isn't on the build sheet.
- **A size pressed in another tab can arrive by a reload.** Paint the Gravel explorer Plum, and make a new visit. Press L in a second tab, and reload the first. Its M is now an L, and the M isn't among the earlier bicycles. A tab keeps its own bicycle only once it's been worked in.
- **A tap on an offer is lost on a phone while a budget is half set.** At 390 by 844, choose the Shrike Hardtail, type `2600` in Budget, and tap an offer's button or Never mind. The budget is set, and the tap does nothing. The ticket mended this for tabs and shelves.
- **Locks can drop out of the save.** Lock a part, open that bicycle's own code, and reload: the lock is gone, and nothing is listed. A lock also leaves the save if a second tab, which opened the same bicycle before it was locked, then changes it.
- **Work that's undone isn't listed.** Paint the Gravel explorer Plum, pick the Town bike, paint it Moss, press Undo twice and reload. The Moss one is gone.
- **Undo goes back 1,000 steps,** though README.md says that every change can be undone.
- **At 844 by 390 with touch,** Pedal overlaps the top of Zoom in by about 6 px.

## 2027-01-08, of 101464a

The code is the same as above, so I looked where that review didn't. In Chromium I printed to PDF, used the keyboard alone, and followed what's in view on a phone that's been scrolled. I tried eight more window sizes, dark mode and high contrast; zooming, pedaling and sorting the sheet; odd links, a site in a subfolder, and blocked storage. Over 28,000 random steps, I checked the total, weight, speeds, needs, locks and three checks against my own sums from the catalog. None was wrong, nothing panicked, and no step took over 0.2 s. Touch was emulated, and I used no real phone or printer. Three more bugs turned up, all in layout.

### Bugs

**1. The printed total can land on top of a price, so that neither can be read.**
- *Input:* With touch, at 390 by 844, pick the Town bike. Print it on US Letter, upright, with the default margins of 0.4 inch.
- *Right answer:* Twelve prices that can be read, with the total below them. SPEC.md asks for a priced build sheet, and README.md says that it prints.
- *What it did:* On page 2, "Total 12.73 kg $1,444.40" is printed over the Market Day Kit's line, with its 1,480 g and $109.99. The same happens to the Gravel explorer at 768 by 1024.
- *With a mouse too:* On A4 in landscape, the total is printed over that line, and a rule strikes out the saddle's. On Letter, in landscape or with 1-inch margins, a rule runs through the total. On Letter with the defaults, page 1 ends with "This code brings back exactly this bicycle." and no code, which is on page 2. Only A4, upright, with a mouse, kept the sheet whole.

**2. On a phone, locking a part from an offer can hide the answer.**
- *Input:* At 390 by 844, on the Gravel explorer, tap the Shrike Hardtail. Scroll until the first offer's crankset swap is in the middle of the screen, and tap its lock, Keep my crankset.
- *Right answer:* "There's no way to fit it that keeps everything you've locked", and Unlock the crankset, in view. README.md says that the page tells you which locks to lift.
- *What it did:* The offers vanish, and the screen has the drawing, the three checks and the gear chart. The sentence and its button are behind the drawing, and nothing in view says that the crankset is now locked. At 844 by 390, the screen has just the gear chart. Scrolling back up finds the answer, and at 1280 by 800 it stays in view.

**3. On a phone, tapping a part of the drawing can open its shelf off the screen.**
- *Input:* At 390 by 844, open Fork, and scroll down to the Anvil Twenty, its last part. Tap the saddle in the drawing, which has stayed at the top.
- *Right answer:* The saddle's shelf, in view. README.md says that clicking a part of the drawing opens its shelf, which names the fitted part at its top.
- *What it did:* The shelf and the drawing both end up wholly above the screen, which has the three checks and the gear chart. At 844 by 390, it has the build sheet.

### For the owner to decide

- **Just looking at codes can lose your own bicycle.** Paint the Gravel explorer Plum. Open six different codes that aren't showroom bicycles, such as the World tourer in six other paints, and reload. The Plum one is gone, and the list has five that you never changed. README.md allows this, though looking at links or the Showroom crowds nothing out.
- **In high contrast (forced colors), the fitted part's name and price can't be read** on its card. They're white on near white, or black on near black. Eight of the nine paints are blank circles.
- **A half-set budget loses a click with a mouse too.** At 1280 by 800, scroll until Budget and the gear chart both show. Type `2600`, and click mph. The budget is set, and the chart stays in km/h.
- **A good link is refused if words or a full stop follow it** in Open a code, though words before it are fine. With a full stop, the reason is "A code has only letters and digits, and never 0, 1, I, L or O."
- **Shift+Tab can put the focus behind the top bar.** At 1280 by 800, that hides Print, mph and km/h.
