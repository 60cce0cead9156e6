# Reviews

## 2027-01-09, at c402e25

Two small bugs, both in what the page says. None was found in the rules, the scores or what's saved.

### What I tried

- The built page in Chromium, by mouse, keys and emulated touch, in windows from 320 by 560 and 568 by 320 up to 1280 by 800. The ticket's six cases are right.
- 1,890 random moves in that page, read back from the drawing and checked by a model written apart from the code: landmarks, allowances, the seam, reloads, and at 285 dockings the land that came back, its message and its undo. In 17 of those, both families had lost the same place.
- 14,854 random dockings across all 1,200 weddings, in a test. None left land that could have come back, beat its fit's survey or the page's best, or changed on its way through the album.
- All 1,200 weddings in Chromium. Each shows its published best, and the slowest opened in half a second. Docking with eight tiles to take back took 22 ms.
- Double clicks, drags that end outside the sky, Back during a drag, two tabs, odd addresses, a damaged album, and storage that's full or blocked.

### Bugs

Each begins with nothing saved.

**1. The advice blames land "shaved elsewhere" when there is none.**

- Input: wedding 2, in a wide window. Press Up five times and Left ten times. Four tiles overlap, and the page says to tap one. Tap the overlap at (1, -3). Green gives it up, and (2, -4) falls with it.
- Right answer: advice that's true. The only cut is the one in this overlap, and the way on is to tap it again so that purple gives it up. A survey finds the fit worth 14.
- The page says "3 tiles overlap. To pay for that, first restore the land that was shaved elsewhere." Restoring (2, -4), the only tile lost elsewhere, leads back to the four overlaps and the advice to tap.
- The reverse happens too. At wedding 1, press Left three times, and tap (7, 2). Now land shaved elsewhere does have to be restored first, but the page says "Tap a striped tile to shave it". Both families refuse the only striped tile, (3, 2), and the advice stays the same.

**2. A pinch can wipe a survey's finding.**

- Input: wedding 12, on a touch screen of 390 by 800. Tap "Survey this fit". Then pinch, with the first finger sliding 14 pixels left before the second lands.
- Right answer: the finding stays. README.md says that it "stays until the next move", and that a pinch isn't a move.
- The finding is gone, though the purple realm ends where it began and there's nothing to undo. If the first finger keeps still until the second lands, the finding stays.
- A refusal goes even then, though README.md says that it too should stay until the next move. At wedding 1, tap the tower at (1, 1), and pinch: "Applemere will never give up its tower" is gone.

### For the owner to decide

README.md allows each of these, or says nothing of it, but a player could be hurt.

- **An album that's cut short starts empty, without a word.** With only its last character missing, wedding 1's dance of 17 shows as "Not yet wed". The old text is kept in the browser's storage, but the page neither says so nor offers it back.
- **One wrong figure loses a good dance for good.** With a saved 17 changed to 18, the moves still make a dance of 17. A dance of 1 step then replaces them, and no copy is kept.
- **Docking in one tab drops another tab's draft.** Set up wedding 1's 17 steps in one tab, dock for 1 step in a second, and reload the first: it's back at the opening.
- **Striking out an entry can't be undone,** and the next entry's bin slides under the finger. A double click strikes out one, but two taps about half a second apart strike out two.
- **On a very small screen, the message hides land.** At 568 by 320, a survey's finding covers much of the green realm at wedding 12's best fit, until the next move.

The limits on a killed browser and on the bare address are as README.md gives them, and the owner has already accepted both.

## 2027-01-09, a second look, at 27ab21b

Two more small bugs, both with the mouse, and each shaves a tile that the player didn't choose. One Undo puts it back. None was found in the rules, the scores or what's saved. The code is as it was at the review above, so that one's bugs are still open.

### What I tried

All but the last were in Chromium, on the site that `stet release` writes. The release passes.

- The mouse and the keys used together, drags that begin on a striped tile, right clicks, long presses, two-finger taps, held keys and quick repeated clicks.
- A wedding played by the keyboard alone, and the keys after the focused tile or button has gone.
- A page that Back brings out of the browser's cache, and a frozen tab. Both pick up the notebook entries that were made meanwhile.
- Dark mode, forced colors, reduced motion, and the notes that the music plays, with its switch turned off in mid-dance.
- The hints' hearts at the first 240 weddings. Landmarks hide at most 55% of one.
- Wedding 12 with 1,200 records in the album, on a processor slowed six times. The slowest move or survey took 0.12 s, docking 0.19 s, and opening the album 0.43 s.
- All 1,200 weddings, in a test. No realm has a lake that its drawing would miss, and every opening and every fit that touches is within the purple realm's reach.

Other browsers, real touch screens and screen readers are still untried.

### Bugs

Each begins with nothing saved, in a window of 1280 by 800.

**1. Taking hold of the purple realm and turning it shaves a tile on letting go.**

- Input: wedding 1. Press Q three times, Up, and Left four times. Hold the mouse button down on (6, 2), and keep the mouse still. Roll the wheel down one notch, or press E. Let go.
- Right answer: the realm has turned, and nothing is shaved. The player held it to turn it, and didn't tap. That's what happens if the mouse wobbles 12 pixels while it's held.
- The page says "Heatherhigh gives up 1 tile". It takes the tile that the turn brought under the pointer, not even the one that was pressed. That's all that Heatherhigh can spare, so the cut at (3, 2) that this fit's 17 steps need is then refused.

**2. The mouse's outline can mark one tile while a click shaves another.**

- Input: wedding 1. Rest the mouse on (3, 0), which gets a white outline. Leave the mouse there, and press Q twice, Up, and Left four times. Wait for the view to settle, and click.
- Right answer: the outlined tile is the one that a click shaves, since the outline is there to show that.
- The outline stays on (3, 0), which is now two tiles from the pointer, and the click shaves (1, 0).

### For the owner to decide

- **Docking with full storage deletes the one saved copy.** Set up wedding 1's 17 steps, fill the browser's storage, and dock. The page says that it couldn't save, but the draft goes all the same, so after a reload there's neither a dance nor a draft. If there's room again before the reload, the next docking saves the dance too.
- **If the page never hears the mouse button come up, the drag goes on.** The purple realm then follows the bare pointer, and "Survey this fit" and S do nothing, until Escape ends it. I saw this only by leaving out the release. A context menu that opens during a press might do the same.
- **A wheel that reports lines or pages may not turn the realm.** A notch of three lines, or of one page, does nothing. I saw this only with made-up events, since Chromium here reports pixels.
