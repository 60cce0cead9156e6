# Docking the Wedding Islands

This is a puzzle in a web page. Two flying realms are to be joined by marriage, and their coasts don't agree. You turn one against the other, shave a little land from each, and dock them. The guests then dance along the seam, and your aim is to make it as long as the best docking that the page found.

It's written in Stet, and drawn in HTML and SVG. Stet's pages are experimental, and this one has only been tried in Chromium.

## Running it

    stet run --watch    # This serves it at http://127.0.0.1:8080, and needs Node 22.15 or later.
    stet test           # Some of the tests need Chromium.
    stet prove
    stet release        # This writes the site to site/dist.

## Playing

1. **Fit.** Drag anywhere in the sky to slide the purple realm, and turn it with the buttons or the wheel. The arrow keys slide it too, and Q and E turn it.
2. **Shave.** Tap a tile to shave it, and again to restore it. Overlaps are striped, and each tap on one passes the loss along: to the green family, to the purple one, and then to neither. The keyboard reaches overlaps and shaved tiles, with Tab and Enter.
3. **Dance.** Dock once nothing overlaps. Land that was lost for nothing comes back first. Matching the page's best earns three rings, and four fifths of it earns two.

A *fit* is the purple realm's turn and place. "Survey this fit", or the key S, finds what it's worth without any tapping, and the wedding's notebook keeps the five best that you've surveyed. Choose an entry to fly there with the survey's cuts made.

There are 1,200 weddings, which grow through the first twelve. Each has its own address, such as `?wedding=7`, to send to a friend. Hints trace the page's best seam, and cost nothing. The album keeps your longest dance at each wedding in this browser, and a wedding that you leave without docking is as you left it when you come back.

## An example: three rings at wedding 1

Use a window that's wider than it is tall, in a browser where you haven't played wedding 1. A private window will do.

1. Run `stet run --watch`, and open http://127.0.0.1:8080/?wedding=1. Applemere is the green realm, and Heatherhigh is the purple one.
2. Press Q twice, Up once, and Left four times. The page says that 2 tiles overlap, and stripes them.
3. Click the lower striped tile, which is under Heatherhigh's tower. Applemere gives it up.
4. Click the other striped tile. Applemere's orchard stands there, so Heatherhigh gives way, and the coasts now meet for 17 steps.
5. Click "Dock and dance". When the dance ends, the page says "A perfect match", and shows three rings.

## The rules

A rule that's marked **Always** must always hold, and four of those come from [the brief](SPEC.md). The rest settle what the brief leaves open.

### Land and cuts

- **Always (brief).** Trimmed land is counted in whole tiles, against each family's own allowance.
- **Always (brief).** A cut that would remove or detach a tower or an orchard is refused.
- Land is made of hexagons. A realm slides by whole tiles and turns by sixths, and may fly over the other on its way.
- Only a tile on the coast can be shaved.
- Plain land that a cut sets loose falls, and counts against the allowance. If the family can't afford it all, the cut is refused.
- Every cut can be taken back. Restoring a tile also takes back the cuts that depended on it.

### The mouse and the finger

- **Always.** A click never shaves a tile other than the outlined one.
- The mouse's outline is on the tile that a click would tap, even as the view moves. It stays on a pressed tile until the press ends or is no longer a tap. If the window is resized or scrolled, it goes until the mouse next moves.
- A press during which the purple realm turns or slides, by any means, is no tap, even if it ends where it began.
- A finger that just misses an overlap or a shaved tile still taps it, unless it's on the middle half of another tile.

### Docking and the score

- **Always (brief).** The realms never overlap when they're docked.
- **Always (brief).** Only one continuous stretch of contact is scored. It's the longest, at one step for each side of a tile.
- The page tries every pose, with every way of sharing out the overlap. It doesn't try cuts outside the overlap, so its best is only the best that it found, and there's a verdict for beating it.
- The hints' hearts are at least 16 pixels wide.

### Land that comes back at docking

- When the player docks, the families take back all that they can of their lost land that lies in open sky, whether it was shaved or fell. The purple realm doesn't move.
- A lost tile that the other realm stands on stays lost, and so does land that could only hang from it. If such a tile had fallen with a cut that's now taken back, it counts as shaved from then on.
- A place that both families have lost can go back to only one. It goes the way that brings back the most tiles in all, then the way that gives the longer dance, and then to green.
- Docking never costs a family a tile, and the dance is never shorter than the stretch that was shown before it. That stretch, and whether Dock is offered, go by the realms as they stand.
- The dance, the rings, the allowances and the album go by the realms with the land back. A survey, the page's best and a dance that's already in the album get nothing back.
- Until the player undocks or asks for the page's best, the page says how many tiles each family got back, naming only those that got any.
- The land stays after undocking, and its return is one step to undo. If nothing comes back, there's no step, and nothing is said. Docking during a drag leaves two steps to undo: the drag, and the land's return.

### Surveys

- A *sharing* makes one family or the other give up each overlapping tile, under the usual rules for cuts. It starts from whole realms, and cuts nothing outside the overlap, though land may fall.
- A fit's worth is the longest dance of any sharing. Among equals, the survey takes the one that loses the fewest tiles in all. Then it takes the one in which green keeps the first overlapping tile on which they differ, reading rows from the top, left to right. A tile that falls isn't kept.
- A survey's *finding* gives the worth and each family's loss, or says that the realms don't touch or that no sharing can dock.
- A survey moves and shaves nothing, is no step to undo, and costs no rings. It does nothing during a drag or once docked.

### How long a message stays

- A finding stays until the next move, and so does what was said of a tap, except that a survey clears that.
- A refused tap, a tap on empty sky, a hint, a pinch and an undo with nothing to undo aren't moves, and nor is a drag that's cancelled or that changes nothing.
- During a drag, both messages show only while the realms stand as they did when it began, so a finding never shows for another fit.

### The advice

Where tiles overlap, the page gives the first of these that applies.

1. If no sharing can dock, it says so and suggests another fit, and never says to tap or restore land. While a survey's finding says that no sharing can dock, the advice doesn't repeat it.
2. It says to tap a striped tile, if shaving more of those, with every cut so far kept, can lead to a docking. **Always.** This advice is never given otherwise.
3. It says to restore the land that was shaved elsewhere, if a tile has been shaved outside this fit's overlap of the whole realms. Land that only fell doesn't count. **Always.** This advice is never given otherwise.
4. It says to tap a tile that has already been given up, to change who loses it.

### The notebook

- It holds five surveyed fits that have a worth, longest first, and among equals the earlier surveyed first. A sixth pushes out the last, and if that's the new one, the page says that it wasn't kept. Surveying a listed fit again changes nothing.
- An entry is marked while the purple realm is drawn in that fit, whatever has been shaved. Any entry can be struck out, even once docked.
- Choosing an entry replaces the player's fit and cuts with the survey's, as one step to undo. It does nothing during a drag or once docked. Undo never alters the notebook.
- Each wedding has its own notebook in this browser, which its tabs share. Only the fits are saved, and they're surveyed afresh when they're read. An entry that's damaged or has no worth is left out, and the others stay. If the browser won't save the notebook, a line under its entries says so.
- On a small screen the notebook is behind a button, so that it takes nothing from the sky.

### Drafts

- An arrangement is saved as a *draft* at each move, without its undo steps or hints. There's no draft while the realms are at their opening. A draft that can't be saved is only missed at the next visit, since the page doesn't report it.
- **Always.** Docking removes the draft only if the album, as the browser has saved it, has a dance at that wedding that's at least as long. Otherwise the draft stays as it was arranged, and the page says that it couldn't save.
- Tabs share a wedding's draft. The later move wins, and docking in one tab drops the draft that another made.

### The album and addresses

- Only docking adds to the album.
- A saved dance counts only if its moves replay to the length that was saved. Otherwise its card says "Not yet wed", and the next dance takes its place, with no copy kept.
- A saved dance that can't be read at all is left out, and the others stay. If the saved text isn't even JSON, the album starts empty. Either way there's no notice, but the next save keeps the old text in the browser's storage, under the album's key with `.replaced` or `.unread` after it.
- An address that names no wedding opens the first that has nothing saved. That choice alone doesn't replay the album, which would slow the page's opening. So it skips a wedding whose saved dance no longer replays, though its card says "Not yet wed".

## Limits

- **Nobody should expect to beat the page's best.** A one-off search that also tried cuts outside the overlap found nothing longer at any of the 1,200 weddings.
- **The keyboard has no cursor for all the land.** It shaves other land only by way of an overlap: fly the purple realm over the tile, shave it, and fly off. No wedding's best needs that.
- **Saves may not outlast a crash.** The album, the drafts and the notebooks are in the browser's local storage, where a browser that's killed can lose the last minute of saves.
- **Striking out an entry can't be undone.**
- **On a very small screen, a message can hide land.**
- **A wheel that reports lines or pages may not turn the realm.**
- **A drag whose release is never heard goes on until Escape.**

## What's proved

The proofs are of the game's rules, and hold for any realms and any sequence of moves. They all have two gaps:

- They stop short of the page, but for one on when a draft is removed. Which tile a tap lands on, the figures, messages and advice that are shown, undo, and the browser's storage are only tested.
- Nothing proves that the code won't panic or run forever.

The brief's rules are proved, and also hold for the page's best, a survey, a draft and a dance from the album.

- Docked realms never overlap.
- The seam is the longest unbroken line of contact, and no side in it counts twice. Two sides join just when they meet at a tile's corner.
- A realm never loses more tiles than its own allowance, whether they were shaved or fell. It never has a tile that it didn't start with, and no tile counts twice.
- Every tower and orchard stays on its realm's land, and that land stays in one piece.

These are proved of the player's moves.

- A cut is allowed just when its tile is on the coast, and the family can do without it and still keep its landmarks on one piece of land, within its allowance.
- An allowed cut takes its own tile, and any land that it sets loose, and nothing else.
- A refused cut changes nothing, and its reason is true. If it's too costly, the cost is exact, and is more than the family has left. That a tap passes this reason on unchanged is only tested.
- Restoring a tile brings it back, and never costs any land. It takes back another cut only if that cut would now be refused, or would take the tile away again.
- It's the tapped tile that goes or comes back. A tap costs only the family that it names, and its cost is the number of tiles that went.
- Taps pass the loss from the green family to the purple one and then to neither, skipping a family that can't spare its tile. A tap names just the families that were asked and refused.
- A tap does nothing just where neither family has lost that tile or can spare it.
- Turning and sliding leave both realms' land alone, and never stretch or mirror a realm. The purple realm turns about a fixed point, and slides by the step that it's given.

These are proved of docking and scoring.

- Realms can dock just when they touch without overlapping.
- Where realms can dock, the stretch that's worked out beforehand is their seam as they stand. The dance, with the land back, is never shorter.
- Taking land back doesn't move the purple realm, and costs neither family a tile. If no tile comes back, nothing changes at all.
- No other way of taking land back, within the rules above, returns more tiles in all. Among equals, the longer dance wins, and then the one that gives green more.
- A wedding's opening, its best, its draft and its dance in the album all use that wedding's own realms.
- A dance earns three rings just when it's at least as long as the page's best, and a longer dance never earns fewer. That no docking beats the page's best is only tested.

These are proved of surveys and the notebook.

- What a survey finds can dock in that fit. Its cuts are all in the overlap, and no place is cut by both families.
- No other sharing has a longer dance, and none that's as long loses fewer tiles in all. The last tie-break, by the first tile that green keeps, is only tested.
- A survey finds no worth only if no sharing can dock. It then finds that the realms don't touch just when nothing overlaps.
- A notebook never has more than five entries or the same fit twice, and its longest come first. A new entry goes after all that are as long, and only the last can be pushed out.
- Adding a listed fit changes nothing, and striking one out leaves the others as they were.
- Every entry's realms can dock, and its steps and losses are counted from them.
- Whatever text was saved, each entry that's read from it is what a survey of its fit finds. That the good entries all come back, in their order, is only tested.

These are proved of the advice on an overlap. That it's given just when tiles overlap, and which reason it gives for trying another fit, are only tested.

- It's to look for another fit just when no sharing can dock.
- Otherwise it's to shave just when the land that's left can be shared out and docked, within what each family can still spare. That a player's taps can then do it is only tested.
- Failing that, it's to restore just when a tile was shaved outside the overlap of the whole realms. It's never to pass a loss along when no land has been lost.

These are proved of the album and the drafts, where the purple realm is within 999 rows and columns of where it was grown. That's far beyond any wedding's coast.

- The album keeps the longer of a new dance and the saved one, and leaves other weddings alone. A saved dance counts as none if its moves don't replay to the length saved with them, so then any dance replaces it.
- A dance that's kept replays to the same length. That it also comes back with the same fit and land is only tested, and so is what's rescued from a damaged album.
- A draft replays to the same fit and the same land.
- The page discards a draft only after it has checked that the saved album has a dance for that wedding, or that the realms are at their opening. What those two checks answer, and that the dance is compared with the one just docked, is only tested.

## What's only tested

- The page's best isn't proved to be the longest. On small realms it's compared with trying every cut in every pose. At all 1,200 weddings it's matched by a player's taps, and compared with the list that the album's cards use.
- A survey's choice between two equal sharings is compared with a slow model at every fit of the first two weddings, and at random fits of the others.
- To check that it can be followed, the advice to tap a striped tile is compared with a slow model that tries the taps in every order, at every fit of the first wedding, and after random taps at the others.
- Tests check which lost tiles count as shaved, and which as fallen, once land has come back. The land itself is also compared with a slow model that grows it back tile by tile, at random dockings of the first twelve weddings.
- Nothing is proved of how realms are grown. A fingerprint pins the land, landmarks and allowances of all 1,200 weddings.
- Tests check that the page hands the rules the right values. After every event in them, it's checked that the realms are the open wedding's, that each entry is its fit's survey at that wedding, that a finding is the survey of the fit that's shown, that Dock is offered just when they can dock, and that the dance is on the realms as they were arranged, with their land back. These are the tested claims in `game`, and the released page doesn't check them.
- All that the page shows and does is only tested. That covers the drawing, the figures and messages, dragging, pinching, the mouse's outline, the keys, undo, the dance and saving, with full storage, and with an album, a draft or a notebook that's been edited or damaged too. The layout is tried in windows from 320 by 256 up. The tests check the tune's notes and its switch, but nothing listens to the sound.

## The code

The code calls the green realm `home`, and the purple one `visitor`.

| In site/src | What it has |
|-|-|
| rules/hex, land, edge, seam, chart | The grid, pieces of land, coasts and stretches of contact |
| rules/realm, courtship, docking, verdict | Cuts, the two realms as they're arranged, docking and the rings |
| rules/board | Undo, the drag, and how long a message stays |
| rules/matchmaker, survey, advice, reclaim | The page's best, one fit's worth, the choice of advice, and the land that comes back |
| rules/moves, album, notebook | What's saved, and how it's read back |
| rules/wedding, wilds, published, tune | The weddings, how their realms are grown, the list of their bests, and the dance's tune |
| scene/ | Drawings, made from plain values |
| game | The open wedding, its phase, and what the player can do in each |
| pointer, commands | What presses and keys do, and which presses are taps |
| camera, drawing, procession, address | What's in view, the drawing's box, the dance's progress, and the page's address |
| keepsakes, drafts, notebooks | The album, the drafts and the notebooks in the browser's storage |
| app, stage, marks, panel, score, entries, hints, gallery, help, band | The views |
| words | The sentences above the realms and in the verdict |

A file in rules/ has its tests beside it, and they share the realms in `samples.tests`. The page's tests are filed by subject, so a new one goes with the rule that it checks.

| Subject | Its .tests files in site/src |
|-|-|
| Land and cuts | steering, trimming |
| The mouse and the finger | pointer |
| Docking and the score | dancing, hints |
| Land that comes back at docking | reclaiming |
| Surveys | surveying |
| How long a message stays | news |
| The advice | advising |
| The notebook | notebooks |
| Drafts | drafts |
| The album and addresses | album, weddings |
| The picture, the layout, the wording and the page as a whole | drawing, layout, words, app |
| Helpers that the others share | player, random_play |

A wedding is grown from its number, so a change to `wilds` or to a recipe changes the weddings that people have saved and shared. A test pins them all. A change to the search that alters a best has to update the list in `published` too, and a test says so.

The page uses Stet's look, icons, dialog, shortcuts, gestures and undo. It leaves out these parts that might have fitted:

- extra/zoomable, because a drag here steers a realm, and the camera follows by itself.
- widgets/toasts, because a refusal or a survey's finding should stay above the realms until the next move.
- extra/data_table, because the notebook is five buttons in a fixed order, with nothing to sort or filter.
- widgets/menus' popover, because on a small screen the notebook needs the full width, which the dialog's sheet gives it.
- widgets/tooltips, because the game's controls have their words on them.
