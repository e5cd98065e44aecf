# Reviews

## 2027-01-08, of cb5f920

I built the page and drove it in Chromium, by mouse, finger and keyboard, at widths from 320 to
1,920 pixels.

- I compared 60 random studies with a model of my own, which shares only the sun's declination with
  the page. They took in the poles, odd bearings, 30-story towers and places that were already
  short. Each place's sun, the headroom of cells and buildings, the fills and the floor area agreed.
- I found nothing wrong with damaged, doubled and out-of-range files, odd names and numbers, two
  tabs, a double press on a building's fill, or 1,400 random steps. On full grids under the midnight
  sun, no step took much over a second.
- I didn't try another browser, a killed browser, or two tabs saving at the same instant.

### Bugs, worst first

**1. Going back to a study loses other studies from the site menu, for good and with no warning.**

- *Input:* On Foundry Block, raise a cell, title the study "Scheme A", and choose Foundry Block in
  the site menu. Make Scheme B and Scheme C the same way, so that the menu leads back to all three.
  Now compare B and C through the year: go back to B and set January 21, and go back to C and set
  January 21. Do the same for February 21, April 21, May 21 and June 21. Reload.
- *Right answer:* The menu still leads back to Scheme A. README.md says that it keeps the last ten
  studies that an example or a file has replaced. There have been three, and none was edited since.
- *What it did:* Scheme A left the menu at the ninth switch, and is nowhere in the browser's
  storage. The menu has ten lines, five that read alike for B and five for C.
- *A second way, with no change of day:* Have an example replace ten different studies, and work on
  an eleventh. Go back to the oldest, press Undo as the notice suggests, and reload. The menu should
  have the same ten. It has nine, and the oldest is gone. Going back to the newest loses the oldest
  too.

**2. A building's fill can add far more than was shown, on cells that weren't marked.**

- *Input:* On the blank sheet, raise 4 stories of homes on J10 to K12, and name it "Ash House".
  Raise 4 on J13 to K13, and inspect J13. Type "Ash House" as its name, without Enter. The page says
  "This building could take 26 stories more, or 1,872 m²." Tap "Fill the building with" Shops.
- *Right answer:* The floor area grows by 1,872 m², or else nothing is built and a notice says so.
  TICKET.md says that a fill changes no other cell, and adds exactly the area shown.
- *What it did:* The floor area went from 1,152 to 8,640 m², which is 7,488 m² more. All eight cells
  went to 30 stories, with no notice. With a finger, no frame ever showed 7,488 m². With a mouse, it
  showed only once the button was down. Undo takes the fill back.
- *Likewise:* On Foundry Block, raise 2 stories on K10 to L11, enter set-up and inspect L11. Type a
  bearing of 10, without Enter, and tap the building's Homes. It showed 1,584 m², and added 1,008.

**3. A double click on a place in the list can change a minimum.**

- *Input:* On a fresh Foundry Block, in a window of 1,440 by 900, double-click the lower half of the
  row for Alder Row yards, a little left of its middle, at (1245, 500).
- *Right answer:* The place's details open, and the study doesn't change.
- *What it did:* The details opened, and "Yards need" fell from 5 h 30 min to 30 min. That holds for
  every yard, and was saved with no notice. At (1315, 500) it rose to 16 h, and the brief said "Too
  little sun for 2 places". Undo takes it back, if it's noticed before a reload.

### For the owner to decide

These are known, or look deliberate, but could hurt someone.

- **A cell's fill may build more than it shows.** On the blank sheet, J10 has 4 stories, and a
  finger is holding a stroke of 20 more on it. The page offers 6 stories, and "Fill it with" builds
  26, with no notice. A building's fill refuses in that case.
- **A place can pass only because of how sun is sampled.** On Ropewalk Court, Skipper gardens shows
  11 h 54 min, with 54 min to spare. With nine points a cell I got 10 h 22 min, as README.md does,
  which is below its minimum. The page's help says how it samples, but not that this flatters.
- **A fill protects only the chosen day.** On Foundry Block, raise 2 stories on K10 to L11 and fill
  the building on June 21. On March 20, Schoolyard is then short.
- **With the browser's storage full, opening an example can lose work that was already saved.** I
  filled the storage, and opened the blank sheet over an edited Foundry Block. The page said "Your
  changes couldn't be saved on this device", and the menu offered the old study. After a reload the
  blank sheet was open, and the old study was gone.

## 2027-01-08, a second review, of 363508e

The code is the same as above. I drove the built page in Chromium, and looked where the first review
didn't. The phone was Chromium's emulation, with touch events.

- I compared 60 places in 20 random studies with a model of my own, which shares only the sun's
  declination with the page. The "For" and "Alone" times, the day's chart and the cells below the
  minimum agreed, as did the year's chart for 20 of them. So did the cell under the pointer at 600
  points, on turned, tilted and zoomed views. A list of 132 shading buildings scrolled to them all.
- I found nothing wrong with decimal commas, names of odd spaces, shortcuts in fields and behind the
  help, a drag that leaves the model, downloads with odd titles opened again, one file opened twice,
  the browser's Back button, blocked storage or dark mode. The model held still during a stroke at
  nine window sizes.
- A killed browser lost 40 to 50 seconds of work, and kept the site menu. Of two strokes ended at
  the same instant in two tabs, one was lost, and 5 ms apart both were kept. README.md allows both.
- I didn't try another browser, a real phone or a screen reader.

### Bugs, worst first

**4. On a phone, scrolling the page can change a minimum, the latitude or the day.**

- *Input:* Open a fresh Foundry Block on a touch screen of 390 by 844, and scroll to the bottom. Put
  a finger on the track of "Parks need", a fifth of the way along, at (168, 743). Swipe straight
  down by 110 pixels, to scroll back up.
- *Right answer:* The page scrolls, and the study doesn't change. The finger never moved along the
  slider, and a phone has to scroll past these sliders to reach the findings.
- *What it did:* The page scrolled, which took the slider almost off the screen. "Parks need" fell
  from 8 h 10 min to 2 h 40 min, and was saved with no notice. The brief still said "Every place has
  its minimum of sun", but now of a minimum that nobody chose. Undo is the only way back to the old
  figure, and a reload forgets it.
- *Likewise:* A swipe straight up from a fifth of the way along Latitude moved the site from 40.7° N
  to 60.2° S. One from Day turned March 20 into March 2, which Undo doesn't take back. Both
  outlasted a reload.

**5. One damaged study in the site menu takes all the others with it, and nothing is said.** This
needs damaged storage. I made that by hand, and found no way to make it from the page.

- *Input:* Three times, raise some cells on Foundry Block and choose Foundry Block in the site menu,
  so that the menu leads back to three studies. In the browser's console, put one number of one of
  them out of range, and reload:
  `localStorage.shelf = localStorage.shelf.replace('"latitude":40.7', '"latitude":91')`
- *Right answer:* The page says so, and offers what was saved as a download. README.md promises that
  for a study "from the browser's storage", and the page does it when the open study has the same
  damage. The two sound studies should still be within reach.
- *What it did:* All three left the menu, with no notice and no download. When an example next
  replaced a study, the menu began again with that one alone. The old text stays in storage as
  `shelf.unread`, but nothing on the page leads to it.

### For the owner to decide

- **A pinch on the model paints.** On a phone, in Plan on Foundry Block, put one finger on Q23 and
  another on K12, and spread them. Nothing zooms, and the first finger's stroke is saved. It built
  864 m² with the tool that the page opens with, and tore down 1,728 m² with Clear. A test asks that
  a second finger be ignored, but cells are 10 pixels wide there, which invites a pinch.
- **A fill can wall in a neighbor that has no yard.** On the blank sheet, raise 2 stories on J10 to
  K14, lay a park on T10 to V14, and take J10 to J14 from the site. K12's building is offered 28
  stories more, hard against the neighbor's south side, and after the fill "Every place has its
  minimum of sun". README.md names this gap, but SPEC.md speaks of the sun left to neighbors.
- **With forced colors,** as in Windows' high contrast, the legend's colors and a place's gauge
  aren't drawn. The model keeps its colors, and so has no key.
