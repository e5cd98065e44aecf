# Reviews

## 2027-01-08, of cb5f920

I built the page and drove it in Chromium, by mouse, finger and keyboard, at widths from 320 to
1,920 pixels.

- I compared 60 random studies with a model of my own, which shares only the sun's declination with
  the page. They took in the poles, odd bearings, 30-story towers and places that were already
  short. Each place's sun, the headroom of cells and buildings, the fills and the floor area agreed.
- I found nothing wrong with damaged, doubled and out-of-range files, odd names and numbers, two
  tabs, a double press on a building's fill, or 1,400 random steps. On full grids under the midnight
  sun, no step took much over a second.
- I didn't try another browser, a killed browser, or two tabs saving at the same instant.

### Bugs, worst first

**1. Going back to a study loses other studies from the site menu, for good and with no warning.**

- *Input:* On Foundry Block, raise a cell, title the study "Scheme A", and choose Foundry Block in
  the site menu. Make Scheme B and Scheme C the same way, so that the menu leads back to all three.
  Now compare B and C through the year: go back to B and set January 21, and go back to C and set
  January 21. Do the same for February 21, April 21, May 21 and June 21. Reload.
- *Right answer:* The menu still leads back to Scheme A. README.md says that it keeps the last ten
  studies that an example or a file has replaced. There have been three, and none was edited since.
- *What it did:* Scheme A left the menu at the ninth switch, and is nowhere in the browser's
  storage. The menu has ten lines, five that read alike for B and five for C.
- *A second way, with no change of day:* Have an example replace ten different studies, and work on
  an eleventh. Go back to the oldest, press Undo as the notice suggests, and reload. The menu should
  have the same ten. It has nine, and the oldest is gone. Going back to the newest loses the oldest
  too.

**2. A building's fill can add far more than was shown, on cells that weren't marked.**

- *Input:* On the blank sheet, raise 4 stories of homes on J10 to K12, and name it "Ash House".
  Raise 4 on J13 to K13, and inspect J13. Type "Ash House" as its name, without Enter. The page says
  "This building could take 26 stories more, or 1,872 m²." Tap "Fill the building with" Shops.
- *Right answer:* The floor area grows by 1,872 m², or else nothing is built and a notice says so.
  TICKET.md says that a fill changes no other cell, and adds exactly the area shown.
- *What it did:* The floor area went from 1,152 to 8,640 m², which is 7,488 m² more. All eight cells
  went to 30 stories, with no notice. With a finger, no frame ever showed 7,488 m². With a mouse, it
  showed only once the button was down. Undo takes the fill back.
- *Likewise:* On Foundry Block, raise 2 stories on K10 to L11, enter set-up and inspect L11. Type a
  bearing of 10, without Enter, and tap the building's Homes. It showed 1,584 m², and added 1,008.

**3. A double click on a place in the list can change a minimum.**

- *Input:* On a fresh Foundry Block, in a window of 1,440 by 900, double-click the lower half of the
  row for Alder Row yards, a little left of its middle, at (1245, 500).
- *Right answer:* The place's details open, and the study doesn't change.
- *What it did:* The details opened, and "Yards need" fell from 5 h 30 min to 30 min. That holds for
  every yard, and was saved with no notice. At (1315, 500) it rose to 16 h, and the brief said "Too
  little sun for 2 places". Undo takes it back, if it's noticed before a reload.

### For the owner to decide

These are known, or look deliberate, but could hurt someone.

- **A cell's fill may build more than it shows.** On the blank sheet, J10 has 4 stories, and a
  finger is holding a stroke of 20 more on it. The page offers 6 stories, and "Fill it with" builds
  26, with no notice. A building's fill refuses in that case.
- **A place can pass only because of how sun is sampled.** On Ropewalk Court, Skipper gardens shows
  11 h 54 min, with 54 min to spare. With nine points a cell I got 10 h 22 min, as README.md does,
  which is below its minimum. The page's help says how it samples, but not that this flatters.
- **A fill protects only the chosen day.** On Foundry Block, raise 2 stories on K10 to L11 and fill
  the building on June 21. On March 20, Schoolyard is then short.
- **With the browser's storage full, opening an example can lose work that was already saved.** I
  filled the storage, and opened the blank sheet over an edited Foundry Block. The page said "Your
  changes couldn't be saved on this device", and the menu offered the old study. After a reload the
  blank sheet was open, and the old study was gone.
