# Block Heights and Sunlight

A model of a city block that you paint with stories of homes, offices and shops. It weighs the
floor area that you gain against the hours of sun that are left to parks and neighbors. It's a web
page with no server, written in Stet. Stet's pages are experimental, and this one has only been
tried in Chromium.

    stet run --watch    # serves it at http://127.0.0.1:8080
    stet test           # needs Chromium
    stet prove
    stet release        # writes the site to site/dist

## Using it

- **Drag on the site** to raise or lower stories, or to lay parks, playgrounds, yards and streets.
  That works in 3D and in plan, with a mouse, a finger or the keyboard. Press `?` for the keys.
- **Choose a day and a latitude,** and play the day to watch the shadows move.
- **Click a park, a playground or a yard** to see which buildings shade it, for how long, and how
  many of its cells get less than the minimum.
- **Open Headroom** to see how many more stories each cell could take by itself. Inspect a cell to
  learn which place limits it, and to fill it. No label covers a number: one that would is lifted a
  little, or else left out.
- **Inspect one of your buildings** to see how many whole floors it could take, and to add them.
- **Meet the brief.** Each of three made-up sites asks for more floor area without leaving any place
  short of sun, or the site with less park or playground. There's a blank sheet too, and you can
  change the target, the least areas and the minimums.
- **Set up the site** to study a plot of your own: draw its line, build what's around it, and give
  it a bearing and a title.

The open study is saved in the browser. So are the last ten that you left, which the site menu leads
back to. Download a study to keep it for good or pass it on.

## The site menu

A sound study leaves the menu only by being opened, or as the oldest of more than ten when an
example or a file replaces your work.

- Going back is a swap. The study that you choose leaves the menu, and the one that you were on goes
  to its top, unless that's an example with nothing changed but its day. So a study has one line,
  however often you go back to it and change it.
- Undo and Redo of going back swap too, and open a study on the day that it was last left on.
- Undo of opening an example or a file takes your work out of the menu again, and Redo puts it back.
  The file doesn't enter the menu, and an oldest study that was dropped doesn't return.
- A file that's the same as one of the menu's studies opens that study.
- Going back never drops a study. So a tab that has missed another's save, and goes back to a line
  that's no longer there, can leave more than ten until an example or a file next replaces your
  work.
- A damaged study is left out, and the others stay in their order. If the menu's text isn't JSON at
  all, none can be read. Either way a notice offers all of that text, as it was stored, until it's
  answered. It comes again at each reload, until the menu next changes and is saved without the
  damage.

## Scrolling and double clicks

Scrolling the page never changes the study, and nor does opening a place's details.

- A swipe that scrolls from a slider leaves it, Undo and Redo as they were. So does a finger that
  lands on one to stop the page gliding. A finger sets a slider as it lifts, or once it has gone 20
  pixels along it. The mouse and the keys set it at once.
- A double click or tap on anything that goes when it's pressed, such as a place in the list or a
  line of the site menu, does just what one does. A press on the same spot counts again after half a
  second. Quick presses on a control that stays all count, so two on the model are two strokes.

## Filling a whole building

A building's headroom is the most stories that could be added to every one of its cells at once, so
a stepped building keeps its steps. Its tallest cell stops at 30, and places are spared as they are
for a cell. The area that's shown is 36 m² for each of those stories on each cell.

- It's the same from any of the building's cells, and follows the study and a stroke that's under
  way. The reason names each place that one more story would take too much from, unless that story
  would pass the height limit.
- "Fill the building with" adds just the stories shown to each of its cells, changes no other cell,
  and adds exactly the area shown. It's one Undo, and the building keeps its given name and stays
  selected. A full building has no such buttons.
- Either fill, a building's or a cell's, builds exactly the stories shown on the cells shown, or
  nothing. It first takes what's typed in a field, and drops a stroke that's under way. If its cells
  or stories then aren't those that were shown when the press began, whatever changed them, nothing
  is built. A notice says so, and the page shows the new figures.
- Every cell of the selected building is marked on every layer, and the picked one more heavily. A
  roof that's hidden has a faint, dashed mark.
- A neighbor's building has no headroom or fill, and only its picked cell is marked. A building of
  one cell shows only the cell's headroom.

## Setting up the site

Set-up alone changes the site's line and what's beyond it. It's off when the page opens, and stays
as it is through Undo or a change of study. Its tools use the same brushes, and a stroke is one
Undo.

- **The line.** "Add to site" and "Take from site" move cells across it, and Shift swaps the two.
  The site may be any shape, with holes, in pieces or empty. An empty one has no ratio.
- A cell that crosses keeps its ground, height and name. Stories that leave become a neighbor's, and
  those that come in become homes, whatever they once were. The page says how much floor area that
  is.
- The line parts buildings, and doesn't part places. It's dashed where a building hides it, and a
  dash that would meet a number is left out.
- **The surroundings.** "Raise neighbors" and "Lower neighbors" work on open ground, between 0 and
  30 stories. Park, Playground, Yard, Street and Clear replace whatever is on a cell. All of these
  change only cells outside the line, and names are kept and lost as on the site.
- **The bearing** is the direction that row A's side faces, in whole degrees clockwise from north,
  from 0 to 359. It's entered, refused, saved and undone as the target is. Everything about the sun
  follows it, while the grid stays where it is on the screen and the compass points to true north.
- **The title** has up to 40 characters, not counting spaces at its ends, which are dropped. A blank
  or a longer one leaves the old one. The site menu and the download's name use it.
- Each mode remembers its own tool. In set-up, P and X lay a park and clear outside the line, and H,
  O and S all choose "Raise neighbors". Switching modes drops a stroke that's under way.
- The view holds still during a stroke. In set-up it leaves room for 30 stories on every cell, and
  otherwise for 30 on the site and for the neighbors as they stand.
- A study that was saved before there was set-up opens with the same line and a bearing of 0.

## When the brief is met

The page says that the brief is met just when there's a target, the floor area reaches it, no place
is short of sun on the chosen day, and the site has the least area of each kind of place.

- A place may be cleared, cut down or moved. Least areas stop no stroke, and change no sun, headroom
  or floor area. The brief shows a line for each kind that has less than its least area.
- A kind's area is 36 m² for each of its cells inside the site, in any number of places. Neighbors'
  places don't count, and no kind counts for another. Exactly the least area is enough.
- A target is a whole number from 0 to 1,000,000. Anything else, even a blank, leaves the old one,
  and a notice gives the range.
- A least area is entered, refused, saved and undone as the target is, and 0 asks for none. Each
  example asks for what it starts with. A study that was saved without least areas asks for none.
- The brief has no day of its own, so the verdict names the chosen one: "The brief is met on June
  21".
- A minimum is for a place's average, so a place can pass with some of its cells below it. Its
  details count those, and a cell that gets exactly the minimum isn't one of them.
- "No place is protected yet" has no tick, and doesn't itself keep the brief from being met.

## Numbers on the model

No number covers another, or stands so close that the two read as one, on any layer and in any view.

- A number is never moved off its cell. It's left out, and only where one that's shown is less than
  a space to its side or a line above or below it. Inspecting the cell still gives its headroom.
- The cell that's nearer to the viewer keeps its number. The rim's numbers and letters give way to
  the cells'.
- Plan shows every cell's number. When it's turned to a slant, they're set smaller to fit.
- A line of a place's label that has a digit, such as "8 h" or "Yard at G23", gives way to all of
  those. A name without one, or a building's name on its plate, may hide any but a headroom number.

## What counts as one building

Built cells that share a side are one building only if they have the same given name, or neither
has one. The site's edge always parts them. The rule's limit is that **unnamed buildings that touch
count as one,** so name a building before you build beside it.

- A newly built cell has no name, so beside a named building it's a building of its own, such as
  "Homes at J7". Stories that are added to a standing cell keep its name.
- Renaming changes the selected building alone. Giving it the name of a building that it touches
  joins the two, and blanking its name joins it to the unnamed buildings that it touches.
- Given names have to match letter for letter, apart from spaces at their ends. What the page makes
  up isn't part of one: neither "Homes at J7", nor the address that it adds to a name that two
  separate buildings would otherwise be shown by.
- Names make no difference to how parks, playgrounds and yards are grouped.

## The rules that it keeps

### Proved

These hold for every study, with three limits that they share:

- "Sun" is what this page samples, at the middle of each cell every 10 minutes. It's for the study's
  chosen day, latitude and bearing, so a place that's safe on that day may be short on another.
- They're about the calculations. That the page hands them what you see and do, and shows their
  answers, is only tested.
- None of them says that the page can't stop with an error.

A change *spares* a place if the place still has its minimum of sun, or was already short and loses
none.

| Rule | Claims, in site/src/rules |
|-|-|
| Floor area is exactly the sum of painted stories times the cell area. That's 36 m² for each story inside the line, and none for those outside. | areas.stet |
| The apartments are as many as fit in the homes' floor area, at 85 m² each. | areas.stet |
| Adding height, to one cell or to many, never increases the sun on any ground cell. So a stroke that raises your stories or a neighbor's gives no cell more sun. No other stroke takes sun away. | shade.stet, brush.stet |
| Every cell of a park, a playground or a yard is in exactly one place, and no other cell is. A place is one whole patch of one kind of ground, and has that kind's minimum. | places.stet, patches.stet |
| A place's sun is the average of its cells', rounded down. It's called short just when that's below its minimum. | findings.stet |
| The brief is met just when there's a target, the floor area reaches it, no place is short of sun, and the site has the least area of park, of playground and of yard. So it's never met with none of a kind that it asks for. | verdict.stet, areas.stet |
| Building one cell up to its headroom spares every place, so it never drops one below its minimum. | findings.stet, headroom.stet |
| A cell's headroom isn't understated: one story more would pass the height limit, or take too much sun from some place. A cell that you can't build on has none. | findings.stet, headroom.stet |
| Filling a cell adds all of its headroom, in the chosen use. It builds nothing else, and spares every place. If the page asks for stories that are no longer the cell's headroom, nothing is built. That it asks for the cell and the stories that you were shown is only tested. | findings.stet |
| Each of your buildings of two or more cells has a headroom as a whole, which is the same from any of its cells. No other building has one. | building_room.stet |
| Raising all of a building's cells by up to its headroom stays within the height limit, and spares every place. | building_room.stet, lift.stet |
| A building's headroom isn't understated: one story more would pass the height limit, or else take too much sun from exactly the places that are named. | building_room.stet, lift.stet |
| Filling a building adds its headroom to each of its cells, in the chosen use, and spares every place. The floor area grows by 36 m² for each story added, and no other cell, name or setting changes. If the page asks for cells or stories that are no longer the building's, nothing is built. That it asks for the ones you were shown is only tested. | building_room.stet |
| A stroke paints each cell that it covers just once, if that cell is on its tool's side of the line. It raises or lowers by the brush's stories, as far as the height limit and the ground allow. No other cell or setting changes. | brush.stet, study.stet |
| "Add to site" and "Take from site" move the cells that they cover across the line, and change no cell's ground, height, name or sun. Stories that come in are homes, and those that leave are a neighbor's. | brush.stet, study.stet |
| Outside set-up, no stroke changes the line or anything beyond it, and a fill never does. In set-up, a stroke on the surroundings leaves the line and all that's inside it. That goes for names too. | toolkit.stet, study.stet, findings.stet, building_room.stet |
| Retitling changes only the title. One that's blank, or over 40 characters without the spaces at its ends, leaves the old one. | study.stet |
| A click covers just what's under the brush, and a box just what's between its corners. Any other stroke keeps what it has covered and reaches the pointer. That it follows the pointer's path, with no gaps, is only tested. | brush.stet |
| No story stands on a protected place or a street. None of yours is outside the line, and no neighbor's is inside it. | plan.stet |
| Every cell that's built on is in exactly one building, as "What counts as one building" describes. A building is as tall as its tallest cell. | landmarks.stet |
| The name that's shown for a building or a place begins with the name you gave it, if you gave one. Where named places have been joined, it begins with one of their names. | landmarks.stet, findings.stet |
| A place lists just the buildings that shade it, each once, with the worst first. The shade that each casts is counted exactly, both in all and where no other shadow falls. Turning those counts into minutes is only tested. | blame.stet |
| After a stroke or a fill, a cell keeps its name if it's still built on, or still the same bare ground. Any other cell has none, such as one that's newly built. | study.stet, findings.stet, building_room.stet |
| Renaming changes only names, so it changes no floor area, sun or cell's headroom. It can change a building's headroom, by joining it to another. That the page renames just the selected building or place is only tested. | study.stet, landmarks.stet |
| A swap in the site menu puts the study that's left first, takes out the one that's opened, and keeps all of the others. That they keep their order is only tested. Cutting the menu to ten keeps the first ten. | shelf.stet |

The compiler also checks nine claims in app.stet, which cover every control on the page. A cell's
headroom is only ever worked out for a whole study, with all of its places. Apart from making the
examples, only a stroke or a fill adds your stories, and only a stroke lowers them, lays ground,
changes a neighbor or moves the line. Undo, the site menu, a file and another tab replace the whole
study, so those claims say nothing about them. Only opening an example or a file cuts the menu to
ten.

### Where the proofs stop, and what's only tested

Many of these tests use generated *towns* (rules/towns.tests), which have a site of any shape
anywhere on the grid, a bearing, neighbors, streets, and every kind of place with a tight minimum of
its own. Their places, sun and headroom, and set-up's strokes on them, are compared with a slow
model (rules/model.tests) that shares only the day's rays with the code.

- **The sun's position and its rays** are taken for granted by the proofs, which would hold for any
  rays. They're compared with textbook angles and day lengths, and with an almanac on every day.
  So that the bearing turns them the right way is only tested: against the sun's azimuth, against
  the same towers on a grid that's turned a quarter, and by the shadows that are drawn.
- **What counts as shade** is taken for granted too. It's compared with cases worked by hand, and on
  generated plans and towns with the shadow volumes that are drawn, which use other geometry.
- **Which cells are inside a rectangle,** such as a box or an old study's site, is a definition that
  the code and the claims share. It's compared with other arithmetic.
- **That the page hands the rules the right study, cell and stroke,** and shows their answers. Page
  tests open towns, set the day, the latitude, the bearing and a minimum by their controls, read
  back the floor area, the sun, the headroom and the buildings that shade a place, and fill a cell.
  Fixed cases cover the cell under the pointer, the cells that a rename is given, and Undo.
- **That the page prints a building's headroom, and hands those figures to its fill,** is compared
  with the slow model on towns. Fixed cases cover the marks on its roofs, Undo, a finger, the
  keyboard, a stroke that's under way and a tab that has missed another's save.
- **That either fill goes by what was shown as the press began** is tried by mouse, finger and space
  bar, with a name or a bearing still being typed, and with another tab's save in mid-press.
- **That a refused bearing, target or least area gives its range** has fixed cases.
- **That the page takes its strokes from the toolkit,** shows its mode, and drops a stroke when that
  changes, has fixed cases. So do the floor area that's said to cross the line, the compass, the
  empty site and the view's holding still.
- **Where the line is drawn** is compared with the towns' own cells, and read back from the pixels.
- **That the page shows the verdict, and how much is still to find,** is read back on towns that
  have just enough of everything, or too little of one thing.
- **Which places are named as limiting a cell, how many cells are below a minimum, and the year's
  chart,** are compared with the slow model on the page. The day's chart and each use's floor area
  have cases worked by hand.
- **That a building's time alone is the sun that would come back without it** is compared with
  tearing each one down, on generated plans and towns.
- **The names that the page makes up,** and the addresses that it adds, have plain tests. That no
  two buildings, and no two places, are shown by one name is tested on generated lots.
- **That work isn't lost** has no claim beyond the site menu's. Page tests make each kind of change
  in a tab that has missed another's save, compare Undo with a model, go back to studies that were
  replaced, damage the menu's studies, and leave the page with text in each field. If two tabs save
  within a few milliseconds, one change may still be lost.
- **That the page hands the site menu the studies that you opened and left** is compared with a
  model, over runs of going back, files, examples, changes, Undo and Redo.
- **That a scroll sets no slider** is tested on each of them, with Chromium's touch events and not
  on a real phone. So are a tap, a drag, the mouse and the keys.
- **That a double click or tap does what one does** is compared with a single one, on each place,
  each line of the site menu and three other buttons.
- **That an older study still opens,** with a rectangle for a site and no bearing or least areas, is
  tested from a file, the browser and the site menu. `stet check` compares the saved types with
  those in saved/, but takes it on trust that `PlanV1`'s claims are the ones that a plan used to
  have.
- **That no numbers run together** is measured in the browser, on varied sites, layers, views, zooms
  and widths. Claims in drawing/marks.stet prove that the rooms kept for the cells' and the rim's
  numbers don't overlap, that none is moved, and that one is left out only for one that's shown.
  That its check for overlap is right, that the digits stay in their room, that labels give way, and
  that Plan shows them all is only tested.
- **That no label covers a headroom number** is measured in the browser, on varied sites, names,
  views and widths. A claim in drawing/tags.stet has every label pass the layout's own check for
  overlap, but doesn't say that the check is right, or that the text stays inside its box. That
  a building's name stays on its plate is measured too.
- **The rest of what the page shows** is read back in page tests, from its text and its pixels. They
  also cover interrupted strokes, the keyboard, damaged files and a phone's width.

### Checked as it runs

A study from a file or from the browser's storage is checked as it's read. One that has a story
where none may stand, or a number out of range, is refused. The page says so, and offers a saved one
as a download. Each of the site menu's studies is checked by itself. A study's title and names
aren't checked, so a file's title may be over 40 characters.

## Limits, and what the spec left open

- A cell is 6 m square, every story is 3.3 m high, and buildings stop at 30 stories.
- Sun is sampled at the middle of each cell, every 10 minutes from sunrise to sunset, in solar time.
  The ground is flat and the sky clear, nothing stands beyond the grid, and refraction is ignored.
  So it's a sketch, and not a study to submit with a planning application.
- The middle of a cell flatters a place that lies against a wall. With nine points a cell, every two
  minutes, Skipper gardens gets about 10 h 22 min where the page shows 11 h 54 min. It, Schoolyard
  and The Courtyard would then start below their minimums.
- A protected place is a patch of park, playground or yard whose cells share sides. Its sun is the
  average of its cells'. Each kind has one minimum.
- Neighbors are protected by their yards and playgrounds. Light at their windows isn't measured, so
  a tower may darken a neighbor that has neither. Their buildings cast shadows, but aren't floor
  area, and only set-up changes them.
- Minimums and headroom are for the chosen day. The brush may go past the headroom, and the page
  then says which places are short. The examples' minimums are tight to make a puzzle, and come from
  no city's code.
- Any shortcut drops a stroke that's under way. The keyboard turns the model but doesn't tilt it.
- Undo leaves the chosen day alone, unless it brings back another study, which has its own. It's
  forgotten at a reload, and when another tab changes the study.
- A build from before set-up can't read a study that this one has saved.
- A browser that's killed can lose the last minute's changes.
- Undo goes back at most 200 steps.
- A file of more than 2,000,000 bytes is refused, as one that isn't a study is.
- With the browser's storage nearly full, opening an example can lose the study that it replaces.
- A pinch on the model paints with its first finger.
- With forced colors, the legend's colors and the gauges aren't drawn.
- A double click on a fill that's refused builds the new figure with its second half.

## The code

In site/src, `rules/` has the plan, the sun and the headroom, and `drawing/` turns them into shapes.
Neither has vars or views. `state/` has the vars, and `views/` the markup. A figure that a rule is
about belongs in `rules/`, as a function of the whole study like those in findings.stet, since no
proof sees what `state/` passes to it.

The page uses Stet's look, icons, tabs, menus, dialog, toasts, tooltips, shortcuts, uploads,
extra/undo and extra/data_table. It leaves out extra/zoomable, where a drag pans, since here a drag
paints or turns. It also leaves out extra/panes, since the side panels need no more width and have
to flow down a phone's page, and the combobox, since ten cities fit in a select.
