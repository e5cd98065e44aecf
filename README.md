# Block Heights and Sunlight

This page is a model of a city block, which you paint with stories of homes, offices and shops. It
helps an urban designer weigh the floor area that a plan gains against the hours of sun that it
leaves to parks and neighbors. It runs in the browser, has no server, and is written in Stet. Stet's
pages are experimental, and this one has only been tried in Chromium.

    stet run --watch    # serves it at http://127.0.0.1:8080
    stet test           # needs Chromium
    stet prove
    stet release        # writes the site to site/dist

## A first study

The page opens on Foundry Block, on March 20. Its *brief* asks for 25,000 m² of floor area, while
every park, playground and yard keeps its minimum of sun. Those are the protected *places*. The
grid's rows have letters and its columns have numbers, and the brush begins by raising 2 stories of
homes in a box.

1. Choose **Plan**, and drag from K10 to L11. The floor area grows from 19,152 m² to 19,440 m².
2. Choose **Inspect and turn**, and click L11. The page says "This building could take 11 stories
   more, or 1,584 m². Another story would leave too little sun for Schoolyard." That figure is the
   building's *headroom*.
3. Beside "Fill the building with", press **Homes**. The floor area is 21,024 m², and the brief says
   "3,976 m² of floor area still to find" and "Every place has its minimum of sun".

To find the rest, open **Headroom**, which shows how many more stories each cell could take by
itself. Inspect a cell to learn which place limits it, and click a place to see which buildings
shade it, and for how long. Choose another day or latitude, and play the day to watch the shadows
move. You can paint stories and ground in 3D or in plan, with a mouse, a finger or the keyboard, and
`?` lists the keys.

The site menu, at the top, has three made-up sites and a blank sheet. On any of them you can change
the brief's target, the minimums, and the least area that the site must have of each kind of place.
Choose **Set up the site** to draw a plot of your own. Your work is saved in the browser as you go,
and **Download** gives you a file to keep or pass on.

## How sun is measured

A cell is 6 m square, a story is 3.3 m high, and buildings stop at 30 stories. The page checks
whether the sun reaches the middle of each cell, every 10 minutes from sunrise to sunset in solar
time. It does that for the study's chosen day, latitude and bearing, so a place that's safe on that
day may be short on another. Neighbors' buildings cast shadows as yours do, but aren't floor area.

A place is a patch of park, playground or yard whose cells share sides, and each of those kinds has
one minimum. A place's sun is the average of its cells', so it can pass with some cells below the
minimum. Its details count those, and a cell that gets exactly the minimum isn't one of them.

A change *spares* a place if the place still has its minimum, or was already short and loses no sun.
Headroom is the most that can be built while every place is spared.

## What is proved

The rules in this table are proved for every study. They're about the calculations, and take the
sun's rays and what counts as shade for granted. None says that the page can't stop with an error.

| Rule | Claims, in site/src/rules |
|-|-|
| Floor area is exactly 36 m² for each story inside the site's line. The apartments are as many as fit in the homes' floor area, at 85 m² each. | areas.stet |
| Adding height, to one cell or to many, never increases the sun on any ground cell. So a stroke that raises your stories or a neighbor's gives no cell more sun. No other stroke takes sun away. | shade.stet, brush.stet |
| Every cell of a park, a playground or a yard is in exactly one place, and no other cell is. A place is one whole patch of one kind, and has that kind's minimum. | places.stet, patches.stet |
| A place's sun is the average of its cells', rounded down. It's called short just when that's below its minimum. | findings.stet |
| A place lists just the buildings that shade it, each once, with the worst first. Each one's shade is counted exactly, both in all and where no other shadow falls. Turning those counts into minutes is only tested. | blame.stet |
| The brief is met just when there's a target, the floor area reaches it, no place is short of sun, and the site has the least area of park, of playground and of yard. So it's never met with none of a kind that it asks for. | verdict.stet, areas.stet |
| Building a cell, or all of a building's cells, up to its headroom stays within the height limit and spares every place. | findings.stet, headroom.stet, building_headroom.stet, lift.stet |
| Headroom isn't understated, since one story more would pass the height limit, or else fail to spare some place. In that second case, a building's headroom names exactly those places. | The same files |
| A cell that you can't build on has no headroom. Each of your buildings of two or more cells has one as a whole, which is the same from any of its cells, and no other building does. | findings.stet, building_headroom.stet |
| A fill adds all of the headroom, in the chosen use, to the cell or to each of the building's cells. It changes no other cell or setting, and spares every place. A building's fill adds 36 m² of floor area for each story added. If it's asked for stories, or a building's cells, that are no longer the headroom's, it builds nothing. | fills.stet |
| A click covers just what's under the brush, and a box just what's between its corners. Any other stroke keeps what it has covered and reaches the pointer. That it leaves no gaps on the way is only tested. | brush.stet |
| A stroke paints each cell that it covers just once, if that cell is on its tool's side of the line. It raises or lowers by the brush's stories, as far as the height limit and the ground allow. No other cell or setting changes. | brush.stet, study.stet |
| Moving the line changes no cell's ground, height, name or sun. Stories that come in are homes, and those that leave are a neighbor's. | brush.stet, study.stet |
| No fill changes the line or anything beyond it, and nor does a stroke outside set-up. In set-up, a stroke on the surroundings leaves the line and all that's inside it. That goes for names too. | toolkit.stet, study.stet, fills.stet |
| No story stands on a place or a street. None of yours is outside the line, and no neighbor's is inside it. | plan.stet |
| Every cell that's built on is in exactly one building, as "Buildings and names" describes. A building is as tall as its tallest cell. | landmarks.stet |
| The name that's shown for a building or a place begins with the name you gave it, if you gave one. Where named places have been joined, it begins with one of their names. | landmarks.stet, findings.stet |
| After a stroke or a fill, a cell keeps its name if it's still built on, or still the same bare ground. Any other cell has none. | study.stet, fills.stet |
| Renaming changes only names, so it changes no floor area, sun or cell's headroom. It can change a building's headroom, by joining it to another. | study.stet, landmarks.stet |
| Retitling changes only the title. One that's blank, or over 40 characters without the spaces at its ends, leaves the old one. | study.stet |
| A swap in the site menu puts the study that's left first, takes out the one that's opened, and keeps all of the others. That they keep their order is only tested. Cutting the menu to ten keeps the first ten. | menu.stet |

The compiler also checks nine claims in app.stet, which cover every control on the page. A cell's
headroom is only ever worked out for a whole study. Apart from making the examples, only a stroke or
a fill adds your stories, and only a stroke lowers them, lays ground, changes a neighbor or moves
the line. Those claims say nothing about Undo, the site menu, a file or another tab, which replace
the whole study. Only opening an example or a file cuts the menu to ten.

## What is only tested

Many tests use generated *towns* (rules/towns.tests), with sites of any shape and tight minimums.
Their places, sun, headroom and set-up's strokes are compared with a slow model (rules/model.tests)
that shares only the day's rays with the code. Page tests run in Chromium, and touch is emulated.

- **The sun's position and its rays** are compared with textbook angles and an almanac. The bearing
  is tested against the sun's azimuth, and against the same towers on a grid that's turned.
- **What counts as shade** is compared with cases worked by hand, and with the shadows that are
  drawn, which use other geometry. A building's time alone is compared with tearing it down.
- **Which cells are inside a rectangle** is a definition that the code and the claims share, so it's
  compared with other arithmetic.
- **That the page hands the rules what you see and do, and shows their answers,** is read back from
  its text and its pixels, on towns and in fixed cases. That covers the figures that a fill is
  given, the cells that are renamed, the tools of each mode, and the verdict.
- **The places that limit a cell, the cells below a minimum, and the year's chart** are compared
  with the slow model. The day's chart and each use's floor area have cases worked by hand.
- **The names that the page makes up** have plain tests. That no two buildings, and no two places,
  are shown by one name is tested on generated lots.
- **That work isn't lost** has no claim beyond the site menu's swap. Undo and the menu are compared
  with models. Other tests miss another tab's save, damage what's stored, and leave the page with
  text in each field.
- **That an older study still opens** is tested from a file, the browser and the site menu. `stet
  check` compares the saved types with saved/, but trusts that `PlanV1` has a plan's old claims.
- **That a scroll or a double click changes nothing by accident** is tested on each slider, each
  place, each line of the site menu and three other buttons.
- **That numbers and labels stay clear of each other** is measured in the browser, on varied sites,
  views and widths. Claims in drawing/marks.stet and drawing/tags.stet prove that the boxes kept for
  them pass the layout's own check for overlap, that no number is moved, and that one is left out
  only for one that's shown. They don't say that the check is right, or that the ink stays in its
  box.

A study from a file or from the browser's storage is checked each time that it's read. One that has
a story where none may stand, or a number out of range, is refused. The page says so, and offers a
saved one as a download. Titles and names aren't checked, so a file's title may be over 40
characters.

## The rules, by subject

### The brief

- The brief has no day of its own, so the verdict names the chosen one, as in "The brief is met on
  June 21". "No place is protected yet" has no tick, and doesn't keep the brief from being met.
- A kind's area is 36 m² for each of its cells inside the site, in any number of places. Neighbors'
  places don't count, no kind counts for another, and exactly the least area is enough.
- Least areas stop no stroke, and change no sun, headroom or floor area, so a place may be cleared,
  cut down or moved. The brief has a line for each kind that's lacking. Each example asks for what
  it starts with, and 0 asks for none.
- The target and the least areas are whole numbers from 0 to 1,000,000, and the bearing is one from
  0 to 359. Each entry is saved, and is one Undo. Anything else, even a blank, leaves the old
  number, and a notice gives the range.

### Headroom and fills

- The brush may go past the headroom, and the page then says which places are short.
- A building's headroom is the most stories that could be added to all of its cells at once, so a
  stepped building keeps its steps. Its area is 36 m² for each of those stories on each cell.
- Headroom follows the study, and a stroke that's under way. Its reason names each place that one
  more story wouldn't spare, unless that story would pass the height limit.
- A fill is one Undo, and the building keeps its given name and stays selected. What's full has no
  fill buttons.
- A fill first takes what's typed in a field, and drops a stroke that's under way. It then builds
  exactly what was shown when the press began. If the cells or the stories have changed since, for
  any reason, it builds nothing, a notice says so, and the page shows the new figures.
- Every cell of your selected building is marked on every layer, and the picked one more heavily. A
  hidden roof has a faint, dashed mark. On a neighbor's building, only the picked cell is marked.

### Buildings and names

- Built cells that share a side are one building only if they have the same given name, or neither
  has one. So **unnamed buildings that touch count as one,** and it's best to name a building before
  you build beside it. The site's line always parts buildings. Neither it nor names part places.
- A newly built cell has no name, so beside a named building it's a building of its own, such as
  "Homes at J7".
- Renaming changes the selected building alone. It joins any that it touches and now matches,
  whether both have the same name or neither has one.
- Given names have to match letter for letter, apart from spaces at their ends. "Homes at J7" isn't
  a given name, and nor is the address that the page adds to tell two buildings of one name apart.

### Setting up the site

- Only set-up changes the site's line and what's beyond it. It's off when the page opens, and stays
  as it is through Undo or a change of study. Its tools use the same brushes, and a stroke is one
  Undo.
- "Add to site" and "Take from site" move cells across the line, and Shift swaps the two. The page
  says how much floor area crossed. The site may be any shape, with holes, in pieces or empty, and
  an empty one has no ratio.
- Outside the line, "Raise neighbors" and "Lower neighbors" work on open ground, between 0 and 30
  stories. Park, Playground, Yard, Street and Clear replace whatever is on a cell.
- The bearing is the direction that row A's side faces, in degrees clockwise from north. Everything
  about the sun follows it, while the grid stays where it is and the compass points to true north.
- The title has up to 40 characters, once the spaces at its ends are dropped. The site menu and the
  download's name use it.
- Each mode remembers its own tool. In set-up, P and X lay a park and clear outside the line, and H,
  O and S all choose "Raise neighbors".

### Strokes, scrolling and double clicks

- Switching modes drops a stroke that's under way, and so does any shortcut.
- The view holds still during a stroke. In set-up it leaves space for 30 stories on every cell, and
  otherwise for 30 on the site and for the neighbors as they stand.
- Scrolling never changes the study, and nor does opening a place's details. A swipe that scrolls
  from a slider sets nothing, and nor does a finger that lands on one to stop the page gliding. A
  finger sets a slider as it lifts, or once it has gone 20 pixels along it. The mouse and the keys
  set it at once.
- A double click or tap on anything that goes when it's pressed, such as a line of the site menu,
  does just what one does. A press on the same spot counts again after half a second. Quick presses
  on a control that stays all count, so two on the model are two strokes.

### Numbers and labels on the model

- No number covers another, or stands so close that the two read as one. A number is never moved off
  its cell. It's left out only where one that's shown is less than a space to its side, or a line
  above or below it. Inspecting the cell still gives its headroom.
- The cell that's nearer to the viewer keeps its number, and the rim's numbers and letters give way
  to the cells'. Plan shows every cell's number, in smaller type when it's turned to a slant.
- No label covers a headroom number. One that would is lifted a little, or else left out.
- A line of a place's label that has a digit, such as "8 h" or "Yard at G23", gives way to any
  number and to the rim. A name without one, or a building's name on its plate, may hide any but a
  headroom number.
- The site's line is dashed where a building hides it, and a dash that would meet a number is left
  out.

### Undo and saved studies

- Undo leaves the chosen day alone, unless it brings back another study, which has its own. A run of
  changes to the latitude, or to one minimum, is one step.
- Undo is forgotten at a reload, and when another tab changes the study.
- An older study opens with its own line. If it has no bearing, that's 0, and if it has no least
  areas, it asks for none.

### The site menu

The menu leads back to the last ten studies that you left. A sound study leaves it only by being
opened, or as the oldest of more than ten when an example or a file replaces your work.

- Going back is a swap. The study that you choose leaves the menu, and the one that you were on goes
  to its top, unless that's an example with nothing changed but its day. So a study has one line,
  however often you go back to it and change it.
- Undo and Redo of going back swap too, and open a study on the day that it was last left on.
- Undo of opening an example or a file takes your work out of the menu again, and Redo puts it back.
  The file doesn't enter the menu, and an oldest study that was dropped doesn't return.
- A file that's the same as one of the menu's studies opens that study.
- Going back never drops a study. So a tab that has missed another's save, and goes back to a line
  that's no longer there, can leave more than ten until an example or a file next replaces your
  work.
- A damaged study is left out, and the others stay in their order. If the menu's text isn't JSON at
  all, none can be read. Either way a notice offers all of that text, as it was stored, until it's
  answered. It comes again at each reload, until the menu next changes and is saved without the
  damage.

## Limits

- The ground is flat and the sky clear, nothing stands beyond the grid, and refraction is ignored.
  So this is a sketch, and not a study to submit with a planning application. The examples' minimums
  are tight to make a puzzle, and come from no city's code.
- The middle of a cell flatters a place that lies against a wall. With nine points a cell, every two
  minutes, Skipper gardens gets about 10 h 22 min where the page shows 11 h 54 min. It, Schoolyard
  and The Courtyard would then start below their minimums.
- Neighbors are protected by their yards and playgrounds. Light at their windows isn't measured, so
  a tower may darken a neighbor that has neither.
- Undo goes back at most 200 steps.
- A file of more than 2,000,000 bytes is refused, with "That file isn't a study from this page."
- With the browser's storage nearly full, opening an example can lose the study that it replaces.
- A browser that's killed can lose the last minute's changes. If two tabs save within a few
  milliseconds, one change may be lost.
- A build from before set-up can't read a study that this one has saved.
- A pinch on the model paints with its first finger.
- A double click on a fill that's refused builds the new figure with its second half.
- With forced colors, the legend's colors and the gauges aren't drawn.
- The keyboard turns the model, but doesn't tilt it.

## The code

In site/src, `rules/` has the plan, the sun, the headroom and the fills, and `drawing/` turns them
into shapes. Neither has vars or views. `state/` has the vars, and `views/` the markup. A figure
that a rule is about belongs in `rules/`, as a function of the whole study like those in
findings.stet, since no proof sees what `state/` passes to it.

In `state/`, saving.stet holds the open study, editing.stet lists the edits, history.stet keeps
Undo, and site_menu.stet keeps the studies that were left. presses.stet says who hears a press, and
in what order. Tests are beside the file that they're about, and the page tests share their steps in
steps.tests.

The page uses Stet's look, icons, tabs, menus, dialog, toasts, tooltips, shortcuts, uploads,
extra/undo and extra/data_table. It leaves out extra/zoomable, where a drag pans, since here a drag
paints or turns. It also leaves out extra/panes, since the side panels need no more width and have
to flow down a phone's page, and the combobox, since ten cities fit in a select.
