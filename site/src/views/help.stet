// How to use the page, and how its figures are reached.
import icons { Icon }
import widgets/dialog
import widgets/shortcuts
import ../rules/areas { apartment_area }
import ../rules/grid { cell_area, cell_meters, max_stories, story_meters }
import ../rules/sun { minutes_per_ray }
import ../state/commands

pub view Help() {
  <button class="ghost icon" aria-label="Help" data-tip="Help" on.click={commands.show_help(true)}>
    <Icon name={icons.circle_question_mark}/>
  </button>
  if commands.shows_help {
    <dialog.Dialog class="help" aria-label="How it works" on.close={commands.show_help(false)}>
      <div class="sides">
        <div><Guide/></div>
        <div><h3>"Keys"</h3><shortcuts.Sheet commands={commands.all}/></div>
      </div>
      <footer><button class="primary" on.click={commands.show_help(false)}>"Close"</button></footer>
    </dialog.Dialog>
  }
}

view Guide() {
  <h2 tabindex="-1" autofocus>"How it works"</h2>
  <p>
    "Find the floor area in the brief, and leave each park, playground and yard its sun. You can "
    "clear or move them, but the site has to end up with the least area of each kind. Your "
    "neighbors' don't count toward that."
  </p>
  <h3>"Painting"</h3>
  <p>
    "Drag inside the brown line. Shops, offices and homes stack up in that order, and Shift swaps "
    "raising and lowering. Drag the sky, or drag with the right button, to turn the model."
  </p>
  <p>
    "With the keyboard, tab to the model and move with the arrows, where up is toward row A. "
    "Enter starts a stroke, and Enter again ends it."
  </p>
  <h3>"Your own site"</h3>
  <p>
    "Choose “Set up the site” to move the line, and to change the neighbors and the ground outside "
    "it. Stories that leave the site become a neighbor's, and those that come in become homes. "
    "There, the keys for the tools choose the ones that work outside the line."
  </p>
  <p>
    "The bearing is the direction that row A's side faces, in degrees clockwise from north. At 90, "
    "the top of the plan faces east."
  </p>
  <h3>"Buildings"</h3>
  <p>
    "Buildings that share a side count as one if they have the same name, or neither has one. "
    "New cells have no name, and go by their use and address. To keep two buildings apart, "
    "inspect the first and name it before you build the second."
  </p>
  <p>
    "To join a building to one that it touches, give it that one's name, without any address that "
    "the page has added. If that one has no name, blank the name."
  </p>
  <h3>"Floor area"</h3>
  <p>
    "A cell is {cell_meters} m square, so each painted story is {cell_area} m². A story is "
    "{story_meters} m high, and an apartment is reckoned at {apartment_area} m² of homes."
  </p>
  <h3>"Sun"</h3>
  <p>
    "The middle of each cell is checked every {minutes_per_ray} minutes from sunrise to sunset, "
    "on flat ground under a clear sky. A place's hours are the average of its cells'."
  </p>
  <h3>"Headroom"</h3>
  <p>
    "This is how many more stories one cell could take on the chosen day, if nothing else changed, "
    "up to {max_stories} in all. A place that's already short of sun may not lose any more."
  </p>
  <p>
    "Inspect one of your buildings to see its own headroom, which is how many stories could be "
    "added to all of its cells at once. Filling it keeps its steps."
  </p>
}
