// The buttons that act on the whole study.
import icons { Icon }
import uploads
import widgets/menus
import ../examples { Example }
import ../rules/areas { floor_area }
import ../state/history
import ../state/painting
import ../state/saving
import ../state/site_menu
import ../state/sites

pub view SiteMenu() {
  <menus.Menu id="sites" popup_label="Start over on">
    view label() {
      <Icon name={icons.map_pin}/>
      <span class="study-title" class.steady={painting.is_setting_up}>{saving.study.title}</span>
      <Icon name={icons.chevron_down}/>
    }
    for example in Example.all {
      <menus.MenuItem on.click={sites.start_on(example.study())}>{example.label}</menus.MenuItem>
    }
    if not site_menu.studies.is_empty() { <hr/> }
    for index, study in site_menu.studies key index {
      <menus.MenuItem on.click={sites.go_back_to(study)}>
        "Back to {study.title}, {floor_area(study.plan).with_commas()} m²"
      </menus.MenuItem>
    }
  </menus.Menu>
}

pub view FileButtons() {
  <uploads.FileButton
    class="ghost"
    aria-label="Open"
    accept=".json"
    multiple={false}
    on.files={for file in value { sites.open_file(file) }}
  >
    <Icon name={icons.folder_open}/><span class="wide-only">"Open"</span>
  </uploads.FileButton>
  <button class="ghost" aria-label="Download" on.click={sites.download()}>
    <Icon name={icons.download}/><span class="wide-only">"Download"</span>
  </button>
}

pub view History() {
  <div class="row" style.gap="0">
    <button
      class="ghost icon"
      aria-label="Undo"
      data-tip="Undo"
      disabled={not history.can_undo}
      on.click={history.step_back()}
    >
      <Icon name={icons.undo_2}/>
    </button>
    <button
      class="ghost icon"
      aria-label="Redo"
      data-tip="Redo"
      disabled={not history.can_redo}
      on.click={history.step_forward()}
    >
      <Icon name={icons.redo_2}/>
    </button>
  </div>
}
