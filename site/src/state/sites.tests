import codec
import json
import sha256
import test_tabs { css, open_blank_tab, open_tab }
import ../examples { Example }
import ../rules/samples { build, lay }
import ../rules/study { LeastAreas }
import ../rules/towns { town }
import ../steps {
  click, dot_at, floor_area, least_areas, notices, open_wide_in_plan, plan_dot, stories_added,
}

with test_tabs

test "a downloaded study opens again, and a damaged one changes nothing" {
  tab = open_tab("/")
  click(tab, dot_at("S19"))
  tab.click("Download")
  file = tab.downloads()[0]
  expect file.name == "Foundry Block.json"
  tab.click("Undo")

  steps.open_file(tab, file.text().replace(`"homes":13`, `"homes":99`))
  expect tab.is_visible("That file isn't a study from this page.") and stories_added(tab) == 0.0
  steps.open_file(tab, file.text())
  expect stories_added(tab) == 2.0
}

test "a file of 2,000,000 bytes opens, and one of a byte more is refused" {
  set_time_limit(120s)
  tab = open_wide_in_plan()
  click(tab, plan_dot("K10"))
  tab.click("Download")
  text = tab.downloads()[0].text()
  tab.click("Undo")

  steps.open_file(tab, text + " ".repeat(2_000_001 - text.size))
  expect notices(tab) == ["That file isn't a study from this page."]
  expect floor_area(tab) == "19,152 m²"
  steps.open_file(tab, text + " ".repeat(2_000_000 - text.size))
  expect notices(tab).has("Opened Foundry Block. Undo brings back what you had.")
  expect floor_area(tab) == "19,224 m²"
}

// A study's text as the page wrote it while a site had to be a rectangle. At first there were no
// least areas either.
fn old_text(study: Study, has_least_areas: Bool = false) -> Text {
  (plan, cells) = (study.plan, study.plan.site.cells())
  old_plan = json.fill(
    `{"site": {"from": ?, "to": ?}, "ground": ?, "stacks": ?, "existing": ?}`,
    cells[0],
    cells[cells.size - 1],
    plan.ground,
    plan.stacks,
    plan.existing,
  )
  fields = [
    ("title", json.encode(study.title)),
    ("plan", old_plan),
    ("latitude", json.encode(study.latitude)),
    ("day", json.encode(study.day)),
    ("minimums", json.encode(study.minimums)),
    ("target", json.encode(study.target)),
    ("least_areas", json.encode(study.least_areas)),
    ("names", json.encode(study.names)),
  ].filter(((name, _)) => has_least_areas or name != "least_areas")
  "\{{fields.map(((name, value)) => "\"{name}\":{value}").join(",")}}"
}

test "a study from before there were least areas is read as it was, and asks for none" {
  study = town(each(0..12), is_plain: true)
  expect json.try_decode<Study>(old_text(study)) == Study { ..study, least_areas: LeastAreas {} }
}

test "a study from before there were least areas opens from a file, from the browser and from the site menu" {
  set_time_limit(120s)
  var study = Example.foundry.study()
  lay(edit study.plan, "K12", "S19", :open)
  build(edit study.plan, "K12", "P19", 4)
  tab = open_blank_tab()
  match each("file", "browser", "menu") {
    "file" => {
      tab.visit("/")
      steps.open_file(tab, old_text(study))
    }
    "browser" => {
      tab.store(:local, "study", old_text(study))
      tab.visit("/")
    }
    else => {
      tab.store(:local, "shelf", `{"studies":[` + old_text(study) + "]}")
      tab.visit("/")
      tab.click(css("#sites"))
      tab.click("Back to Foundry Block, 26,064 m²")
    }
  }

  expect least_areas(tab) == ["0", "0", "0"]
  expect tab.texts(css("#floor-area, .brief h2")) == ["26,064 m²", "The brief is met on March 20"]
}

test "a Foundry Block that was downloaded before there was set-up is the same as today's" {
  text = old_text(Example.foundry.study(), has_least_areas: true)

  // This is the hash of a file that the old page downloaded.
  expect codec.hex(sha256.sha256(text))
    == "fc47ade3e7d796bd4fd01d4a2c2787b251b72c0a92208bbf77c828f072b1828d"
  expect json.try_decode<Study>(text) == Example.foundry.study()
}

test "an old file is refused if it has a neighbor inside its line, or my stories outside it" {
  text = old_text(Example.foundry.study())
  (sound, damaged) = each((`"from":230`, `"from":224`), (`"from":230`, `"from":231`))
  expect text.contains(sound) and json.try_decode<Study>(text.replace(sound, damaged)) is none
}
