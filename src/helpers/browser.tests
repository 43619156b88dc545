// Steps and questions for a page, which several files of scenes use.
import test_tabs { css, BrowserTab, TabStorageArea }
import ../../share/marks { Level }
import ../templates

// Presses these levels, for the first qualities in a form of marks.
pub fn choose(tab: BrowserTab, levels: [Level]) {
  for i, level in levels {
    tab.click("{templates.essay.qualities[i].name}: {level} {templates.essay.levels[level - 1]}")
  }
}

// A test only sees what's stored for whoever is signed in, though a browser's developer tools show
// everyone's. So to learn that a draft has left the device, a scene brings its author back.
pub fn is_stored(tab: BrowserTab, text: Str) -> Bool {
  TabStorageArea.all.any(
    area => tab.stored_keys(area).any(key => tab.stored(area, key)?.contains(text) == true)
  )
}

// A test can see that a save is waiting on the device, but not what's in it.
pub fn may_be_stored(tab: BrowserTab, text: Str) -> Bool {
  is_stored(tab, text) or not tab.stored_keys(:unsent).is_empty()
}

pub fn is_near(pixels: F64, expected: F64) -> Bool { (pixels - expected).abs() < 1.0 }

// ## A teacher's list for an assignment

pub fn listed_names(tab: BrowserTab) -> Text { tab.texts(css(".person > :last-child")).join(" ") }

// Each row's name, grade, figures and label.
pub fn listed_rows(tab: BrowserTab) -> List<Text> {
  parts = ".person > :last-child, .grade, .grade + small, .own-points, .miss, .far-off"
  List.filled_by(tab.count(css(".person")), i => {
    tab.texts(css("tbody tr:nth-child({i + 1} of :has(.person)) :is({parts})")).join(", ")
  })
}
