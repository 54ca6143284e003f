// Helpers for a tab that has a dialog open.
import test_tabs { BrowserTab, css }
import server/scenarios { wait }

pub fn is_in_sight(tab: BrowserTab, target: Str) -> Bool {
  (box, dialog) = (tab.bounding_box(target), tab.bounding_box(css("dialog[open]")))
  dialog.y <= box.y and box.y + box.height <= dialog.y + dialog.height
}

// Others act before a press is saved. Either the page has had their changes by the time of the
// press, or else that's already on its way, and only the server can stop it.
pub fn press_overtaken(tab: BrowserTab, is_on_its_way: Bool, others_act: fn()) {
  wait(1s)
  if is_on_its_way {
    tab.set_network(:offline)
    tab.click(css("dialog .primary"))
    others_act()
    tab.set_network(:ok)
    wait(5s)
  } else {
    others_act()
    wait(2s)
    tab.click(css("dialog .primary"))
  }
}
