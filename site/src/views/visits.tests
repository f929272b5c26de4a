// Ways into the page that its tests share.
import test_tabs { BrowserTab, open_tab }

// The primer is short enough that every figure in these tests was worked out by hand.
pub fn open_primer() -> BrowserTab {
  tab = open_tab("/")
  tab.type("Log", "Garden studio, a primer")
  tab
}
