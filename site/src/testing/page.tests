// Steps and readings that the tests of the page share.
import test_tabs { BrowserTab, css }

pub fn fill(tab: BrowserTab, report: Str) {
  tab.type("Report text", "")
  tab.paste("Report text", report)
}

pub fn enter(tab: BrowserTab, report: Str) {
  tab.click("Paste a plan")
  fill(tab, report)
  tab.click("Read plan")
}

pub fn cards(tab: BrowserTab) -> List<Text> { tab.texts(css(".step-card strong")) }

// Selects a step, and reads each row of the sums behind its time.
pub fn time_working(tab: BrowserTab, step: Str) -> List<Text> { sums(tab, step, ".time-working") }

pub fn row_working(tab: BrowserTab, step: Str) -> List<Text> { sums(tab, step, ".row-working") }

fn sums(tab: BrowserTab, step: Str, section: Str) -> List<Text> {
  tab.click(step)
  columns = ["dt", ".working", ".total"].map(part => tab.texts(css("{section} {part}")))
  List.filled_by(columns[0].size, row => columns.map(column => column[row]).join(" | "))
}

pub fn footer_times(tab: BrowserTab) -> List<Text> {
  tab.texts(css("[aria-label=Findings] footer > span"))
}
