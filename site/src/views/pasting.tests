import test_tabs { BrowserTab, css }

pub const small_report = """
  Sort  (cost=9.1..9.2 rows=12 width=8) (actual time=4.100..4.200 rows=900 loops=1)
    ->  Seq Scan on t  (cost=0.0..8.0 rows=12 width=8) (actual time=0.010..3.500 rows=900 loops=1)
  """

pub const untimed_report = "Result  (cost=0.00..0.01 rows=1 width=4) (actual rows=1 loops=1)"

pub fn fill(tab: BrowserTab, report: Str) {
  tab.type("Report text", "")
  tab.paste("Report text", report)
}

pub fn enter(tab: BrowserTab, report: Str) {
  tab.click("Paste a plan")
  fill(tab, report)
  tab.click("Read plan")
}

pub fn cards(tab: BrowserTab) -> List<Text> { tab.texts(css(".step-card strong")) }

// Selects a step, and reads each row of the sums behind its time.
pub fn time_working(tab: BrowserTab, step: Str) -> List<Text> { sums(tab, step, ".time-working") }

pub fn row_working(tab: BrowserTab, step: Str) -> List<Text> { sums(tab, step, ".row-working") }

fn sums(tab: BrowserTab, step: Str, section: Str) -> List<Text> {
  tab.click(step)
  columns = ["dt", ".working", ".total"].map(part => tab.texts(css("{section} {part}")))
  List.filled_by(columns[0].size, row => columns.map(column => column[row]).join(" | "))
}
