import test_tabs { BrowserTab, css, open_tab, wait }
import ../testing/page { enter }

with test_tabs

// Each scan expects 5 rows, and all but the last give just that.
fn partitions(count: Int, last_rows: Int = 5) -> Text {
  scans = List.filled_by(count, at => {
    rows = if at == count - 1 { last_rows } else { 5 }
    "\n  ->  Seq Scan on part_{at} (cost=0..1 rows=5 width=4) (actual time=0..1 rows={rows} loops=1)"
  })

  measured = "time=0..{count} rows={count * 5 - 5 + last_rows} loops=1"
  "Append (cost=0..1 rows={count * 5} width=4) (actual {measured}){scans.join("")}"
}

fn can_read_selected_card(tab: BrowserTab) -> Bool {
  wait(1s)
  (card, frame) =
    (tab.bounding_box(css(".step-card[aria-current=true]")), tab.bounding_box(css(".map .frame")))
  card.width > 130.0
    and frame.x <= card.x
    and card.x + card.width <= frame.x + frame.width
    and frame.y <= card.y
    and card.y + card.height <= frame.y + frame.height
}

test "in a wide plan, the view follows the selected step" {
  set_time_limit(120s)
  tab = open_tab("/")
  tab.resize(each(390, 1440), 800)
  enter(tab, partitions(40))
  expect can_read_selected_card(tab)
  tab.click("Previous step")
  expect can_read_selected_card(tab)
  expect not tab.overflows_horizontally(css("html"))
}

test "a plan that can be read whole stays in the middle of its frame" {
  set_time_limit(120s)
  tab = open_tab("/")
  tab.resize(1400, 900)
  for step in ["Step 6: Seq Scan on customers c", "Step 10: Seq Scan on products p"] {
    tab.click(step)
    expect can_read_selected_card(tab)
    (drawing, frame) =
      (tab.bounding_box(css(".map svg:has(.pipe)")), tab.bounding_box(css(".map .frame")))
    expect (drawing.x + drawing.width / 2.0).is_near(frame.x + frame.width / 2.0, 1.0)
    expect (drawing.y + drawing.height / 2.0).is_near(frame.y + frame.height / 2.0, 1.0)
  }
}

test "a plan of 1,000 partitions opens on its blamed step, and does so again after a reload" {
  set_time_limit(120s)
  tab = open_tab("/")
  (width, height) = each((1400, 900), (390, 844))
  tab.resize(width, height)
  tab.paste("Edit", partitions(1000, last_rows: 500))
  expect tab.texts(css(".step-card[aria-current=true] .ordinal")) == ["1001"]
  expect can_read_selected_card(tab)
  tab.reload()
  expect can_read_selected_card(tab)
}

test "selecting a step brings its card back, after the drawing was moved or enlarged by hand" {
  set_time_limit(120s)
  tab = open_tab("/")
  tab.resize(1400, 900)
  tab.paste("Edit", partitions(40, last_rows: 500))
  for key in ["arrowleft", "+", "0"] {
    for _ in 0..6 { tab.press_in("Plan drawing", key) }
    expect not can_read_selected_card(tab)
    tab.click(css(".culprits .headline"))
    expect can_read_selected_card(tab)
  }
}
