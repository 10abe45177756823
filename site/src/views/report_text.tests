import test_tabs { css, open_tab }

test "the selected step's lines are marked in the report" with test_tabs {
  tab = open_tab("/")
  tab.click("Step 3: Hash Join")
  [first, second] = tab.texts(css(".report [class*=mark]")) else panic("two lines should be marked")
  expect first.starts_with("-> Hash Join") and second == "Hash Cond: (i.product_id = p.id)"
}
