import test_tabs { open_tab }
import ./playing { scatter_all_over, text_of }

with test_tabs

test "a round that's half played is still there after a reload" {
  tab = open_tab("/")
  scatter_all_over(tab, 5)
  before = text_of(tab, ".label span, #handfuls, #length .figure")
  tab.reload()
  expect text_of(tab, ".label span, #handfuls, #length .figure") == before
}
