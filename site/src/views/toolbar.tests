import test_tabs { open_tab }
import ../tabs { tip }

with test_tabs

test "each nib's tip gives its width and its price" {
  set_time_limit(8m)
  tab = open_tab("/?seed=42")
  expect ["Broad", "Felt", "Fine"].map(label => tip(tab, label)) == [
    "15 desks wide. It uses 3 mm of paper for each desk that it travels.",
    "5 desks wide. It uses 2 mm of paper for each desk that it travels.",
    "1 desk wide. It uses 1 mm of paper for each desk that it travels.",
  ]
}
