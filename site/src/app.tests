import test_tabs { css, open_tab }

test "a tire is drawn at its real size, resting on the ground" with test_tabs {
  tab = open_tab("/")
  tire = css("[aria-label='Sunday classic'] g:nth-child(2) > [data-part=tires] circle:first-child")
  expect ["cy", "r", "stroke-width"].map(name => tab.attribute(tire, name) else "")
    == ["-339", "325", "28"]
}
