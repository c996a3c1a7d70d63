import test_tabs { css, open_tab }

test "the grid has each dancer's latest run of each part" with test_tabs {
  tab = open_tab("/")
  tab.click("Crew")
  expect tab.texts(css("#skills thead th"))
    == ["Part", "Thabo", "Lerato", "Sipho", "Naledi", "Kagiso", "Zanele", "Bongani"]

  // The routines are in alphabetical order, so the sixth row is Dice Game's Banker.
  expect tab.texts(css("#skills .skill"))[35..42]
    == ["Rusty sharp 19 days ago", "–", "–", "–", "Fresh sharp 5 days ago", "–", "–"]
}
