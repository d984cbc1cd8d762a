import test_tabs { css, role }
import ../page_helpers { open_files, open_page }
import ../plain_model { active_genes }

with test_tabs

test "the guide opens by its button or its key, and has this experiment's numbers" {
  active = active_genes().size
  tab = open_page()
  tab.click("How it works")
  expect tab.has_text(
    role(:dialog),
    "{active.with_commas()} genes had at least 10 reads in 2 samples",
  )
  expect tab.has_text(role(:dialog), "Counting the {(6000 - active).with_commas()} silent ones")
  tab.press("escape")
  expect tab.count(role(:dialog)) == 0
  tab.press("?")
  expect tab.count(role(:dialog)) == 1
}

test "the guide states the rules that the page is using" {
  tab = open_page()
  tab.type("Overlap needed to fold", "55")
  tab.click("How it works")
  for words in [
    "with 5 to 400 active genes is tested",
    "over all 150 tests",
    "share 55% of",
    "The charts stop at ±6, and the boxes judge a curve as it's drawn",
    "go by the true level",
    "as its locus or its name, ignoring capitals",
    "names the first 20",
    "A link or a reload leaves the list out",
  ] {
    expect tab.has_text(role(:dialog), words)
  }
}

test "the two hidden responses that the guide promises can be found" {
  for boxes in [
    "5.6.-60.60.through_11.11.280.600.through", "5.6.-30.150.through_8.8.-500.-170.through",
  ] {
    tab = open_page("/?experiment=1&boxes={boxes}")
    expect tab.has_text(css("#verdict"), "Significant")
  }
}

test "the guide has the rules for her own data, and nothing calls that invented" {
  tab = open_page()
  tab.click("How it works")
  expect tab.has_text(role(:dialog), "All of it is invented")
  tab.press("escape")
  open_files(tab)
  tab.click("How it works")
  for words in ["21 genes had at least 10 reads", "geometric mean", "never leave the browser"] {
    expect tab.has_text(role(:dialog), words)
  }

  // The one button that says so goes back to an invented experiment.
  words = tab.texts(css("body"))[0].replace("Invented experiment", "").lower_ascii()
  expect not ["invent", "imaginary", "day 0", "hides"].any(word => words.contains(word))
  expect not tab.has_text(css("#experiment"), "Invented")
}

test "while a link waits for its files, the guide has no experiment's numbers" {
  tab = open_page("/?experiment=own")
  tab.click("How it works")
  expect tab.has_text(role(:dialog), "geometric mean")
    and not tab.has_text(role(:dialog), "genes had")
}
