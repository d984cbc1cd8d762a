import test_tabs { BrowserTab, css, role }
import ../own/small_files { gene_heading, small_samples }
import ../page_helpers {
  drag, follow, give_files, leads_shown, open_files, open_page, paste_list, selected_count,
  unfold_all,
}
import ../plain_model { first_analysis, is_q_shown_as, plain_leads, shares }

with test_tabs

// Returns each row's name and q, in order of name.
fn all_rows(tab: BrowserTab) -> List<Text> {
  unfold_all(tab)
  (names, qs) = (tab.texts(css(".finding .name")), tab.texts(css(".finding .q")))
  List.filled_by(names.size, row => "{names[row]} {qs[row]}").sorted()
}

test "the leads and their folded labels are just the significant functions, with the right figures" {
  tests = first_analysis().tests
  significant = tests.filter(it => it.q < 0.05)
  tab = open_page()
  leads = tab.count(css(".lead"))
  expect tab.texts(css("#test-summary"))
    == ["{significant.size} of {tests.size} tested have q < 0.05, folded into {leads} leads"]

  unfold_all(tab)
  names = tab.texts(css(".finding .name"))
  expect names.sorted() == significant.map(it => it.name).sorted() and names[0] == tests[0].name
  (hits, times, qs) = (tab.texts(css(".hits")), tab.texts(css(".times")), tab.texts(css(".q")))
  (bars, track) = (tab.bounding_boxes(css(".bar")), tab.bounding_boxes(css(".track")))
  for row, name in names {
    plain = tests.first_where(it => it.name == name) else panic("it was found above")
    expect hits[row] == "{plain.hits} of {plain.members}"
    expect times[row] == "{(F64(plain.hits) / plain.expected).to_fixed(1)}×"
    expect is_q_shown_as(plain.q, qs[row])
    expect (bars[row].width / track[row].width).is_near(plain.q.log10() / tests[0].q.log10(), 0.01)
  }
}

test "folding more or less changes the leads, and no function's q" {
  (loose, strict) = (open_page(), open_page())
  loose.type("Overlap needed to fold", "40")
  strict.type("Overlap needed to fold", "100")
  expect loose.count(css(".lead")) < strict.count(css(".lead"))
  expect all_rows(loose) == all_rows(strict)
}

test "at every setting of the slider, the leads and what's under each are the plain model's" {
  set_time_limit(2m)
  tests = first_analysis().tests
  tab = open_page()
  expect leads_shown(tab) == plain_leads(tests, 70)
  for percent in 40..=100 by 5 {
    tab.type("Overlap needed to fold", "{percent}")
    leads = plain_leads(tests, percent)
    expect tab.texts(css(".likeness b")) == ["{percent}%"] and leads_shown(tab) == leads
    expect tab.texts(css(".unfold"))
      == leads.filter(lead => not lead.folded.is_empty()).map(lead => "+{lead.folded.size}")
  }
}

test "a label that's alike to two leads is folded under the better one" {
  plain = first_analysis()
  name = "raffinose biosynthesis"
  tab = open_page()
  tab.type("Overlap needed to fold", "45")
  leads = leads_shown(tab)
  alike = leads.filter(lead => shares(plain.test_of(lead.name), plain.test_of(name), 45))
  expect alike.map(lead => lead.name) == ["osmotic adjustment", "sugar metabolism"]
  expect leads.filter(lead => lead.folded.has(name)).map(lead => lead.name)
    == ["osmotic adjustment"]
}

test "a chosen function is followed until a starting point is picked" {
  tab = open_page()
  followed = css(".finding[aria-pressed=true] .name")
  expect tab.texts(followed) == ["osmotic adjustment"]
  tab.click(css(".name", text: "starch breakdown"))
  tab.click("Remove box 2")
  expect tab.texts(followed) == ["starch breakdown"]
  tab.click("Shuts down")
  expect tab.texts(followed) == ["photosynthesis"]
}

test "with no leads, it says why" {
  tab = open_page()
  reason = css(".function-chart .empty")
  drag(tab, (1.0, -5.0), (2.0, -4.5))
  expect tab.has_text(reason, "No curve passes through every box")
  tab.click("Clear")
  expect tab.has_text(reason, "every active gene is selected")
  drag(tab, (0.0, 1.0), (1.0, -1.0))
  expect tab.has_text(reason, "Nothing here is more common than chance")
}

const too_few = "So few genes seldom give a lead. Widen a box, or remove one."

test "when a handful of genes give no lead, the advice is about how few they are" {
  tab = open_page()
  tab.click("Select genes that respond like this")
  expect selected_count(tab) == "5" and tab.texts(css(".function-chart .empty")) == [too_few]
}

test "the advice is about how few genes there are from 1 to 29 of them, and at no other count" {
  (levels, count, advice) = each(
    ("600.600", "0", "No curve passes through every box. Widen one, or remove one."),
    ("71.71", "1", too_few),
    ("32.33", "29", too_few),
    (
      "18.18",
      "30",
      "Nothing here is more common than chance could explain. Try a box away from the flat middle.",
    ),
  )
  tab = open_page("/?experiment=1&boxes=8.8.{levels}.through")
  expect selected_count(tab) == count and tab.texts(css(".function-chart .empty")) == [advice]
}

test "the heading over the counts says that they're a share of the function's genes" {
  tab = open_page()
  tab.resize(each(340, 1024, 1440), 1000)
  expect tab.texts(css(".hits"))[0] == "47 of 187"
  expect tab.texts(css(".headings > span"))[1] == "Function's genes selected"

  (headings, count) =
    (tab.bounding_boxes(css(".headings > span")), tab.bounding_boxes(css(".hits"))[0])
  expect headings[0].x + headings[0].width <= headings[1].x
  expect (headings[1].x + headings[1].width).is_near(count.x + count.width, 1.0)
}

const nothing_tested = "Nothing was tested, since no function has 5 to 400 active genes. "
  + "Following a function still gives its counts."

// G1 and the next few are dehydrins, which rise when it's dry, and the rest are steady.
fn two_kinds(dehydrins: Size, others: Size) -> Text {
  var text = "{gene_heading},{small_samples}\n"
  for number in 1..=dehydrins + others {
    (label, dry) = if number <= dehydrins { ("dehydrins", 800) } else { ("growth", 100) }
    text.add("G{number},,,,{label},100,100,{dry},{dry},100\n")
  }

  text
}

test "when every function is too large to test, it says so, and following one gives its counts" {
  tab = open_page("/?experiment=own&boxes=1.1.200.400.through")
  give_files(tab, genes: two_kinds(450, 550))
  expect selected_count(tab) == "450"
  expect tab.texts(css(".function-chart .empty")) == [nothing_tested]
  follow(tab, "dehydrins")
  expect tab.texts(css("#evidence")) == [
    "It covers 450 of 450 selected genes, and 450 of all 1,000 active ones. "
      + "Chance would give about 202.5.",
  ]
}

test "for any selection, it says that nothing was tested just when that's so, and nothing else" {
  set_time_limit(2m)
  (dehydrins, others) = each((450, 550), (4, 401), (4, 4), (5, 401), (400, 401))
  is_untested = not [dehydrins, others].any(size => 5 <= size <= 400)
  genes = two_kinds(dehydrins, others)
  loci = List.filled_by(dehydrins + others, at => "G{at + 1}")
  for boxes in ["", "1.1.200.400.through", "1.1.-50.50.through", "1.1.500.600.through"] {
    tab = open_page("/?experiment=own&boxes={boxes}")
    give_files(tab, genes: genes)
    expect (tab.texts(css(".function-chart .empty")) == [nothing_tested]) == is_untested
  }

  tab = open_page("/?experiment=own")
  give_files(tab, genes: genes)
  for list in [loci[..3], loci[1..], loci[..]] {
    paste_list(tab, list.join(" "))
    expect (tab.texts(css(".function-chart .empty")) == [nothing_tested]) == is_untested

    // This keeps just the steady genes of the list, if it has any.
    tab.click("Add box")
    tab.type("How a curve meets box 1", "stays inside")
    expect (tab.texts(css(".function-chart .empty")) == [nothing_tested]) == is_untested
  }
}

test "counts of tests are written with commas" {
  // G1 to G6 belong under "dehydrins" and its 1,200 parents, and "growth" is tested too.
  var functions = "function,parent\ndrying,\ngrowth,\n"
  for number in 1..=1200 { functions.add("dehydrins,kind {number}\nkind {number},\n") }

  tab = open_page()
  open_files(tab, functions: functions)
  tab.click("G1")
  tab.click("Select genes that respond like this")
  expect tab.texts(css("#test-summary"))
    == ["1,202 of 1,203 tested have q < 0.05, folded into 1 lead"]
  expect tab.texts(css(".unfold")) == ["+1,201"] and tab.is_visible("1,201 folded under dehydrins")
  expect tab.has_text(css("#verdict"), "after 1,203 tests")
  tab.click(role(:tab, "Every test"))
  expect tab.is_visible("All 1,203 count in the correction")
  tab.click("How it works")
  expect tab.has_text(role(:dialog), "over all 1,203 tests")
}
