// Steps and questions that the page's tests share.
import csv
import test_tabs { BrowserTab, TestColor, becomes_true, css, open_blank_tab }
import ./own/small_files { small_functions, small_genes }
import ./plain_model { PlainLead }

pub fn open_page(address: Str = "/") -> BrowserTab {
  tab = open_blank_tab()
  tab.resize(1440, 1000)
  tab.visit(address)
  tab
}

// Returns the pixel on the time chart for a time's position and a log2 level. Here and below,
// `time_count` is how many times the experiment has, which is twelve if it's invented.
pub fn chart_pixel(tab: BrowserTab, time: F64, level: F64, time_count: Int = 12) -> (F64, F64) {
  chart = tab.bounding_box(css("#box-layer"))
  (x_at(chart.width, time, time_count), chart.height * (6.0 - level) / 12.0)
}

fn x_at(width: F64, time: F64, time_count: Int) -> F64 { width * (time + 0.5) / F64(time_count) }

// Returns the strongest color within a pixel or so of a point on the chart.
pub fn ink_near(tab: BrowserTab, time: Int, level: F64, time_count: Int = 12) -> TestColor {
  (x, y) = chart_pixel(tab, F64(time), level, time_count: time_count)
  colors =
    [-1.0, 0.0, 1.0].map(offset => tab.color_at(css("#selected-curves"), x - 0.5, y + offset))
  colors.max_by(color => color.a) else panic("there are three")
}

pub fn point_on_chart(tab: BrowserTab, time: F64, level: F64, time_count: Int = 12) {
  (x, y) = chart_pixel(tab, time, level, time_count: time_count)
  tab.point_at(css("#box-layer"), x, y)
}

pub fn start_drag(tab: BrowserTab, from: (F64, F64), to: (F64, F64), time_count: Int = 12) {
  point_on_chart(tab, from.0, from.1, time_count: time_count)
  tab.pointer_down()
  point_on_chart(tab, to.0, to.1, time_count: time_count)
}

pub fn drag(tab: BrowserTab, from: (F64, F64), to: (F64, F64), time_count: Int = 12) {
  start_drag(tab, from, to, time_count: time_count)
  tab.pointer_up()
}

pub fn heat_map_height(tab: BrowserTab) -> F64 { tab.bounding_box(css("#heat-map")).height }

// Returns the heat map's color at a time's position, `y` pixels from its top.
pub fn heat_color(tab: BrowserTab, time: F64, y: F64, time_count: Int = 12) -> TestColor {
  width = tab.bounding_box(css("#heat-map")).width
  tab.color_at(css("#heat-map canvas"), x_at(width, time, time_count), y)
}

pub fn boxes_shown(tab: BrowserTab) -> List<Text> { tab.texts(css(".extent")) }

pub fn selected_count(tab: BrowserTab) -> Text { tab.texts(css(".tally strong"))[0] }

pub fn unfold_all(tab: BrowserTab) {
  for rank in 1..=tab.count(css(".lead")) {
    button = css(".lead:nth-child({rank}) .unfold[aria-expanded=false]")
    if tab.count(button) > 0 { tab.click(button) }
  }
}

// Opens every lead, and reads the function chart from top to bottom.
pub fn leads_shown(tab: BrowserTab) -> List<PlainLead> {
  unfold_all(tab)
  List.filled_by(tab.count(css(".lead")), at => {
    names = tab.texts(css(".lead:nth-child({at + 1}) .name"))
    PlainLead { name: names[0], folded: names[1..] }
  })
}

// Follows a function by picking it in the search field.
pub fn follow(tab: BrowserTab, name: Str) {
  tab.type("Find a gene or a function", name)
  tab.press("enter")
  expect tab.texts(css("#lead-card h2")) == [name]
}

// Returns how many genes each bar of a class on the chromosome strip stands for, by its chromosome
// and its megabase.
pub fn strip_bars(tab: BrowserTab, class: Str) -> Map<(Int, Int), Int> {
  var bars = Map<(Int, Int), Int>()
  for chromosome, frame in tab.bounding_boxes(css(".chromosome svg")) {
    picture = ".chromosome:nth-child({chromosome + 1}) svg"
    if tab.count(css("{picture} .{class}")) == 0 { continue }
    view_box = tab.attribute(css(picture), "viewBox") else ""
    [_, _, megabases, tallest] = view_box.words().list().filter_map(word => word.to_float())
      else panic("{view_box} isn't a viewBox")
    for bar in tab.bounding_boxes(css("{picture} .{class}")) {
      megabase = ((bar.x - frame.x) / frame.width * megabases).floor().to_int_clamped()
      bars[(chromosome, megabase)] = (bar.height / frame.height * tallest).round().to_int_clamped()
    }
  }

  bars
}

pub fn purple_bars(tab: BrowserTab) -> Map<(Int, Int), Int> { strip_bars(tab, "marked") }

// Clicks "Download the genes" or "Download the tests", and returns the one file that gives.
pub fn download_of(tab: BrowserTab, what: Str) -> Text {
  earlier = tab.downloads().size
  tab.click("Download the {what}")

  // After ten in a row, the next is held back until some time has passed.
  expect becomes_true(5s, () => tab.downloads().size > earlier)
  [file] = tab.downloads()[earlier..] else panic("a click gives one file")
  file.text()
}

pub fn both_downloads(tab: BrowserTab) -> List<Text> {
  [download_of(tab, "genes"), download_of(tab, "tests")]
}

// The first row is the heading.
pub fn downloaded_rows(tab: BrowserTab, what: Str) -> List<List<Text>> {
  csv.rows(download_of(tab, what), ',')
}

// Chooses two files in the form that's showing, as leaves.csv and go.csv, and presses Open.
pub fn give_files(tab: BrowserTab, genes: Str = small_genes(), functions: Str = small_functions) {
  for (kind, name, text) in [("genes", "leaves.csv", genes), ("functions", "go.csv", functions)] {
    tab.add_file(name, "text/csv", text.bytes)
    tab.type("Choose the {kind} file", name)
  }

  tab.click("Open")
  expect becomes_true(60s, () => tab.count(css("form [aria-busy=true]")) == 0)
}

pub fn open_files(
  tab: BrowserTab,
  genes: Str = small_genes(),
  functions: Str = small_functions,
  corrects_depth: Bool = true,
) {
  tab.click("Open your data")
  checkbox = "Correct for sequencing depth"
  if tab.is_checked(checkbox) != corrects_depth { tab.click(checkbox) }
  give_files(tab, genes: genes, functions: functions)
}

// These are DHN1 to DHN6, by name and by locus.
pub const six_dehydrins = "DHN1, dhn2; DHN3 DHN4 dr4g0375 Dr2g0748"

pub fn paste_list(tab: BrowserTab, text: Str) {
  tab.click("Paste a list")
  tab.paste("Loci or names", text)
  tab.click("Use this list")
}

pub fn list_shown(tab: BrowserTab) -> Text? { tab.texts(css("#list-chip")).first() }
