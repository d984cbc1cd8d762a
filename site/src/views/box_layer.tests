import test_tabs { css, open_blank_tab }
import ../charts/gesture { Handle }
import ../invented/experiment { invent }
import ../page_helpers { boxes_shown, chart_pixel, drag, open_page, selected_count, start_drag }

with test_tabs

const first_boxes: List<Text> = ["+2.5 to +5.6, day 8 to day 12", "−0.7 to +0.7, +2 d to +4 d"]

test "a drawn box selects genes while it's dragged, and can be made stricter" {
  curves = invent(1).curves
  through = curves.count(it => min(it[4], it[5]) <= -200 and max(it[4], it[5]) >= -400)
  inside = curves.count(it => -400 <= it[4] <= -200 and -400 <= it[5] <= -200)
  tab = open_page()
  tab.click("Clear")
  start_drag(tab, (5.2, -2.0), (3.9, -4.0))
  expect selected_count(tab) == "{through}"
  tab.pointer_up()
  expect boxes_shown(tab) == ["−4.0 to −2.0, day 8 to day 10"]
  tab.type("How a curve meets box 1", "stays inside")
  expect selected_count(tab) == "{inside}" and inside < through
}

test "a box is drawn where its words say" {
  tab = open_page()
  (chart, box) = (tab.bounding_box(css("#box-layer")), tab.bounding_boxes(css(".box"))[0])
  ((left, top), (right, bottom)) = (chart_pixel(tab, 4.0, 5.6), chart_pixel(tab, 6.0, 2.5))
  expect box.x.is_near(chart.x + left - 4.0, 1.0) and box.y.is_near(chart.y + top - 1.0, 1.0)
  expect box.width.is_near(right - left + 8.0, 1.0) and box.height.is_near(bottom - top + 2.0, 1.0)
}

test "a box is moved by its middle and resized by its edge, and each is one step to undo" {
  tab = open_page()
  drag(tab, (5.0, 4.0), (3.0, 3.0))
  expect boxes_shown(tab) == ["+1.5 to +4.6, day 4 to day 8", first_boxes[1]]
  drag(tab, (3.0, 1.4), (3.0, 0.4))
  expect boxes_shown(tab)[0] == "+0.5 to +4.6, day 4 to day 8"
  tab.press("ctrl+z")
  tab.click("Undo")
  expect boxes_shown(tab) == first_boxes and tab.is_disabled("Undo")
  tab.click("Redo")
  expect boxes_shown(tab)[0] == "+1.5 to +4.6, day 4 to day 8"
}

test "a click, or a drag that's ended with Escape, leaves nothing behind" {
  tab = open_page()
  drag(tab, (1.0, -4.0), (1.02, -4.0))
  start_drag(tab, (1.0, -4.0), (3.0, -2.0))
  expect boxes_shown(tab).size == 3
  tab.press("escape")
  tab.point_at(css("#box-layer"), 20.0, 20.0)
  tab.pointer_up()
  expect boxes_shown(tab) == first_boxes and tab.is_disabled("Undo")
}

test "undoing a box while it's held lets go of it" {
  tab = open_page()
  drag(tab, (1.0, -4.0), (3.0, -2.0))
  start_drag(tab, (2.0, -3.0), (5.0, -3.0))
  tab.press("ctrl+z")
  tab.point_at(css("#box-layer"), 20.0, 20.0)
  tab.pointer_up()
  expect boxes_shown(tab) == first_boxes and tab.is_enabled("Redo")
}

test "a second finger doesn't take over a drag, and a canceled touch draws nothing" {
  tab = open_blank_tab()
  tab.add_touch_screen()
  tab.visit("/")
  (from, to) = (chart_pixel(tab, 1.0, -4.0), chart_pixel(tab, 3.0, -2.0))
  tab.finger_down(css("#box-layer"), from.0, from.1)
  tab.finger_move(css("#box-layer"), to.0, to.1)
  tab.finger_down(css("#box-layer"), 10.0, 10.0, finger: 2)
  tab.finger_move(css("#box-layer"), 60.0, 60.0, finger: 2)
  expect boxes_shown(tab) == first_boxes + ["−4.0 to −2.0, day 2 to day 6"]
  tab.cancel_touch()
  expect boxes_shown(tab) == first_boxes
}

test "boxes can be added, moved, resized and removed without a pointer" {
  tab = open_page()
  tab.click("Remove box 1")
  tab.click("Add box")
  tab.focus(css(".box:last-child"))
  for key in ["right", "up", "shift+right", "shift+down"] { tab.press(key) }
  expect boxes_shown(tab) == [first_boxes[1], "−0.9 to +1.0, day 6 to day 10"]
  tab.press("delete")
  expect boxes_shown(tab) == [first_boxes[1]]
}

test "a drag that's interrupted by the guide doesn't stick to the pointer" {
  tab = open_page()
  start_drag(tab, (1.0, -4.0), (3.0, -2.0))
  tab.press("?")
  tab.pointer_up()
  tab.click("Close")
  after = boxes_shown(tab)
  tab.point_at(css("#box-layer"), 20.0, 20.0)
  expect boxes_shown(tab) == after
}

test "a box's top edge can be dragged all the way up" {
  tab = open_page()
  drag(tab, (5.0, 5.8), (5.0, 8.0))
  expect boxes_shown(tab)[0] == "+2.5 to +6.0, day 8 to day 12"
}

test "a box can still be moved after another is drawn around it" {
  tab = open_page()
  drag(tab, (9.0, 2.0), (11.4, -2.0))
  drag(tab, (10.5, 0.0), (10.5, 0.5))
  expect boxes_shown(tab)[1..] == ["−0.2 to +1.2, +2 d to +4 d", "−2.0 to +2.0, +1 d to +4 d"]
}

test "whatever order nested boxes were drawn in, each of their handles takes hold of its own box" {
  set_time_limit(2m)
  nested = ["5.5.-50.50.through", "3.7.-200.200.through", "1.9.-400.400.inside"]
  order = each([0, 1, 2], [0, 2, 1], [1, 0, 2], [1, 2, 0], [2, 0, 1], [2, 1, 0])
  tab = open_page("/?experiment=1&boxes={order.map(at => nested[at]).join("_")}")
  for number in 1..=3 {
    for handle in Handle.all {
      tab.hover(css(".box:nth-child({number}) .at-{handle.name}"))
      expect tab.texts(css(".box:hover .box-number")) == ["{number}"]
    }
  }
}

test "Undo lets go of a drag even when there's nothing earlier to undo" {
  tab = open_page()
  start_drag(tab, (1.0, -4.0), (3.0, -2.0))
  tab.press("ctrl+z")
  expect boxes_shown(tab) == first_boxes
  tab.point_at(css("#box-layer"), 20.0, 20.0)
  tab.pointer_up()
  expect boxes_shown(tab) == first_boxes
}

test "once a key has ended a drag, the rest of that press changes nothing" {
  set_time_limit(2m)
  key = each("escape", "ctrl+z", "ctrl+shift+z")
  earlier: List<Text> = each(["Early alarm"], ["Early alarm", "Undo"])
  tab = open_page()
  tab.click("APX14")
  for label in earlier { tab.click(label) }
  for moves_on in [false, true] {
    start_drag(tab, (1.0, -4.0), (3.0, -2.0))
    tab.press(key)
    shown = tab.texts(css(".extent, #gene-card h2"))
    expect not shown.has("−4.0 to −2.0, day 2 to day 6")
    if moves_on { tab.point_at(css("#box-layer"), 20.0, 20.0) }
    tab.pointer_up()
    expect tab.texts(css(".extent, #gene-card h2")) == shown
  }
}
