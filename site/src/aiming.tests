// Aiming and throwing with a pointer.
import random
import test_tabs { BrowserTab, css, open_tab }
import ./playing {
  Pointer, aim_of, basket_of, begin_drag, is_flying, mark_of, notebook_of, open_window, press_at,
  save_old_marks, take_aim, text_of, throw_at,
}

with test_tabs

fn point_at(tab: BrowserTab, x: F64, y: F64) { tab.point_at(css("#stage"), x, y) }

test "a drag aims, and letting go throws" {
  tab = open_tab("/")
  begin_drag(tab)
  expect aim_of(tab) == "60° | 6" and not is_flying(tab)
  tab.pointer_up()
  expect is_flying(tab)

  point_at(tab, 700.0, 400.0)
  tab.pointer_down()
  tab.press("escape")
  tab.pointer_up()
  expect aim_of(tab) == "60° | 6" and basket_of(tab) == "5 of 5"
}

test "a click or a tap only aims, and Space then throws" {
  tab = open_tab("/")
  press_at(tab, css("#stage"), 400.0, 300.0, each(Pointer.mouse, Pointer.finger))
  expect aim_of(tab) == "43° | 10" and not is_flying(tab)
  expect mark_of(tab) == "Throw 1, for ★★★"
  tab.press("space")
  tab.click("Skip")
  expect basket_of(tab) == "5 of 5" and mark_of(tab) == "Passed ★★★"
}

test "a right click neither aims nor throws" {
  tab = open_window(1280, 800, :mouse)
  tab.right_click(css("#stage"))
  expect aim_of(tab) == "45° | 7" and not is_flying(tab) and mark_of(tab) == "Throw 1, for ★★★"
}

test "at each point of a drag, the stage says what letting go would do" {
  tab = open_window(1280, 800, :mouse)
  expect text_of(tab, ".prompt") == "Press and drag to aim, then let go."
  point_at(tab, 400.0, 400.0)
  tab.pointer_down()
  expect text_of(tab, ".prompt") == "Drag to spring, or let go just to aim."
  point_at(tab, 254.0, 334.0)
  expect text_of(tab, ".prompt") == "Let go to spring!" and tab.count(css(".forecast")) > 0
  point_at(tab, 130.0, 550.0)
  expect text_of(tab, ".prompt") == "Let go here to call it off."
  expect tab.count(css(".forecast")) == 0
  point_at(tab, 254.0, 334.0)
  tab.pointer_up()
  expect is_flying(tab) and aim_of(tab) == "60° | 6" and tab.count(css(".prompt")) == 0
}

// Each path is in screen pixels from where the press began.
const still_paths: List<List<(F64, F64)>> = [
  [],
  [(7.0, 0.0)],
  [(0.0, -7.0)],
  [(5.0, 5.0)],
  [(7.0, 0.0), (-7.0, 0.0), (0.0, 7.0)],
]

const drags: List<List<(F64, F64)>> = [
  [(8.0, 0.0)],
  [(0.0, -8.0)],
  [(-6.0, 6.0)],
  [(4.0, 0.0), (9.0, 0.0)],
  [(30.0, 0.0), (0.0, 0.0)],
]

test "a press throws just if it has been 8 screen pixels from its start, on a stage of any size" {
  set_time_limit(120s)
  pointer = each(Pointer.mouse, Pointer.finger)
  (width, height) = each((1600, 1200), (360, 740))
  tab = open_tab("/")
  tab.click("Turn sound off")
  tab.resize(width, height)

  // Its points are in screen pixels, where the stage's own are in the drawing's units.
  frame = css(".proscenium")
  for path in still_paths + drags {
    if pointer == :finger {
      tab.finger_down(frame, 200.0, 100.0)
      for (x, y) in path { tab.finger_move(frame, 200.0 + x, 100.0 + y) }
    } else {
      tab.point_at(frame, 200.0, 100.0)
      tab.pointer_down()
      for (x, y) in path { tab.point_at(frame, 200.0 + x, 100.0 + y) }
    }

    is_promised = text_of(tab, ".prompt") == "Let go to spring!"
    if pointer == :finger { tab.finger_up() } else { tab.pointer_up() }
    expect is_flying(tab) == drags.has(path) and is_promised == is_flying(tab)
    expect aim_of(tab) != "45° | 7"
    tab.press("escape")
    take_aim(tab, 45, 7)
  }
}

test "a drag is called off by Escape, or by going back to the spring" {
  tab = open_tab("/")
  begin_drag(tab)
  if each(true, false) { tab.press("escape") } else { point_at(tab, 130.0, 550.0) }
  tab.pointer_up()
  expect aim_of(tab) == "45° | 7" and not is_flying(tab)
}

test "a touch that's canceled doesn't aim or throw" {
  tab = open_tab("/")
  tab.finger_down(css("#stage"), 254.0, 334.0)
  expect aim_of(tab) == "60° | 6" and not is_flying(tab)
  tab.cancel_touch()
  expect aim_of(tab) == "45° | 7" and not is_flying(tab)
}

test "a pinch throws nothing, whichever finger lifts first, and a drag then throws as usual" {
  set_time_limit(120s)
  tab = open_tab("/")
  tab.resize(375, 667)
  stage = css("#stage")
  tab.finger_down(stage, 380.0, 340.0)
  tab.finger_down(stage, 480.0, 340.0, finger: 2)
  tab.finger_move(stage, 280.0, 300.0)
  tab.finger_move(stage, 600.0, 400.0, finger: 2)
  for finger in each([1, 2], [2, 1]) { tab.finger_up(finger: finger) }
  expect aim_of(tab) == "45° | 7" and not is_flying(tab) and notebook_of(tab).is_empty()

  tab.finger_down(stage, 400.0, 400.0)
  tab.finger_move(stage, 254.0, 334.0)
  tab.finger_up()
  tab.click("Skip")
  expect notebook_of(tab) == ["1 60° 6 5"]
}

test "from when two fingers are down until the last lifts, wherever they are, none aims or throws" {
  set_time_limit(120s)
  var rng = random.new(each(0..3))
  tab = open_tab("/")
  tab.click("Turn sound off")
  tab.resize(375, 667)
  (stage, desk) = (css(".proscenium"), css(".desk"))
  for (first, second) in [(stage, stage), (stage, desk), (desk, stage)] {
    tab.finger_down(first, 150.0, 40.0)
    tab.finger_down(second, 250.0, 60.0, finger: 2)
    var down: List<Int> = [1, 2], comings = 2
    while not down.is_empty() {
      (x, y) = (200.0 + 500.0 * rng.float(), 100.0 + 300.0 * rng.float())
      finger = 1 + rng.below(3)
      if down.find(finger) is some(at) {
        tab.finger_move(css("#stage"), x, y, finger: finger)
        tab.finger_up(finger: down.remove(at))
      } else if comings > 0 {
        tab.finger_down(css("#stage"), x, y, finger: finger)
        down.push(finger)
        comings -= 1
      }

      expect aim_of(tab) == "45° | 7" and not is_flying(tab)
    }
  }
}

test "Space in the middle of a drag makes one throw" {
  tab = open_tab("/")
  begin_drag(tab)
  tab.press("space")
  expect is_flying(tab)
  tab.press("escape")
  tab.pointer_up()
  expect not is_flying(tab)
}

test "a drag that began on one paper throws nothing on the next" {
  tab = open_tab("/")
  begin_drag(tab)
  tab.press_in("Paper 2", "enter")
  tab.pointer_up()
  expect text_of(tab, ".paper") == "The Hungry Hat" and not is_flying(tab)
}

test "however a paper is opened in mid-drag, and however the drag ends, the paper starts afresh" {
  set_time_limit(120s)
  tab = open_tab("/")
  save_old_marks(tab, [(6, 3)])
  throw_at(tab, 60, 6)
  tab.finger_down(css("#stage"), 400.0, 400.0)
  opener = each("Paper 2", "Next paper", "Honors")
  tab.press_in(opener, "enter")
  if opener == "Honors" { tab.press("enter") }
  tab.finger_move(css("#stage"), 300.0, 300.0)
  if each(true, false) { tab.finger_up() } else { tab.cancel_touch() }
  expect text_of(tab, ".paper") != "Elementary Multiplication"
  expect aim_of(tab) == "45° | 7" and not is_flying(tab)
}
