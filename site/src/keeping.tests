// The page's side of keeping the last sketch that was cleared.
import random
import test_tabs { BrowserTab, css, open_tab }
import ./traveler {
  color_at, drag, draw_palace, draw_pole, listed, look, open_pole_over_palace, open_still_canal,
  open_still_tab, waterlines,
}

with test_tabs

const bring_back = "Bring back last sketch"

test "a cleared sketch comes back after a reload, with its waterline and its land" {
  tab = open_still_canal()
  draw_palace(tab)
  tab.type("Waterline's height", "440")
  drag(tab, "Land", [(700, 500), (900, 500), (900, 600)])
  look()
  quay = color_at(tab, 860, 530)
  tab.click("Empty canal")
  tab.reload()
  look()
  expect listed(tab) == [] and color_at(tab, 860, 530) != quay
  tab.click(bring_back)
  look()
  expect listed(tab) == ["Sketch 1 1 stroke · set by hand"] and waterlines(tab) == [440]
  expect color_at(tab, 860, 530) == quay and not tab.is_visible(bring_back)
}

test "clearing the untouched sample keeps nothing, and leaves the kept sketch alone" {
  tab = open_still_tab()
  tab.click("Empty canal")
  expect not tab.is_visible(bring_back)
  draw_palace(tab)
  for button in ["Empty canal", "Show the sample", "Empty canal"] { tab.click(button) }
  tab.reload()
  tab.click(bring_back)
  expect waterlines(tab) == [421]
}

// The sample is on the sheet, with its Gondola selected, and the palace is kept.
fn open_sample_over_palace() -> BrowserTab {
  tab = open_still_canal()
  draw_palace(tab)
  for button in ["Empty canal", "Show the sample", "Gondola"] { tab.click(button) }
  tab
}

test "clearing a sample that has gained an object and lost it again leaves the kept sketch alone" {
  tab = open_sample_over_palace()
  if each(true, false) {
    for button in ["Copy", "Remove"] { tab.click(button) }
  } else {
    drag(tab, "Pen", [(500, 700), (560, 700)])
    drag(tab, "Erase", [(530, 700)])
  }

  tab.click("Empty canal")
  tab.reload()
  tab.click(bring_back)
  expect waterlines(tab) == [421]
}

test "bringing a sketch back over a sample that's as it first was keeps nothing" {
  tab = open_sample_over_palace()
  for button in ["Copy", "Remove", bring_back] { tab.click(button) }
  expect waterlines(tab) == [421] and not tab.is_visible(bring_back)
}

test "a sample is kept if a line was set by hand, even on the row that was guessed" {
  tab = open_sample_over_palace()
  for button in ["Make level", "Empty canal"] { tab.click(button) }
  tab.reload()
  tab.click(bring_back)
  expect listed(tab).size == 11 and listed(tab).has("Gondola 17 strokes · set by hand")
}

test "bringing a sketch back swaps it with the one on the sheet, as one step to undo" {
  tab = open_pole_over_palace()
  tab.click(bring_back)
  expect waterlines(tab) == [421]
  tab.click("Undo")
  expect waterlines(tab) == [603]
  tab.reload()
  tab.click(bring_back)
  expect waterlines(tab) == [421]
  tab.click(bring_back)
  expect waterlines(tab) == [603]
}

test "every tab has the same kept sketch, and either can bring it back" {
  tab = open_pole_over_palace()
  other = open_still_tab()
  other.click(bring_back)
  expect waterlines(tab) == [421] and tab.is_disabled("Undo")
  tab.click("Empty canal")
  other.click(bring_back)
  expect waterlines(other) == [421] and not tab.is_visible(bring_back)
}

test "a stroke in a tab that missed another's Empty canal leaves what that kept" {
  tab = open_still_canal()
  other = open_tab("/", browser: "other")
  other.set_frame_rate(1)
  other.click("Empty canal")
  draw_palace(other)
  other.click("Empty canal")
  tab.store(:unsent, "scene", other.stored(:unsent, "scene"), is_heard: false)
  draw_pole(tab)
  tab.reload()
  tab.click(bring_back)
  expect waterlines(tab) == [421]
}

// No test can kill the browser, so this looks in the one area that Stet brings back after a crash.
test "the kept sketch is where it outlasts a browser that's killed" {
  tab = open_pole_over_palace()
  restored = open_tab("/", browser: "restarted")
  restored.store(:unsent, "scene", tab.stored(:unsent, "scene"))
  restored.click(bring_back)
  expect waterlines(restored) == [421]
}

test "a press that can't be saved, since storage is full, loses neither sketch" {
  tab = open_pole_over_palace()
  tab.set_storage_full(true)
  tab.click(each("Empty canal", bring_back))
  tab.set_storage_full(false)
  tab.reload()
  expect waterlines(tab) == [603]
  tab.click(bring_back)
  expect waterlines(tab) == [421]
}

test "the button is in the window at any width, and a finger can press it on a phone" {
  tab = open_pole_over_palace()
  for width in [1280, 900, 780, 700, 650, 600, 390, 320] {
    tab.resize(width, 740)
    box = tab.bounding_box(bring_back)
    expect (width, tab.overflows_horizontally(css("html"))) == (width, false)
    expect box.x >= 0.0 and box.x + box.width <= F64(width) and box.width >= 32.0
  }

  tab.tap(bring_back)
  expect waterlines(tab) == [421]
}

// The model knows a sketch by the rows of its list.
data Held { sheet: List<Text>, kept: List<Text>? = none }
data Model { sample: List<Text>, now: Held, past: List<Held> = [], future: List<Held> = [] }

fn Model.go_to(edit self, next: Held) {
  @past.push(replace(edit @now, next))
  @future.clear()
}

type Name = Int where 0 <= it <= 2
type Step = remove(Name) | start_over | swap | undo | redo | reload

const likely_steps: List<Step> = [
  :remove(0), :remove(1), :remove(2), :start_over, :start_over, :start_over, :swap, :swap, :undo,
  :undo, :redo, :redo, :reload,
]

// Takes the step on the page and in the model, if the model says that it's on offer.
fn Model.follow(edit self, tab: BrowserTab, step: Step) {
  Held { sheet, kept } = copy @now
  drawing: List<Text>? = if sheet.is_empty() or sheet == @sample { none } else { sheet }
  match step {
    :remove(which) => {
      name = ["Gondola", "Bridge", "Basilica"][which]
      if not sheet.any(row => row.starts_with(name)) { return }
      tab.press("escape")
      tab.click(name)
      tab.click("Remove")
      @go_to(Held { sheet: sheet.filter(row => not row.starts_with(name)), kept })
    }
    :start_over if sheet.is_empty() => {
      tab.click("Show the sample")
      @go_to(Held { sheet: @sample, kept })
    }
    :start_over => {
      tab.click("Empty canal")
      @go_to(Held { sheet: [], kept: if drawing is none { kept } else { drawing } })
    }
    :swap => {
      next = Held { sheet: kept else return, kept: drawing }
      tab.click(bring_back)
      @go_to(next)
    }
    :undo => {
      @future.push(replace(edit @now, @past.pop() else return))
      tab.click("Undo")
    }
    :redo => {
      @past.push(replace(edit @now, @future.pop() else return))
      tab.click("Redo")
    }
    :reload => {
      tab.reload()
      (@past, @future) = ([], [])
    }
  }
}

// Opening a page is slow, so there are a few long runs in place of many short ones.
test "whatever is pressed, the sheet and the kept sketch are what a plain model says" {
  set_time_limit(3m)
  var chance = random.new(each(0..6))
  tab = open_tab("/")
  var model = Model { sample: listed(tab), now: Held { sheet: listed(tab) } }
  for _ in 0..80 {
    model.follow(tab, likely_steps[chance.below(likely_steps.size)])
    expect listed(tab) == model.now.sheet
    expect tab.is_visible(bring_back) == (model.now.kept is not none)
  }
}
