// The page's side of keeping the last sketch that was cleared.
import test_tabs { BrowserTab, open_tab }
import ./traveler {
  color_at, drag, draw_palace, draw_pole, listed, look, open_still_canal, open_still_tab,
  waterlines,
}

with test_tabs

const bring_back = "Bring back last sketch"

test "a cleared sketch comes back after a reload, with its waterline and its land" {
  tab = open_still_canal()
  draw_palace(tab)
  tab.type("Waterline's height", "440")
  drag(tab, "Land", [(700, 500), (900, 500), (900, 600)])
  look()
  quay = color_at(tab, 860, 530)
  tab.click("Empty canal")
  tab.reload()
  look()
  expect listed(tab) == [] and color_at(tab, 860, 530) != quay
  tab.click(bring_back)
  look()
  expect listed(tab) == ["Sketch 1 1 stroke · set by hand"] and waterlines(tab) == [440]
  expect color_at(tab, 860, 530) == quay and not tab.is_visible(bring_back)
}

test "clearing the untouched sample keeps nothing, and leaves the kept sketch alone" {
  tab = open_still_tab()
  tab.click("Empty canal")
  expect not tab.is_visible(bring_back)
  draw_palace(tab)
  for button in ["Empty canal", "Show the sample", "Empty canal"] { tab.click(button) }
  tab.reload()
  tab.click(bring_back)
  expect waterlines(tab) == [421]
}

test "bringing a sketch back swaps it with the one on the sheet, as one step to undo" {
  tab = open_still_canal()
  draw_palace(tab)
  tab.click("Empty canal")
  draw_pole(tab)
  tab.click(bring_back)
  expect waterlines(tab) == [421]
  tab.click("Undo")
  expect waterlines(tab) == [603]
  tab.reload()
  tab.click(bring_back)
  expect waterlines(tab) == [421]
  tab.click(bring_back)
  expect waterlines(tab) == [603]
}

// The model knows a sketch by the rows of its list.
data Held { sheet: List<Text>, kept: List<Text>? = none }
data Model { sample: List<Text>, now: Held, past: List<Held> = [], future: List<Held> = [] }

fn Model.go_to(edit self, next: Held) {
  @past.push(replace(edit @now, next))
  @future.clear()
}

type Name = Int where 0 <= it <= 2
type Step = remove(Name) | start_over | swap | undo | redo | reload

// Takes the step on the page and in the model, if the model says that it's on offer.
fn Model.follow(edit self, tab: BrowserTab, step: Step) {
  Held { sheet, kept } = copy @now
  drawing: List<Text>? = if sheet.is_empty() or sheet == @sample { none } else { sheet }
  match step {
    :remove(which) => {
      name = ["Gondola", "Bridge", "Basilica"][which]
      if not sheet.any(row => row.starts_with(name)) { return }
      tab.press("escape")
      tab.click(name)
      tab.click("Remove")
      @go_to(Held { sheet: sheet.filter(row => not row.starts_with(name)), kept })
    }
    :start_over if sheet.is_empty() => {
      tab.click("Show the sample")
      @go_to(Held { sheet: @sample, kept })
    }
    :start_over => {
      tab.click("Empty canal")
      @go_to(Held { sheet: [], kept: if drawing is none { kept } else { drawing } })
    }
    :swap => {
      next = Held { sheet: kept else return, kept: drawing }
      tab.click(bring_back)
      @go_to(next)
    }
    :undo => {
      @future.push(replace(edit @now, @past.pop() else return))
      tab.click("Undo")
    }
    :redo => {
      @past.push(replace(edit @now, @future.pop() else return))
      tab.click("Redo")
    }
    :reload => {
      tab.reload()
      (@past, @future) = ([], [])
    }
  }
}

test "whatever is pressed, the sheet and the kept sketch are what a plain model says" (
  steps: List<Step>,
) {
  set_time_limit(5m)
  tab = open_tab("/")
  var model = Model { sample: listed(tab), now: Held { sheet: listed(tab) } }

  // It begins with a drawing, and ends by looking at what's kept.
  for step in [Step.remove(0)] + steps.first_items(12) + [Step.reload, :swap] {
    model.follow(tab, step)
    expect listed(tab) == model.now.sheet
    expect tab.is_visible(bring_back) == (model.now.kept is not none)
  }
}
