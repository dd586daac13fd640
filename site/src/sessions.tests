// A player wanders among the skies in two tabs, and the page is compared with a plain model of what
// each sky holds, whether it's passed, and what Undo, Redo and "Start over" would bring back.
import random { Rng }
import test_tabs { BrowserTab, css, open_tab, role }
import ./helpers { plan_on_show }

with test_tabs

// The last two have the same kite, so the lift alone wouldn't show them mixed up.
table Sky | title: Str             | lift: Str | start: Str {
  bridge  | "The First Bridge"     | "1,700"   | "beam.kite.200.800.55_cell.left0.400"
  open    | "Open Sky"             | "12,000"  | ""
  friend  | "A Friend's Monastery" | "12,000"  | ""
}

// Only the last of these passes.
const links: List<Text> = [
  "cell.kite.200",
  "stone.kite.200",
  "",
  "beam.kite.200.1230.56_beam.left0.230.750.69_cell.left1.300_tower.right1.290_"
    + "beam.right0.180.800.33_refectory.left4.300_cell.under5.140_garden.right4.310",
]

const bridge_solution = "beam.kite.200.800.55_cell.left0.400_garden.right0.370"

type Move =
  | go_to(Sky)
  | build
  | copy_top(is_hung: Bool)
  | undo
  | redo
  | start_over(agrees: Bool)
  | see_solution(agrees: Bool)
  | open_link(agrees: Bool)
  | reload
  | change_tabs

// Some are listed twice, so that steps pile up and are taken back.
const moves: List<Move> = [
  :go_to(:bridge), :go_to(:open), :go_to(:friend), :go_to(:bridge), :go_to(:open), :go_to(:friend),
  :build, :build, :build, :undo, :undo, :undo, :redo, :redo, :start_over(true), :start_over(false),
  :start_over(true), :see_solution(true), :see_solution(false), :open_link(true), :open_link(true),
  :open_link(false), :reload, :change_tabs, :copy_top(true), :copy_top(false),
]

// The plans that Undo and Redo would bring back, with the nearest last.
data Steps { back: List<Text> = [], forward: List<Text> = [] }

// `steps`, like the model's `plans`, has an entry for each sky.
data Seat { tab: BrowserTab, sky: Sky, steps: List<Steps> = List.filled(3, Steps {}) }

// `sent` is the plan in the last link that wasn't declined.
data Model {
  here: Seat,
  there: Seat,
  plans: List<Text>,
  latest: Sky,
  sent: Text,
  passed: Set<Sky> = Set(),
}

fn Model.plan(self) -> Text { @plans[Int(@here.sky)] }

// Whatever changes a sky in one tab ends its Undo and Redo in the other.
fn Model.show(edit self, plan: Str) {
  @plans[Int(@here.sky)] = plan
  @there.steps[Int(@here.sky)] = Steps {}
}

fn Model.change_to(edit self, take plan: Text) {
  before = @plan()
  if plan == before { return }
  edit steps = @here.steps[Int(@here.sky)]
  steps.back.push(before)
  steps.forward = []
  @show(plan)
}

// Returns whether the page goes ahead.
fn answer(tab: BrowserTab, is_asked: Bool, agrees: Bool) -> Bool {
  expect tab.is_visible(role(:dialog)) == is_asked
  if is_asked {
    tab.click(if agrees { "Replace it" } else { "Keep it" })
  }

  agrees or not is_asked
}

fn Model.make(edit self, move: Move, edit rng: Rng) {
  (tab, at, plan) = (@here.tab, Int(@here.sky), @plan())
  match move {
    :go_to(sky) => {
      tab.click(css("[role=tab]", showing: sky.title))
      if sky != @here.sky { @latest = sky }
      @here.sky = sky
    }
    :build => {
      if plan.is_empty() {
        tab.press_in("Hang a stone", "enter")
        tab.press("enter")
      } else {
        tab.press_in(css("#piece-0"), "down")
      }

      expect plan_on_show(tab) != plan
      @change_to(plan_on_show(tab))
    }
    // A copy that isn't hung is left in hand, for the next move to deal with.
    :copy_top(is_hung) => {
      if plan.is_empty() { return }
      tab.press_in(css("#piece-0"), "enter")
      tab.press_in("Copy it", "enter")
      if not is_hung or tab.count(css(".hook")) == 0 { return }
      tab.press("enter")
      doubled = plan_on_show(tab)
      expect doubled.starts_with("{plan}_")
      expect doubled.split('_').list().size == 2 * plan.split('_').list().size
      @change_to(doubled)
    }
    :undo => {
      tab.press("ctrl+z")
      earlier = @here.steps[at].back.pop() else return
      @here.steps[at].forward.push(plan)
      @show(earlier)
    }
    :redo => {
      tab.press("ctrl+shift+z")
      later = @here.steps[at].forward.pop() else return
      @here.steps[at].back.push(plan)
      @show(later)
    }
    :start_over(agrees) => {
      start = if @here.sky == :friend { @sent } else { @here.sky.start }
      tab.click("Start over")
      if answer(tab, plan != start, agrees) { @change_to(start) }
    }
    :see_solution(agrees) => {
      if not tab.is_visible("Show me one way") { return }
      tab.click("Show me one way")
      if answer(tab, plan != Sky.bridge.start, agrees) { @change_to(bridge_solution) }
    }
    :open_link(agrees) => {
      link = links[rng.below(links.size)]
      tab.visit("/?plan={link}")
      @here = Seat { tab, sky: :friend }
      @latest = :friend
      if not answer(tab, not @plan().is_empty() and @plan() != link, agrees) { return }
      @change_to(link)
      @sent = link
      _ = @passed.swap_remove(:friend)
    }
    :reload => {
      tab.reload()
      @here = Seat { tab, sky: @latest }
    }
    :change_tabs => @here = replace(edit @there, @here)
  }
}

fn Model.check(edit self) {
  (tab, sky, steps) = (@here.tab, @here.sky, @here.steps[Int(@here.sky)])
  expect tab.texts(css("h2")) == [sky.title] and tab.has_text(css(".lift"), "of {sky.lift} kg")
  expect plan_on_show(tab) == @plan()
  expect tab.is_disabled("Undo") == steps.back.is_empty()
  expect tab.is_disabled("Redo") == steps.forward.is_empty()

  // The model takes the page's word for whether the monastery on show passes.
  if tab.is_visible("Gracefully hung.") { @passed.add(sky) }
  expect tab.texts(css("[role=tab]:has(.is-passed) .sr-only"))
    == Sky.all.filter(it => @passed.has(it)).map(it => "{it.title}, passed")
}

test "every sky has the monastery, the mark, the Undo and the Redo that the model gives it" {
  set_time_limit(300s)
  var rng = random.new(each(0..8))

  // The friend's sky is only offered once there has been a link.
  sent = links[0]
  open_tab("/?plan={sent}").close()
  var model = Model {
    here: Seat { tab: open_tab("/"), sky: :friend },
    there: Seat { tab: open_tab("/"), sky: :friend },
    plans: [Sky.bridge.start, Sky.open.start, sent],
    latest: :friend,
    sent,
  }

  for _ in 0..100 {
    model.make(moves[rng.below(moves.size)], edit rng)
    model.check()
  }
}
