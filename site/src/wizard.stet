// Which step is showing, unless the chart is. A step only opens once those before it are settled.
import json { Json }
import storage
import ./results

pub table Step | label: Str {
  paste        | "Paste"
  signs        | "Signs"
  map          | "Map"
  export       | "Export"
}

pub Step is Json

// Each tab has its own step, and keeps it through a reload.
live wanted = storage.slot("step", Step.paste, area: :session)

pub live furthest: Step = if results.obstacle is not none {
  :paste
} else if results.confirmed is none {
  :signs
} else if not results.waiting.is_empty() {
  :map
} else {
  :export
}

// The last step opens just when there's a report to show on it.
tested claim (@furthest == :export) == (results.finished is not none)

pub live step = if is_open(@wanted.value) { @wanted.value } else { @furthest }

pub fn is_open(target: Step) -> Bool { Int(target) <= Int(@furthest) }

// The chart opens over a step, and closes back to it.
pub data Screen { step: Step, has_chart: Bool }

var has_chart = false

pub live screen = Screen { step: @step, has_chart: @has_chart }

pub fn go_to(target: Step) { show(Screen { step: target, has_chart: false }) }

pub fn open_chart() { show(Screen { step: @step, has_chart: true }) }

pub fn close_chart() { go_to(@step) }

pub fn show(target: Screen) {
  @wanted.set(target.step)
  @has_chart = target.has_chart
  Window.focus("step")
  Window.scroll_to("top")
}

// When a step closes, as it can by a change in another tab, the page mustn't leap back to it later.
task forget_closed_step {
  restart on @step

  @wanted.set(@step)
}
