// Which step is showing. A step only opens once those before it are settled.
import ./results
import ./workspace

pub table Step | label: Str {
  paste        | "Paste"
  signs        | "Signs"
  map          | "Map"
  export       | "Export"
}

var wanted = Step.paste

pub live furthest: Step = if results.obstacle is not none {
  :paste
} else if workspace.current.convention is none {
  :signs
} else if not results.waiting.is_empty() {
  :map
} else {
  :export
}

pub live step = if is_open(@wanted) { @wanted } else { @furthest }

pub fn is_open(target: Step) -> Bool { Int(target) <= Int(@furthest) }

pub fn go_to(target: Step) {
  @wanted = target
  Window.focus("step")
  Window.scroll_to("top")
}

// When a step closes, as it can by a change in another tab, the page mustn't leap back to it later.
task forget_closed_step {
  restart on @step

  @wanted = @step
}
