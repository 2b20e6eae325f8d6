// What follows from the current intake. Each stage reads only the part that it needs, so that
// changing a rule doesn't read the sheet again.
import ./workspace

pub live source = workspace.current.source
pub live layout = @source.layout()
pub live sheet = @source.sheet(@layout)
pub live entries = @sheet.entries()
pub live doubtful_lines = @sheet.doubtful_lines()
