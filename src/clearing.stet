// Removes what a program left in its folder, however deep that goes.
import io
import tasks

// Each level holds a folder open. One that's deeper is moved to the top, to be removed from there.
const max_open_levels = 8

// `waiting` has the names at the top that are still to be removed.
type Clearing { top: read io.Folder, waiting: List<Text>, moved: Int = 0 }

// `io.with_temp_folder` would do this too, in a time that grows with the square of the depth. What
// can't be removed here is left to it, and it logs what it can't remove either.
pub fn empty_folder(top: io.Folder) {
  tasks.uncanceled(forever, () => {
    var clearing = Clearing { top, waiting: top.list_names() catch _ { return } }
    while clearing.waiting.pop() is some(name) {
      clearing.remove(top, name, 0) catch _ {}
    }
  })
}

fn Clearing.remove(edit self, parent: io.Folder, name: Str, level: Int) {
  _ = tasks.yield_now()
  if parent.stat(name)?.kind is some(:folder) {
    if level == max_open_levels { return @move_to_top(parent, name) }
    folder = parent.subfolder(name)
    for inner in folder.list_names() {
      @remove(folder, inner, level + 1) catch _ {}
    }
  }

  parent.remove(name, durable: false)
}

fn Clearing.move_to_top(edit self, parent: io.Folder, name: Str) {
  while @top.exists("{@moved}") { @moved += 1 }
  parent.rename_new(name, "{@moved}", durable: false, into: @top)
  @waiting.push("{@moved}")
}
