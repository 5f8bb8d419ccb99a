// The files that a run saves.
import io
import ./colors { Color }
import ./diagrams
import ./floors { Floor }
import ./layouts { Layout }
import ./plan
import ./sheets
import ./summary

const summary_name = "summary.txt"

pub data Document { name: Text, text: Text }

fn Document.path_in(self, folder: Path) -> Path { "{folder}/{@name}" }

fn sheet_name(color: Color, extension: Str) -> Text {
  "taping-{color.name().trim_prefix("#")}.{extension}"
}

fn sheet_color(name: Str) -> Color? {
  word = name.trim_prefix("taping-").cut('.').0
  color = Color.parse(word) else try Color.parse("#{word}")
  if name == sheet_name(color, "txt") or name == sheet_name(color, "svg") { color } else { none }
}

// A name isn't enough to go by, since a date or a word can spell a color code.
fn is_sheet(path: Path, name: Str) -> Bool {
  color = sheet_color(name) else return false
  if io.stat(path)?.kind != :file { return false }
  contents = io.read(path)
  contents.starts_with(sheets.opening(color))
    or contents.contains("<title>{diagrams.title_start(color)}")
}

// The plan comes first, since `save` leaves the old one there until it's replaced.
pub fn of(layout: Layout, floor: Floor) -> List<Document> {
  proved require floor.is_of(layout)

  var files: List<Document> = [
    Document { name: "plan.svg", text: plan.svg(layout, floor) },
    Document { name: summary_name, text: summary.text(layout, floor) },
  ]
  for color in layout.hall.colors() {
    files.push(Document { name: sheet_name(color, "txt"), text: sheets.text(layout, floor, color) })
    diagram = diagrams.svg(layout.hall.size, floor, color)
    files.push(Document { name: sheet_name(color, "svg"), text: diagram })
  }

  files
}

pub data WouldReplaceDescription { name: Text }

pub WouldReplaceDescription is Shown {
  fn text(self) -> LogLine {
    "{@name} would replace the description, so choose another folder"
  }
}

pub fn save(folder: Path, files: [Document], description: Path) {
  // A file is only written or removed once it's been found not to be the description.
  claim before io.save(path, _, _) { io.is_same_file(path, description) returned false }
  claim before io.remove(path, _) { io.is_same_file(path, description) returned false }

  // No old file is still waiting to be removed when the first new file is written.
  claim before io.remove(_, _) { not io.save called }
  claim never uses files except [files.read, io.make_folders, io.lock, io.remove, io.save]

  for index, file in files {
    invariant every done in files[..index] {
      io.is_same_file(done.path_in(folder), description) returned false
    }

    if io.is_same_file(file.path_in(folder), description) {
      fail WouldReplaceDescription { name: file.name }
    }
  }

  io.make_folders(folder)
  _lock = io.lock("{folder}/")  // Two runs at once could leave a mix of two plans.

  // The old summary and sheets go first, so that none is left to be used along with the new plan,
  // even if a color is no longer used or this run fails partway.
  for name in io.list_names(folder) {
    path: Path = "{folder}/{name}"
    is_old = name == summary_name or is_sheet(path, name)
    if is_old and not io.is_same_file(path, description) { io.remove(path) }
  }

  for file in files { io.save(file.path_in(folder), file.text) }
}
