// Opening and downloading a group.
import widgets/toasts
import ./desk
import ./rules/study { Study }
import ./sheet

// The largest group takes about a hundredth of this.
const max_file_bytes = 1_000_000

pub fn download() {
  Files.download(Files.from_bytes("ownership.csv", "text/csv", sheet.write(desk.group)))
}

pub fn download_unread(text: Str) {
  Files.download(Files.from_bytes("unread-study.txt", "text/plain", text))
}

pub action open(file: File) {
  queue if running

  name = Files.name(file)
  if Files.size(file) > max_file_bytes { return refuse(name, "It’s too large to be a group.") }
  text = await Files.read_text(file) else return refuse(name, "Save it as CSV in UTF-8.")
  group = sheet.read_group(text) catch bad { return refuse(name, bad.message) }
  desk.replace_with(Study(group, 0, max(group.size() - 1, 0)), "Opened {name}.")
}

fn refuse(name: Str, reason: Str) {
  toasts.show("{name} wasn’t opened. {reason}", kind: :error, duration: 20s)
}
