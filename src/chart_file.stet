// Saves the chart, and never in place of anything but an earlier one.
import io

pub table Refusal | message: Str {
  is_the_results  | "would overwrite the results"
  not_a_chart     | "would replace a file that isn't empty and doesn't begin with <svg"
}

// These are added to and never replaced, even if the shell has sent them to a file.
const standard_streams: List<Text> = [
  "/dev/stdout",
  "/dev/stderr",
  "/dev/fd/1",
  "/dev/fd/2",
  "/proc/self/fd/1",
  "/proc/self/fd/2",
]

// Call this before the work, so that a refusal doesn't come after a long wait.
pub fn check_early(path: Path, results: Path) {
  if io.is_same_file(path, results) { fail Refusal.is_the_results }
  check(path)
}

// Fails for an ordinary file, unless it's empty or can be seen to begin as a chart does.
fn check(path: Path) {
  if standard_streams.has(path.display()) { return }
  stat = io.stat(path) else return
  if stat.kind != :file or stat.size == 0 { return }
  file = io.open(path) catch io.Error { reason: :denied, .. } { fail Refusal.not_a_chart }
  if not (file.read_exact(0, 4) is some(start) and start == "<svg") { fail Refusal.not_a_chart }
}

// It checks again, since the file may have been filled during the work.
pub fn save(path: Path, picture: Str) {
  claim before io.save_or_print(out, _) { out == path and check(path) returned _ }
  claim never uses files except [files.read, io.save_or_print]

  check(path)
  io.save_or_print(path, add => add(picture))
}
