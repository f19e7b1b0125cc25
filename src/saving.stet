// Saves the output, unless that would lose a file. The claims in main.stet say that there's no
// other way to write one.
import cli
import io
import ./sales_file

// Why a file was left as it is.
pub data Refusal { message: Text }

// Prints the output if there's no `out`. `earlier` and `later` are the files that were read.
pub fn save_or_print(output: Str, out: cli.File?, earlier: Path, later: Path) {
  if out is some(file) {
    if io.is_same_file(file.path(), earlier) or io.is_same_file(file.path(), later) {
      fail Refusal { message: "--out is one of the inputs" }
    }

    if not may_write_to(file.path()) or holds_sales(file.path()) {
      fail Refusal {
        message: "{file.text()} isn't a chart or a table from bridge. To replace it, delete it first",
      }
    }
  }

  io.save_or_print(out?.path(), add => add(output))
}

// How a chart begins in chart.stet, and how a table's headline does in wording.stet. If either gets
// a new beginning, add it here and to README.md, or -o will refuse to replace its own output.
const output_starts: [Str] = ["<svg", "Revenue rose by", "Revenue fell by", "Revenue was unchanged"]

// These may lead to a file, but they add to it, and never replace it.
const standard_streams: [Str] = [
  "/dev/stdout", "/dev/stderr", "/dev/fd/1", "/dev/fd/2", "/proc/self/fd/1", "/proc/self/fd/2",
]

fn may_write_to(out: Path) -> Bool uses files.read {
  claim if succeeds and result and not standard_streams.has(out.display()) {
    is_regular_file(out) returned false
      or any is_empty_or_output(file) returned true { file.name == out.display() }
  }

  if standard_streams.has(out.display()) or not is_regular_file(out) { return true }
  file = io.open(out) catch io.Error { reason: :denied, .. } { return false }
  is_empty_or_output(file)
}

// A pipe or a device isn't read, since that could wait for ever, and it has nothing to lose.
fn is_regular_file(path: Path) -> Bool { io.stat(path) is some(stat) and stat.kind == :file }

fn is_empty_or_output(file: io.File) -> Bool uses files.read {
  claim every contents: List<u8> {
    if succeeds and io.holds(file.name, contents) {
      result == (contents.is_empty() or output_starts.any(start => contents.starts_with(start)))
    }
  }

  for start in output_starts {
    if file.read_exact(0, start.size) is some(found) and found == start.bytes { return true }
  }

  file.read_exact(0, 1) is none
}

// Sales may begin as the output does, with a column such as "Revenue rose by".
fn holds_sales(file: Path) -> Bool uses files.read {
  is_regular_file(file) and sales_file.has_header(io.read(file).utf8_lossy())
}
