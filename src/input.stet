// Reads a trace's lines from FILE or standard input, and notices when FILE isn't safe to use.
import io

pub type Input { file: io.File? }

pub fn Input.open(path: Path?) -> Input { Input { file: path.map(named => io.open(named)) } }

// Fails with `changed` if FILE is a regular file, and changes meanwhile.
pub fn Input.each_line<E>(self, handle: fn([u8]) fails E) {
  file = @file else return io.stdin().each_line(handle)
  before = file.stat()
  file.reader().each_line(handle) catch e {
    // A change can look like a damaged line, which is all that `File.fail_if_changed` would report.
    fail_if_changed(file, before)
    fail e
  }

  fail_if_changed(file, before)
}

fn fail_if_changed(file: io.File, before: io.Stat) {
  if before.kind != :file { return }
  now = file.stat()
  if now.size != before.size or now.modified != before.modified { fail file.error(:changed) }
}

// Says whether this is a regular file that a stream, such as /dev/stdout, is known to go to.
// Opening the file reports any fault in it, and a stream that can't be looked at still works.
pub fn goes_to(stream: Path, file: Path) -> Bool {
  (io.stat(file)?.kind == :file and io.is_same_file(stream, file)) catch _ { false }
}
