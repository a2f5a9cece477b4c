// Keeps a chart in its file.
import bytes
import file_changes { Snapshot }
import io
import ./chart { Chart }
import ./setup

// Every chart's file begins with this.
const signature = "stitch chart\n"

pub data NotAChart {}

pub type ChartFile {
  // What the file held when it was last read or written here.
  contents: Frozen<Snapshot>,
  // What a save that failed was writing. It may have reached the file all the same.
  attempted: Frozen<Snapshot>? = none,
}

// Whether these bytes are known to be this program's own, and so may be replaced.
spec fn ChartFile.owns(self, seen: Snapshot) -> Bool {
  seen == @contents.value or (@attempted is some(tried) and seen == tried.value)
}

// Reads the chart, or starts a new one if the file is missing.
pub fn open(path: Path) -> (ChartFile, Chart) {
  claim never uses files except [io.stat, is_chart, file_changes.snapshot]

  // Only what begins as a chart is read whole, since anything else may be of any size.
  claim before file_changes.snapshot(from, _) {
    last is_chart(from) returned true or last io.stat(from) returned none
  }

  claim if succeeds {
    any file_changes.snapshot(from, _) returned seen {
      from == path and seen == result.0.contents.value and result.0.attempted is none
    }
  }

  if io.stat(path) is not none and not is_chart(path) { fail NotAChart {} }
  contents = file_changes.snapshot(path)
  opened = if contents.bytes is some(saved) {
    decode(saved) else fail NotAChart {}
  } else {
    Chart(setup.starting())
  }

  (ChartFile { contents: Frozen.of(contents) }, opened)
}

// It's false for a new chart, until that has been saved.
pub fn ChartFile.exists(self) -> Bool { @contents.bytes is not none }

// Fails with :changed, and leaves the file alone, if anything else has written to it meanwhile.
pub fn ChartFile.save(edit self, path: Path, current: Chart) {
  // It replaces only what was last read or written here, and succeeds only once it has.
  claim before Snapshot.replace_if_unchanged(seen, target, _, _) {
    (old self).owns(seen) and target == path
  }

  claim if succeeds {
    any Snapshot.replace_if_unchanged(_, _, written, _) returned _ {
      written == encode(current) and @contents.bytes is some(kept) and kept == written
    }
  }

  // Whatever happens, it never takes somebody else's bytes for its own.
  claim every seen: Snapshot {
    if @owns(seen) {
      (old self).owns(seen) or (seen.bytes is some(held) and held == encode(current))
    }
  }

  if @attempted is some(tried) and file_changes.snapshot(path) == tried.value { @contents = tried }
  encoded = encode(current)
  next = Frozen.of(Snapshot { bytes: encoded })
  @attempted = next
  @contents.value.replace_if_unchanged(path, encoded)
  (@contents, @attempted) = (next, none)
}

// Saves a chart that couldn't go in its own file, under a new name in the working folder, and
// returns that name.
pub fn rescue(current: Chart) -> Text {
  claim if succeeds {
    any io.save_new(_, written, _) returned _ { written == encode(current) }
  }

  encoded = encode(current)
  var number = 0
  loop {
    number += 1
    io.save_new("./rescued-{number}.stitch", encoded) catch io.Error { reason: :exists, .. } {
      continue
    }

    return "rescued-{number}.stitch"
  }
}

// Whether the file has this very chart in it now. It's false if the file can't be read.
pub fn holds(path: Path, current: Chart) -> Bool {
  encoded = encode(current)
  {
    is_chart(path)
      and file_changes.snapshot(path, encoded.size).bytes is some(held)
      and held == encoded
  } catch _ {
    false
  }
}

// Whether there's a file here that begins as a chart does, even if the rest is damaged.
pub fn is_chart(path: Path) -> Bool uses files.read {
  io.stat(path)?.kind == :file
    and io.open(path).read_exact(0, signature.size) is some(start)
    and start.starts_with(signature)
}

pub fn encode(current: Chart) -> List<u8> { concat([signature, bytes.encode(current)]) }

// Reading tests the claims of Chart and Palette, so a file that breaks one is refused.
fn decode(saved: [u8]) -> Chart? { bytes.try_decode<Chart>(try saved.strip_prefix(signature)) }
