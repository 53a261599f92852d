// Keeps the pictures in the user's folder, as frame-0000.ppm and so on.
import io

const prefix = "frame-"
const suffix = ".ppm"

fn frame_name(number: Int) -> Text { "{prefix}{number.zero_pad(4)}{suffix}" }

fn is_frame_name(name: Str) -> Bool {
  claim result
    == (name.size == 14
      and name.starts_with("frame-")
      and name.ends_with(".ppm")
      and every at in 6..10 { '0' <= name[at] <= '9' })

  digits = name.strip_prefix(prefix)?.strip_suffix(suffix) else return false
  digits.size == 4 and digits.bytes.all(digit => digit.is_digit())
}

fn path_in(folder: Path, name: Str) -> Path { "{folder}/{name}" }

// With the slash, it's the folder itself that's locked, and no file is made for it.
fn lock_on(folder: Path) -> Path { "{folder}/" }

// Whether every frame among these names has been removed.
spec fn are_cleared(folder: Path, names: [Text]) -> Bool {
  every name in names {
    if is_frame_name(name) {
      any io.remove(path, _) returned _ { path == path_in(folder, name) }
    }
  }
}

// Makes the folder, and removes an earlier run's frames, which would otherwise play on after a
// shorter morph's last frame. Other runs wait their turn until the result is dropped.
pub fn prepare(folder: Path) -> io.Lock {
  claim before io.remove(path, _) {
    last is_frame_name(name) returned true and path == path_in(folder, name)
  }

  claim if succeeds {
    any io.list_names(listed) returned names { listed == folder and are_cleared(folder, names) }
  }

  // No other run can add to the frames once they've been listed.
  claim before io.list_names(_) {
    any io.lock(locked) returned _ { locked == lock_on(folder) }
  }

  claim never uses files except [files.read, io.make_folders, io.lock, io.remove]

  io.make_folders(folder)
  lock = io.lock(lock_on(folder))
  names = io.list_names(folder)
  for at, name in names {
    invariant are_cleared(folder, names[..at])

    if is_frame_name(name) { io.remove(path_in(folder, name), durable: false) }
  }

  lock
}

// Returns whether `prepare` would remove this file.
pub fn has_as_frame(folder: Path, file: Path) -> Bool {
  io.exists(folder)
    and io.list_names(folder)
      .any(name => is_frame_name(name) and io.is_same_file(path_in(folder, name), file))
}

// A frame can be made again, so it isn't worth syncing.
pub fn save_frame(folder: Path, number: Int, ppm: [u8]) {
  claim before io.save(path, contents, _) {
    path == path_in(folder, frame_name(number)) and contents == ppm
  }

  claim if succeeds { io.save returned _ }
  claim never uses files except [io.save]

  io.save(path_in(folder, frame_name(number)), ppm, durable: false)
}

test "every frame has a name of its own, and they sort in order" {
  for number in 0..10_000 {
    expect is_frame_name(frame_name(number))
    if number > 0 { expect frame_name(number - 1) < frame_name(number) }
  }
}

expect not ["frame-1.ppm", "frame-best.ppm", "frame-0001.ppm.bak", "a-frame-0001.ppm"].any(
  name => is_frame_name(name)
)
