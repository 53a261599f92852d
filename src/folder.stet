// Keeps the pictures in the user's folder, as frame-0000.ppm and so on.
import io

const prefix = "frame-"
const suffix = ".ppm"

fn frame_name(number: Int) -> Text { "{prefix}{number.zero_pad(4)}{suffix}" }

fn is_frame_name(name: Str) -> Bool {
  digits = name.strip_prefix(prefix)?.strip_suffix(suffix) else return false
  digits.size == 4 and digits.bytes.all(digit => digit.is_digit())
}

// Makes the folder, and removes an earlier run's frames, which would otherwise play on after a
// shorter morph's last frame.
pub fn prepare(folder: Path) {
  claim before io.remove(_, _) { last is_frame_name(_) returned true }

  io.make_folders(folder)
  for name in io.list_names(folder) {
    if is_frame_name(name) { io.remove("{folder}/{name}", durable: false) }
  }
}

// Returns whether `prepare` would remove this file.
pub fn has_as_frame(folder: Path, file: Path) -> Bool {
  io.exists(folder)
    and io.list_names(folder)
      .any(name => is_frame_name(name) and io.is_same_file("{folder}/{name}", file))
}

// A frame can be made again, so it isn't worth syncing.
pub fn save_frame(folder: Path, number: Int, ppm: [u8]) {
  io.save("{folder}/{frame_name(number)}", ppm, durable: false)
}

expect [0, 9999].all(number => is_frame_name(frame_name(number)))

expect not ["frame-1.ppm", "frame-best.ppm", "frame-0001.ppm.bak", "a-frame-0001.ppm"].any(
  name => is_frame_name(name)
)
