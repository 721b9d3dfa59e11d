// Saves a sheet and its key, so that if either one's file can't be written, neither is replaced.
//
// A page for a file can be held: it's written in full to a hidden file, which is only put in place
// once the other page is out. A page for a stream, such as standard output, a pipe or a device,
// can't be held or taken back.
import file_changes
import io
import system

// The sheet was saved, and the key wasn't, since it would have taken the sheet's place.
pub type KeyOverSheet {}

// Whatever was reading the printed sheet has stopped, as `head` does.
pub type ReaderGone {}

// Which page goes first, and why.
type Order =
  // Both are for one place, where the key would replace the sheet.
  | sheet_alone
  // The key is for a stream, so it waits until the sheet is safe.
  | sheet_then_key
  // Both are for files. The sheet is held, so that it's the one that stays if they prove to be one.
  | key_then_held_sheet(Path)
  // Only the key is for a file, so it's the one that can be held.
  | sheet_then_held_key

// This only looks at the two names, and writes nothing. It fails if one can't be looked up.
fn choose_order(out: Path?, key: Path) -> Order {
  if is_same_file(out, key) or is_same_name(out, key) { return :sheet_alone }
  if is_stream(key) { return :sheet_then_key }
  if out is some(sheet) and not is_stream(sheet) { return :key_then_held_sheet(sheet) }
  :sheet_then_held_key
}

// The sheet is printed if there's no `out`. For a set, the sheet and the key each have many pages.
pub fn save(out: Path?, key: Path?, draw_sheet: fn() -> Text, draw_key: fn() -> Text) {
  key_path = key else {
    write(out, draw_sheet())
    return
  }

  match choose_order(out, key_path) {
    :sheet_alone => {
      // "missing/../sheet.svg" is the same name as "sheet.svg", but leads nowhere.
      if not is_same_file(out, key_path) { check_writable(key_path) }
      write(out, draw_sheet())
      fail KeyOverSheet {}
    }
    :sheet_then_key => {
      // Opening a pipe would wait for its reader, who may be waiting for the sheet.
      if not is_pipe_or_device(key_path) { check_writable(key_path) }
      write(out, draw_sheet())
      write(key_path, draw_key())
    }
    :key_then_held_sheet(sheet_path) => {
      hold(sheet_path, draw_sheet(), () => write(key_path, draw_key()))

      // Some names only prove to be the same once there's a file, as with a link or on a disk that
      // ignores capitals.
      if is_same_file(sheet_path, key_path) { fail KeyOverSheet {} }
    }
    :sheet_then_held_key =>
      hold(key_path, draw_key(), () => write_unless_reader_gone(out, draw_sheet()))
  }
}

fn write(path: Path?, page: Str) { io.save_or_print(path, add => add(page)) }

// Writes all of the page to a hidden file, and puts that in place only if `other_save` succeeds.
fn hold<E>(path: Path, page: Str, other_save: fn() fails E | io.Error) {
  file_changes.save_by_writer(path, file => {
    file.add(page)
    file.sync()  // A full disk may not show until now.
    other_save()
  })
}

// If standard output is a closed pipe, `write` gets the program killed, which would leave a held
// page's hidden file behind. This fails with ReaderGone instead.
fn write_unless_reader_gone(path: Path?, page: Str) {
  if path is some(named) and named.display() is not "/dev/stdout" | "/dev/fd/1" {
    write(path, page)
  } else {
    io.write_stdout(page) catch io.Error { reason: :closed, .. } { fail ReaderGone {} }
  }
}

// Whether both lead to one file or pipe that's already there.
fn is_same_file(out: Path?, key: Path) -> Bool { io.is_same_file(out else "/dev/stdout", key) }

// Whether both have one full name, even if there's no such file yet. It's false if a full name
// can't be found, so `save` looks again once both are written.
fn is_same_name(out: Path?, key: Path) -> Bool {
  sheet = out else return false
  (io.is_within(sheet, key) and io.is_within(key, sheet)) catch _ { false }
}

// Whether what's written here goes out at once, and so can't be held back as a file can.
fn is_stream(path: Path) -> Bool {
  if is_pipe_or_device(path) or path.display().starts_with("/dev/fd/") { return true }

  // /dev/stderr, or a link to it, may lead to a file, but a save doesn't follow it there.
  io.stat_no_follow(path)?.kind == :link and Disk.save_target(path) is :same
}

fn is_pipe_or_device(path: Path) -> Bool {
  io.stat(path)?.kind is some(:pipe | :char_device | :block_device)
}

type Abandoned {}

// Fails as `write` would for a file that can't be opened, but writes nothing.
fn check_writable(path: Path) {
  io.save_or_print(path, _ => fail Abandoned {}) catch Abandoned(_) {}
}
