// Saves a sheet and its key, so that if either one's file can't be written, neither is replaced.
import file_changes
import io
import system

// The sheet was saved, and the key wasn't, since it would have taken the sheet's place.
pub type KeyOverSheet {}

// Whatever was reading the printed sheet has stopped, as `head` does.
pub type ReaderGone {}

// The sheet is printed if there's no `out`. For a set, the sheet and the key each have many pages.
pub fn save(out: Path?, key: Path?, draw_sheet: fn() -> Text, draw_key: fn() -> Text) {
  key_path = key else {
    write(out, draw_sheet())
    return
  }

  if is_key_over_sheet(out, key_path) {
    write(out, draw_sheet())
    fail KeyOverSheet {}
  }

  if is_stream(key_path) {
    // Opening a pipe would wait for its reader, who may be waiting for the sheet.
    if not is_pipe_or_device(key_path) { check_writable(key_path) }
    write(out, draw_sheet())
    write(key_path, draw_key())
  } else if out is some(sheet_path) and not is_stream(sheet_path) {
    save_after(sheet_path, draw_sheet(), () => write(key_path, draw_key()))

    // Some names only prove to be the same once there's a file, as with a link or on a disk that
    // ignores capitals. The sheet was put in place last, so that's what the file holds.
    if io.is_same_file(sheet_path, key_path) { fail KeyOverSheet {} }
  } else {
    save_after(key_path, draw_key(), () => stream(out, draw_sheet()))
  }
}

fn write(path: Path?, page: Str) { io.save_or_print(path, add => add(page)) }

// Writes all of the page to a hidden file, and puts that in place only if `other_save` succeeds.
fn save_after<E>(path: Path, page: Str, other_save: fn() fails E | io.Error) {
  file_changes.save_by_writer(path, file => {
    file.add(page)
    file.sync()  // A full disk may not show until now.
    other_save()
  })
}

// When `write` prints to a closed pipe, the program is killed, which would leave `save_after`'s
// hidden file behind. This fails instead.
fn stream(path: Path?, page: Str) {
  if path is some(named) and named.display() is not "/dev/stdout" | "/dev/fd/1" {
    write(path, page)
  } else {
    io.write_stdout(page) catch io.Error { reason: :closed, .. } { fail ReaderGone {} }
  }
}

// Whether the key is going to the same file or pipe as the sheet, by whatever name.
fn is_key_over_sheet(out: Path?, key_path: Path) -> Bool {
  if io.is_same_file(out else "/dev/stdout", key_path) { return true }

  // The file may not be there yet. If its full name can't be found, `save` asks again once it is.
  sheet_path = out else return false
  is_alike = is_same_name(sheet_path, key_path) catch _ { false }

  // "missing/../sheet.svg" compares as the same, but leads nowhere.
  if is_alike { check_writable(key_path) }
  is_alike
}

fn is_same_name(first: Path, second: Path) -> Bool {
  io.is_within(first, second) and io.is_within(second, first)
}

// Whether what's written here goes out at once, and so can't be held back as a file can.
fn is_stream(path: Path) -> Bool {
  if is_pipe_or_device(path) or path.display().starts_with("/dev/fd/") { return true }

  // /dev/stderr, or a link to it, may lead to a file, but a save doesn't follow it there.
  io.stat_no_follow(path)?.kind == :link and Disk.save_target(path) is :same
}

fn is_pipe_or_device(path: Path) -> Bool {
  io.stat(path)?.kind is some(:pipe | :char_device | :block_device)
}

type Abandoned {}

// Fails as `write` would for a file that can't be opened, but writes nothing.
fn check_writable(path: Path) {
  io.save_or_print(path, _ => fail Abandoned {}) catch Abandoned(_) {}
}
