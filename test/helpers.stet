// What the scripts in this folder share.
import io

pub fn check(is_right: Bool, what: Str) {
  if not is_right { panic("not so: {what}") }
}

// Runs `script`, and has it count as skipped if the disk fills up. `room` says how much it takes.
pub fn skip_if_disk_is_full<E>(room: Str, script: fn() fails E | io.Error) fails E | io.Error {
  script() catch io.Error { reason: :full, .. } {
    io.save("{Env.get("SKIP_FILE") else panic("the disk is full")}", "there's no room for {room}")
  }
}
