// Whether to warn the writer that her changes aren't saved.
import ./shelf

// Whether the latest save failed, and the warning hasn't been dismissed since.
var has_failed = false

pub live shows = @has_failed and shelf.has_changes_waiting

pub fn after_save(has_worked: Bool) { @has_failed = not has_worked }

pub fn dismiss() { @has_failed = false }
