// How something that was typed or pasted is refused, when it can't be read for certain.

pub data Unreadable { reason: Text }

// A pasted line that's skipped, which the form names.
pub data Problem { line: Int, reason: Text }

pub fn refuse(reason: Str) -> never { fail Unreadable { reason } }
