// A mistake in one of the developer's files. The message doesn't name the file.
pub data Invalid { message: Text }

// What's trimmed from a cell of the rates or the current list.
pub const padding = ascii_set(" \t")
