// A mistake in one of the developer's files. The message doesn't name the file.
pub data Invalid { message: Text }

// What's trimmed from a fixed price, and from a heading that's read. It's the same as what csv's
// `trim_cells` takes from the cells of the rates and the current list.
pub const padding = ascii_set(" \t")
