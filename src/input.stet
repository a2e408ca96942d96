// A mistake in one of the developer's files. The message doesn't name the file.
pub data Invalid { message: Text }
