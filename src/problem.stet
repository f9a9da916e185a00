// A reason to stop, in words for the person who ran the command.
pub data Problem { message: Text }

// A mistake in the agreements. `line` is none if something is missing from the whole file.
pub data Mistake { line: Int?, message: Text }
