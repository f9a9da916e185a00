// A reason to stop, in words for the person who ran the command.
pub data Problem { message: Text }
