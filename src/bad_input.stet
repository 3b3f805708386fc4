// The failure of every reader of an input file. The caller adds the file's name to the message.
pub data BadInput { message: Text }

pub fn bad_input(take message: Text) -> BadInput { BadInput { message } }
