// Something that the analyst asked for can't be done. The message tells her why.
pub data Refusal { message: Text }

pub fn refusal(message: Str) -> Refusal { Refusal { message } }
