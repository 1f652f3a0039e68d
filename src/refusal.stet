// A request that the console turns down. The reason is a sentence for the designer to read.
pub data Refusal { reason: Text }

pub fn Refusal.new(take reason: Text) -> Refusal { Refusal { reason } }
