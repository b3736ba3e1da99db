// Why a command wasn't carried out, in words for the agent who typed it.
pub data Refusal { reason: Text }

pub fn refusal(take reason: Text) -> Refusal { Refusal { reason } }
