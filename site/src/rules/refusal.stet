// Why a change to the tender wasn't made.
pub type Refusal = name_length | name_taken(Text)
