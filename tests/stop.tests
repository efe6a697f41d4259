// A failure of the user's own, for checking that a call passes on what its closure fails with.
pub data Stop { position: Size = 0 }
