// A reason to stop, in words for the user.
pub data Failure { message: Text }
