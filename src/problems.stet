// Why input was refused, in words for the scheduler.
pub data Problem { message: Text }
