// Why the program has to stop, in words for the user. main prints it, and exits with 1.
pub data Failure { message: LogLine }
