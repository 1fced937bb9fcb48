// What's wrong with the records, by line.
pub data Problem { line: Int, message: Text }

// Holds every problem that was found, so that the user can mend them all in one go.
pub data BadRecords { problems: List<Problem> }
