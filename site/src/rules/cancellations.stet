// Finds the promises that the notes call off.
