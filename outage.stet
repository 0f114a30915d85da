// Decides what a small cluster moves, stops and powers off as its backup battery drains, and how it
// recovers. The caller keeps the clock, reads the battery and runs the commands.
