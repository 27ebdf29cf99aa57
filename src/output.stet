// Printing for the player.
import io

// Prints a line. Unlike a plain print, it fails if the line can't be written.
pub fn say(text: Str) { io.write_stdout("{text}\n") }
