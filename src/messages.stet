// What the setter is told on standard error.
import system

pub fn say(message: Str) { Log.line("crossfill: {system.unquoted_line(message)}") }
