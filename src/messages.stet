// Lines for the operator, on standard error.
import system

pub fn tell(message: Str) { Log.line("grasp-rules: {system.unquoted_line(message)}") }

pub fn warn(message: Str) { tell("warning: {message}") }
