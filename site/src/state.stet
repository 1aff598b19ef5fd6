// The rehearsal that's on the screen, and every way to change it.
import ./rules/samples

pub var current = samples.opening
pub live outcomes = @current.outcomes()
