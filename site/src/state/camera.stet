// Where the timeline is looking.
import ../timeline/axis { Axis }
import ../timeline/scene
import ../timeline/viewport { Viewport }
import ./study

pub var width = 1000.0

pub live line = Axis(study.all_steps, true)
pub live depths = scene.depths(study.all_steps)
pub live shown = Viewport(0, @line.length, @line.length)

pub fn resize(pixels: F64) { @width = max(pixels.round(), 100.0) }
