import ../rules/commands { CommandNumber }
import ./axis { Axis }
import ./viewport { Viewport }

// An axis as it's seen through a viewport that's `width` pixels wide.
pub data Frame { axis: read Axis, viewport: Viewport, width: F64 }

// Whatever is off screen is held just past the edge, since a browser can't draw a shape that's
// millions of pixels wide.
pub fn Frame.x(self, place: Int) -> F64 {
  ((@viewport.fraction_at(place) * @width).clamp(-4.0, @width + 4.0) * 10.0).round() / 10.0
}

// How much of the axis this many pixels cover.
pub fn Frame.reach(self, pixels: F64) -> Int {
  (F64(@viewport.span) * pixels / @width).to_int_clamped(1, @viewport.length)
}

pub fn Frame.first(self) -> CommandNumber { @axis.command_at(@viewport.start) }

pub fn Frame.last(self) -> CommandNumber { @axis.command_at(@viewport.end() - 1) }

pub fn Frame.command_count(self) -> Int { Int(@last()) - Int(@first()) + 1 }
