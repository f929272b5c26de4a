// The stretch of the axis that's on screen.

const narrowest = 20_000

// However it's dragged or zoomed, it stays within the log.
pub type Viewport { pub readonly start: Int, pub readonly span: Int, pub readonly length: Int }
  claim 0 <= @start and 1 <= @span and @start + @span <= @length

// Returns the nearest viewport that fits an axis of this length.
pub fn Viewport.new(start: Int, span: Int, length: Int) -> Viewport {
  require length >= 1
  claim if 0 <= start and narrowest <= span <= length - start {
    (result.start, result.span) == (start, span)
  }

  fitted = min(max(span, narrowest), length)
  Viewport { start: start.clamp(0, length - fitted), span: fitted, length }
}

pub fn Viewport.end(self) -> Int { @start + @span }

pub fn Viewport.middle(self) -> Int { @start + @span / 2 }

pub fn Viewport.is_whole(self) -> Bool { @span == @length }

pub fn Viewport.is_closest(self) -> Bool { @span <= narrowest }

pub fn Viewport.centered(self, middle: Int, span: Int) -> Viewport {
  Viewport(middle - max(span, narrowest) / 2, span, @length)
}

// A fraction is 0 at the left edge, and 1 at the right.
pub fn Viewport.place_at(self, fraction: F64) -> Int {
  @start + (F64(@span) * fraction).round().to_int_clamped(-@length, @length)
}

pub fn Viewport.fraction_at(self, place: Int) -> F64 { F64(place - @start) / F64(@span) }

pub fn Viewport.panned(self, fraction: F64) -> Viewport {
  Viewport(@place_at(fraction), @span, @length)
}

// Magnifies by `scale`, and keeps what's at `fraction` where it is.
pub fn Viewport.zoomed(self, scale: F64, fraction: F64) -> Viewport {
  span = (F64(@span) / scale).round().to_int_clamped(min(narrowest, @length), @length)
  Viewport(
    @place_at(fraction) - (F64(span) * fraction).round().to_int_clamped(-@length, @length),
    span,
    @length,
  )
}

// Goes part of the way to `goal`, so that the zoom changes at an even rate.
pub fn Viewport.toward(self, goal: Viewport, progress: F64) -> Viewport {
  span = F64(@span) * ((F64(goal.span) / F64(@span)).ln() * progress).exp()
  travel = if goal.span == @span { progress } else { (span - F64(@span)) / F64(goal.span - @span) }
  start = F64(@start) + F64(goal.start - @start) * travel
  Viewport(start.to_int_clamped(0, @length), span.to_int_clamped(1, @length), @length)
}
