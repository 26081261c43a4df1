// Which part of the picture is on the canvas.
import extra/gestures { Placement }
import ./paint/framing
import ./paint/vector { Vector, at }
import ./service

pub var size = at(1.0, 1.0)
pub var placement = Placement {}

live target = framing.whole_office(service.office, @size)

pub fn resize(to: Vector) {
  if to == @size { return }
  @size = to
  @placement = @target
}

pub fn glide(seconds: F64) {
  @placement = framing.between(@placement, @target, 1.0 - (-4.0 * seconds).exp())
}
