// What goes for any gesture on the stage, whether it pulls a curve or draws a file.
import ./casting
import ./shaping

// Drops whatever is being dragged or drawn.
pub fn let_go() {
  casting.drop_pen()
  shaping.cancel()
}
