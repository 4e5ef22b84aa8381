// Stretches of the plot, in millimeters.
import ./outline

pub data Span { left: Int, right: Int }

pub fn Span.has(self, x: Int) -> Bool { @left <= x <= @right }

pub const whole_plot = Span { left: 0, right: outline.plot_width }

// What's left of a span when the taken ones are cut out of it.
pub fn free_parts(whole: Span, taken: [Span]) -> List<Span> {
  var parts = List<Span>(), left = whole.left
  for span in taken.sorted_by(span => span.left) {
    parts.push(Span { left, right: min(span.left, whole.right) })
    left = max(left, span.right)
  }

  parts.push(Span { left, right: whole.right })
  parts.filter(part => part.left < part.right)
}
