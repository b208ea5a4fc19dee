import browser
import ../art/coats { coat_of }
import ../art/face { Expression, Pose, draw_head }
import ../art/pen { clean_pen }
import ../rules/cats { Cat }

// A cat's head, as an icon.
pub view Portrait(cat: Cat, expression: Expression = :watchful) {
  <canvas
    class="portrait"
    aria-hidden="true"
    key={expression}
    on.mount={draw(element, cat, expression)}
  ></canvas>
}

// The size is fixed, and generous, so that the icon needs no redrawing when the page is resized.
fn draw(canvas: HTMLCanvasElement, cat: Cat, expression: Expression) {
  pen = clean_pen(canvas, 96, 0.92) else return
  pen.translate(0.46, 0.53)
  draw_head(pen, coat_of(cat), Pose { expression })
}
