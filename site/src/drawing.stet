// Shows a picture as SVG.
import ./basket
import ./chalk { Mark }
import ./picture { Picture }
import ./point { Point }
import ./scenery

pub view Drawing(picture: Picture) {
  live slate = scenery.slate()
  live weave = scenery.empty_basket()

  <g class="slate"><Marks marks={@slate}/></g>
  <g class="basket" transform={carrying(picture.basket_at)}>
    <Marks marks={@weave}/>
    <g class="flour"><Marks marks={picture.flour}/></g>
  </g>
  <g class="crumbs"><Marks marks={picture.crumbs}/></g>
  <g class="notes"><Marks marks={picture.notes}/></g>
}

view Marks(marks: List<Mark>) {
  for i, mark in marks key i {
    <path
      d={mark.path}
      stroke="rgb({mark.color.red} {mark.color.green} {mark.color.blue})"
      stroke-width={mark.width}
      stroke-opacity={mark.opacity}
      stroke-dasharray={if not mark.dashes.is_empty() { mark.dashes.map(it => "{it}").join(" ") }}
    />
  }
}

fn carrying(basket_at: Point) -> Text {
  turn = basket.tilt(basket_at).to_degrees().to_fixed(2)
  "translate({basket_at.x} {basket_at.y}) rotate({turn}) translate(-{basket.rest.x} -{basket.rest.y})"
}
