// Shows a picture as SVG.
import ./basket
import ./chalk { Mark }
import ./picture { Picture }
import ./point { poster_size }
import ./scenery

// Each layer is an SVG of its own, so that the browser paints the slate and the weave only once.
pub view Drawing(picture: Picture) {
  live slate = scenery.smudges() + scenery.slate()
  live weave = scenery.empty_basket()

  <Layer class="slate" marks={@slate}/>
  <div
    class="basket"
    style.transform-origin="{percent(basket.rest.x)}% {percent(basket.rest.y)}%"
    style.translate="{percent(picture.basket_at.x - basket.rest.x)}% {percent(picture.basket_at.y - basket.rest.y)}%"
    style.rotate="{basket.tilt(picture.basket_at).round_to(4)}rad"
  >
    <Layer class="weave" marks={@weave}/>
    <Layer class="flour" marks={picture.flour}/>
  </div>
  <Layer class="crumbs" marks={picture.crumbs}/>
  <Layer class="notes" marks={picture.notes}/>
}

view Layer(marks: List<Mark>, ...svg) {
  <svg viewBox="0 0 {poster_size} {poster_size}" aria-hidden="true" ...>
    for i, mark in marks key i {
      <path
        d={mark.path}
        stroke="rgb({mark.color.red} {mark.color.green} {mark.color.blue})"
        stroke-width={mark.width}
        stroke-opacity={mark.opacity}
        stroke-linecap={if mark.has_round_ends { "round" } else { "butt" }}
        stroke-dasharray={if not mark.dashes.is_empty() { mark.dashes.map(it => "{it}").join(" ") }}
      />
    }
  </svg>
}

fn percent(length: Int) -> F64 { F64(length * 100) / F64(poster_size) }
