// A canvas that shows one map, and repaints it when its trials or its size change.
import browser
import ../map/counts { coverage }
import ../paint/map_plate { paint_map }
import ../paint/pen { fresh_pen }
import ../rules/cards { Trick }
import ../rules/survey { Survey }

pub view MapCanvas(label: Str, trick: Trick, survey: Survey, baseline: Survey? = none) {
  var canvas: HTMLCanvasElement? = none
  var width = 0

  fn observe(element: HTMLCanvasElement) {
    @canvas = element
    ResizeObserver(_ => @width = element.client_width).observe(element)
  }

  task repaint {
    run while @width > 0
    restart on trick, survey, baseline, @width

    pen = fresh_pen(@canvas else return) else return
    paint_map(pen, trick, survey, baseline)
  }

  <canvas
    class="map"
    data-trick={trick.name}
    role="img"
    aria-label="{label}: a map with {coverage(survey)}"
    on.mount={observe(element)}
  ></canvas>
}

pub view MapCaption(label: Str, survey: Survey) {
  <figcaption><b>{label}</b> " " <span>{coverage(survey)}</span></figcaption>
}
