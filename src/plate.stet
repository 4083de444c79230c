// The brass plate on the frame, which tells whoever watches a preview what time it has reached.
import vectors { vec2 }
import ./film { Change }
import ./font { Stroke }
import ./layout { Layout }
import ./scenery
import ./tags

// In the font's units.
const space_width = 10.0
const digit_height = 20.0
const plate_height = 36.0

// The text's strokes, centered on the origin.
fn engrave(text: Str, scale: F64) -> List<Stroke> {
  words = text.words().map(word => font.draw_word(word))
  var strokes = List<Stroke>()
  var x = (space_width - words.sum(word => word.width + space_width)) / 2.0
  for word in words {
    offset = vec2(x, -digit_height / 2.0)
    strokes.append(word.strokes.map(stroke => stroke.map(point => (point + offset).scale(scale))))
    x += word.width + space_width
  }

  strokes
}

fn plate(text: Str, height: F64) -> Text {
  scale = height / plate_height
  strokes = engrave(text, scale)
  corner = vec2(font.bounds(strokes).1.x + height / 2.0, height / 2.0)
  outline = [corner, vec2(-corner.x, corner.y), -corner, vec2(corner.x, -corner.y)]
  letters = strokes.map(stroke => tags.path_data(stroke)).join(" ")
  """
    {tags.description(text)}<path d="{tags.path_data(outline)}Z" fill="#e2c27c" stroke-width="{scale.to_fixed(1)}"/>
    <path d="{letters}" fill="none" stroke-width="{(2.6 * scale).to_fixed(1)}"/>

    """
}

pub fn draw(changes: [Change], layout: Layout) -> Text {
  wood = scenery.frame_thickness(layout)
  var svg = "<g id=\"plate\" transform=\"translate({layout.width / 2} {layout.height - wood / 2})\""
  svg.add(" stroke=\"#4c2e14\" stroke-linecap=\"round\" stroke-linejoin=\"round\">\n")
  for number, change in changes {
    svg.add("<g display=\"none\">\n{plate("{change.time}", 0.8 * F64(wood))}")
    svg.add(tags.show_at(change.scene.start))
    if number + 1 < changes.size { svg.add(tags.hide_at(change.scene.end)) }
    svg.add("</g>\n")
  }

  svg + "</g>\n"
}
