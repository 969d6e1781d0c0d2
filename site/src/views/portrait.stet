import ../art/gallery { drawing_of }
import ../paint/colors { rgb }
import ../rules/species { Species }

pub view Portrait(species: Species, is_secret: Bool = false) {
  <svg viewBox="-52 -42 104 84" aria-hidden="true" class.secret={is_secret}>
    <Figure species={species}/>
  </svg>
}

// It goes in the corner of whatever holds a portrait.
pub view Star() {
  <svg class="star" viewBox="-24 -24 48 48" aria-hidden="true">
    <path d="M0-20l6 13 14 2-10 10 2 14-12-7-12 7 2-14-10-10 14-2z"/>
  </svg>
}

// An animal in its true colors.
view Figure(species: Species) {
  <g fill="none" stroke-linecap="round" stroke-linejoin="round">
    for i, part in drawing_of(species).parts key i {
      color = rgb(part.color)
      match part.ink {
        :fill => <path
          d={part.outline}
          fill="rgb({color.red} {color.green} {color.blue})"
          opacity={part.opacity}
        />
        :line(width) | :glow(width) => <path
          d={part.outline}
          stroke="rgb({color.red} {color.green} {color.blue})"
          stroke-width={width}
        />
      }
    }
  </g>
}
