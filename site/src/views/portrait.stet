import ../art/gallery { drawing_of }
import ../paint/colors { rgb }
import ../rules/species { Species }

pub view Portrait(species: Species, is_secret: Bool = false) {
  <svg viewBox="-52 -42 104 84" aria-hidden="true" class.secret={is_secret}>
    <Figure species={species}/>
  </svg>
}

// An animal in its true colors.
view Figure(species: Species) {
  <g fill="none" stroke-linecap="round" stroke-linejoin="round">
    for i, part in drawing_of(species).parts key i {
      color = rgb(part.color)
      match part.ink {
        :fill => <path
          d={part.outline}
          fill="rgb({color.red} {color.green} {color.blue})"
          opacity={part.opacity}
        />
        :line(width) | :glow(width) => <path
          d={part.outline}
          stroke="rgb({color.red} {color.green} {color.blue})"
          stroke-width={width}
        />
      }
    }
  </g>
}
