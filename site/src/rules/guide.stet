// What the field guide says about each species.
import ./light { Lamp }
import ./species { Species }

pub fn best_lamp(species: Species) -> Lamp {
  if species.skin == :glass { return :off }
  if not species.is_shy { return :white }
  if species.eyes == :all_colors { :off } else { :red }
}

pub fn lamp_clue(species: Species) -> Str {
  match (best_lamp(species), species.skin) {
    (:off, :glass) => "It's as clear as glass. Turn your lamp off to see it glow."
    (:off, _) => "It's shy, and it can even see red. Turn your lamp off and look for its glow."
    (:red, _) => "It's shy of white light, but it can't see red."
    (:white, :blue) => "It isn't shy, but its blue skin looks black in red light. Use white."
    (:white, _) => "It isn't shy, so shine any lamp you like."
  }
}

pub table story(species: Species) -> Str {
  :sprat       => "They crowd into the brightest water they can find."
  :turtle      => "It swims so slowly that a garden grows on its shell."
  :wrasse      => "It blazes in a lamp, and turns dull where the sun's red runs out."
  :sailjack    => "It's the fastest hunter here. When it rises at dusk, small fish duck underneath."
  :ray         => "It flies through the water on two soft wings."
  :krill       => "Each one would fit on your finger, and they climb a skyscraper's height for supper."
  :comb        => "It has no eyes and no bones, just rows of rippling lights."
  :lanternfish => "The lights on its belly hide its shadow from hunters below."
  :squid       => "Red is a fine disguise in water that has no red light."
  :hatchet     => "It's as thin as a coin, and its sides are mirrors."
  :prawn       => "Its long feelers warn it when a hunter is near."
  :whale       => "It holds its breath for a week, and waits where the last light runs out."
  :dragon      => "It's the only animal of the deep that sees red, and it carries its own red light."
  :cloak       => "It would live at the edge of the dark, if a giant weren't there first."
  :angler      => "It never chases dinner. It lights a candle and waits."
  :eel         => "Its mouth can swallow a meal that's bigger than the rest of it."
  :chain       => "It's hundreds of tiny animals, all holding on to one another."
  :octopus     => "Those aren't really ears. They're fins, and it flaps them to fly."
  :jelly       => "It's the bluest thing in the sea, and it has no eyes to know it."
  :snailfish   => "It's as soft as pudding, so the weight of the ocean can't crack it."
  :sea_pig     => "It trots across the mud, eating the snow that falls from above."
}
