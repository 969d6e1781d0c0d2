import ../rules/species { Species }
import ./deep
import ./drawing { Drawing }
import ./sunlit
import ./twilight

pub table drawing_of(species: Species) -> Drawing {
  :sprat       => sunlit.sprat
  :turtle      => sunlit.turtle
  :wrasse      => sunlit.wrasse
  :sailjack    => sunlit.sailjack
  :ray         => sunlit.ray
  :krill       => twilight.krill
  :comb        => twilight.comb
  :lanternfish => twilight.lanternfish
  :squid       => twilight.squid
  :hatchet     => twilight.hatchet
  :prawn       => twilight.prawn
  :whale       => twilight.whale
  :dragon      => twilight.dragon
  :cloak       => deep.cloak
  :angler      => deep.angler
  :eel         => deep.eel
  :chain       => deep.chain
  :octopus     => deep.octopus
  :jelly       => deep.jelly
  :snailfish   => deep.snailfish
  :sea_pig     => deep.sea_pig
}

test "an animal is drawn with lights just if it glows" {
  for species in Species.all {
    expect drawing_of(species).parts.any(part => part.ink is :glow(_)) == species.glows
  }
}
