// The animals of the invented ocean, and what each is like.
import ./light { Color }

pub type Eyes = blind | red_blind | all_colors

// A glass animal reflects nothing, so only its own glow can give it away.
pub type Skin = pale | red | blue | glass

pub table Species | label: Str | head_count: Size | eyes: Eyes | is_shy: Bool | skin: Skin
    | glows: Bool {
  sprat       | "Sunsprat"          | 70 | :all_colors | false | :pale  | false
  turtle      | "Mossback turtle"   | 5  | :all_colors | false | :pale  | false
  wrasse      | "Ember wrasse"      | 34 | :all_colors | false | :red   | false
  sailjack    | "Sailjack"          | 7  | :all_colors | false | :blue  | false
  ray         | "Kite ray"          | 7  | :red_blind  | true  | :pale  | false
  krill       | "Spark krill"       | 90 | :red_blind  | true  | :pale  | true
  comb        | "Ghost comb"        | 22 | :blind      | false | :glass | true
  lanternfish | "Penny lanternfish" | 70 | :red_blind  | true  | :pale  | true
  squid       | "Arrow squid"       | 16 | :red_blind  | true  | :red   | false
  hatchet     | "Mirror hatchet"    | 36 | :red_blind  | true  | :pale  | false
  prawn       | "Scarlet prawn"     | 30 | :red_blind  | false | :red   | false
  whale       | "Boxhead whale"     | 3  | :red_blind  | false | :pale  | false
  dragon      | "Ruby dragon"       | 10 | :all_colors | true  | :blue  | true
  cloak       | "Cloak squid"       | 10 | :red_blind  | true  | :red   | true
  angler      | "Candle angler"     | 9  | :red_blind  | false | :pale  | true
  eel         | "Pouchmouth eel"    | 7  | :red_blind  | true  | :pale  | false
  chain       | "Fairy chain"       | 7  | :blind      | false | :glass | true
  octopus     | "Flap-ear octopus"  | 10 | :red_blind  | true  | :pale  | false
  jelly       | "Sapphire jelly"    | 14 | :blind      | false | :blue  | false
  snailfish   | "Moon snailfish"    | 12 | :red_blind  | true  | :pale  | false
  sea_pig     | "Trench piglet"     | 11 | :blind      | false | :pale  | false
}

// Among these, fright is catching.
pub fn bolts_together(species: Species) -> Bool { species is :krill | :lanternfish }

pub table sees(eyes: Eyes, color: Color) -> Bool {
  :blind     | _    => false
  :red_blind | :red => false
  _          | _    => true
}

pub table reflects(skin: Skin, color: Color) -> Bool {
  :pale | _               => true
  :red  | :red            => true
  :blue | :green or :blue => true
  _     | _               => false
}
