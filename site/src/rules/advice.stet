// What a hint can say. explorer_advice.stet and follower_advice.stet pick one.
import ./guide { story }
import ./light { Lamp }
import ./species { Species }
import ./stamps { DayPart, secret }

pub type Advice =
  | dive
  | try_red
  | red_is_seen
  | tap_it
  | needs_light
  | needs_white
  | needs_dark
  | dawn
  | dusk
  | floor
  | follow_one
  | met_them_all
  | explore
  | admire(Species)
  | following(Species, DayPart)
  | tell_secret(Species)
  | waiting(Species)

pub fn Advice.words(self) -> Text {
  match self {
    :dive => "Scroll down to dive."
    :try_red => "Something here is shy of the white lamp. Try the red one."
    :red_is_seen => "That one is shy, and it can even see red! Turn your lamp off."
    :tap_it => "Who's that? Tap it, and keep it inside your ring."
    :needs_light => "Something here is hard to see. Try a lamp."
    :needs_white => "Something here stays black in red light. Try white."
    :needs_dark => "Something here is as clear as glass. Turn your lamp off."
    :dawn => "It's dawn. Whole layers of animals are sinking away from the light."
    :dusk => "It's dusk. Whole layers of animals are rising. Can you follow one?"
    :floor => "You've reached the trench floor! Who did you miss on the way?"
    :follow_one => "You've met them all! Open your logbook and follow one."
    :met_them_all => "You've reached the trench floor, and you've met them all!"
    :explore => "Go deeper, or change the hour and see who comes."
    :admire(species) => "{species.label}: {story(species)}"
    :following(species, part) => "Following the {species.label}. Where will it be {part.when}?"
    :tell_secret(species) => "{species.label}: {secret(species)}"
    :waiting(species) => "Waiting for the {species.label} to swim back."
  }
}

// The species whose name is in those words.
pub fn Advice.named(self) -> Species? {
  match self {
    :admire(species) | :following(species, _) | :tell_secret(species) | :waiting(species) => species
    else => none
  }
}

// The lamps that a child might switch to on reading those words.
pub table asks_for(advice: Advice, lamp: Lamp) -> Bool {
  :try_red                    | :red           => true
  :needs_white                | :white         => true
  :needs_light                | :white or :red => true
  :red_is_seen or :needs_dark | :off           => true
  _                           | _              => false
}

// "Try a lamp" leaves the choice to her, so it isn't one of these.
pub fn Advice.names_a_lamp(self) -> Bool {
  self is :try_red | :red_is_seen | :needs_white | :needs_dark
}

// Advice, and whom it's about. A stranger is an animal whose species she hasn't met.
pub data Tip {
  advice: Advice = :dive,
  subject: Size? = none,          // The stranger's place in the ocean's list.
  had_lamp_advice: Bool = false,  // An earlier tip about that stranger was to switch the lamp.
  followed: Species? = none,      // The species that she's following.
} where subject is none or advice is :tap_it | :needs_light or advice.names_a_lamp()

// The subject, if she's told to tap it.
pub fn Tip.marked(self) -> Size? {
  claim result is none or result == @subject

  if @advice == :tap_it { @subject } else { none }
}
