import ./advice { Advice }
import ./column { y_at }
import ./point { Point }
import ./scene { steering_limit }
import ./species { Species }
import ./chart { chart_of, seen }
import ./samples { animal_at }

// She's as far right as she can steer, and the whale that she follows is out of her reach.
fn advice_with_another(species: Species, x: F64, cruise: F64) -> Advice {
  y = y_at(2000)
  gone = Animal { ..animal_at(:whale, 2000), position: Point { x: 900.0, y } }
  other = Animal { ..animal_at(species, 2000), position: Point { x, y }, cruise }
  scene = Scene { minute: 0, lamp: :white, submarine: Point { x: steering_limit, y } }
  advise_follower(gone, [gone, other], scene, chart_of([seen(:whale, 2000, 0)])).advice
}

test advice_with_another {
  :whale, 580.0, 34.0   => :following(:whale, :dawn)
  :whale, 581.0, 34.0   => :waiting(:whale)
  :whale, -400.0, 34.0  => :following(:whale, :dawn)
  :whale, -570.0, -34.0 => :waiting(:whale)
  :prawn, 440.0, 0.0    => :waiting(:whale)
}
