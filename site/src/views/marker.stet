// What she taps when the hint says to. It lies over the canvas, so it lights nothing.
import browser
import math { tau }
import ../paint/frame { Frame }
import ../paint/marker { Panel, Pixel, Room, marker_size }
import ../rules/point { Point }
import ../voyage

fn whole(pixels: F64) -> Int { pixels.to_int_clamped() }

// Where those elements are on the canvas, if they're showing.
fn panels_at(elements: [Element], water: DOMRect) -> List<Panel> {
  elements
    .map(it => it.get_bounding_client_rect())
    .filter(box => box.width > 0.0)
    .map(box => Panel {
      left: whole((box.left - water.left).floor()),
      top: whole((box.top - water.top).floor()),
      right: whole((box.right - water.left).ceil()),
      bottom: whole((box.bottom - water.top).ceil()),
    })
}

fn around(panels: [Panel]) -> Panel? {
  Panel {
    left: try panels.map(it => it.left).min(),
    top: try panels.map(it => it.top).min(),
    right: try panels.map(it => it.right).max(),
    bottom: try panels.map(it => it.bottom).max(),
  }
}

// The gauge comes second, if the window has room for one.
fn measure_room() -> (Room, Panel?)? {
  water = (try document.query_selector("canvas")).get_bounding_client_rect()
  if min(water.width, water.height) < 1.0 { return none }
  panels = panels_at(document.query_selector_all(".readout, .hint, .corner, .toast"), water)
  room = Room { width: whole(water.width.floor()), height: whole(water.height.floor()), panels }
  (room, around(panels_at(document.query_selector_all("nav, nav > *"), water)))
}

pub view Marker(animal: Point) {
  var room: (Room, Panel?)? = none

  // The panels come and go, and change with the window.
  task measure {
    loop {
      await next_draw()
      @room = measure_room()
      _ = await Window.next_frame()
    }
  }

  (space, gauge) = @room else return
  place = Frame(voyage.current.scene, 0.0, F64(space.width), F64(space.height)).pixel_of(animal)
  target = Pixel { x: whole(place.x.floor()), y: whole(place.y.floor()) }
  spot = if gauge is some(panel) {
    space.spot_beside(panel, target)
  } else {
    space.spot_for(target)
  }

  (across, down) =
    (target.x - spot.corner.x - marker_size / 2, target.y - spot.corner.y - marker_size / 2)

  // With the two empty handlers it keeps hold of a press, though it moves on before the release.
  <button
    class="plain marker"
    class.arrow={spot.is_arrow}
    aria-label="Steer to the mystery animal"
    style.translate="{spot.corner.x}px {spot.corner.y}px"
    on.pointerdown={}
    on.pointermove={}
    on.click={voyage.steer_to(animal)}
  >
    <svg viewBox="-22 -22 44 44" width={marker_size} height={marker_size} aria-hidden="true">
      if spot.is_arrow {
        <path
          d="M19 0L1-15v9h-18v12h18v9z"
          transform="rotate({(F64(down).atan2(F64(across)) * 360.0 / tau).round()})"
        />
      } else {
        <path d="M-20-20h14v5h-9v9h-5zM20-20v14h-5v-9h-9v-5zM20 20h-14v-5h9v-9h5zM-20 20v-14h5v9h9v5z"/>
      }
    </svg>
  </button>
}
