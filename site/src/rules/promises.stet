// What a visitor is promised, in words that don't lean on how the red line is checked. Each is
// proved of every office that there can be.
import ./office { Office }
import ./red_line { desk, window }

pub proof fn he_can_reach_the_window(office: Office) {
  claim office.cord.first() == desk and office.cord.last() == window

  // He never has to climb over a cubicle.
  claim every cubicle in office.cubicles {
    every point in office.cord {
      cubicle.due > office.day
        or (point.x - cubicle.center.x).abs() > 1
        or (point.y - cubicle.center.y).abs() > 1
    }
  }
}

// Each step goes one across, one down, or one of each.
pub proof fn the_cord_keeps_to_map_angles(office: Office) {
  claim every i in 1..office.cord.size {
    office.cord[i] != office.cord[i - 1]
      and (office.cord[i].x - office.cord[i - 1].x).abs() <= 1
      and (office.cord[i].y - office.cord[i - 1].y).abs() <= 1
  }
}

pub proof fn the_cubicles_that_it_passes_are_the_stations(office: Office) {
  claim every cubicle in office.cubicles {
    if cubicle.due <= office.day {
      cubicle.is_passed_by(office.cord) == (cubicle.station is not none)
    }
  }
}
