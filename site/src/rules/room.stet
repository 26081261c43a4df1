// What has to be true of where the cubicles stand.
import ./cubicle { Cubicle }
import ./grid { floor }
import ./plan

// Whether a cubicle and its name would be inside the walls, and clear of everything else.
pub fn has_room(cubicle: Cubicle, others: [Cubicle]) -> Bool {
  floor.encloses(cubicle.area())
    and floor.encloses(cubicle.label_area() else floor)
    and not plan.fixtures.any(fixture => cubicle.covers(fixture))
    and not others.any(other => other.crowds(cubicle))
}

pub fn all_have_room(cubicles: [Cubicle]) -> Bool {
  every i, cubicle in cubicles { has_room(cubicle, cubicles[..i]) }
}
