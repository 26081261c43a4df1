import ./cubicle { Station }
import ./grid { Point }

fn plain(x: Int, y: Int) -> Cubicle { Cubicle { center: Point(x, y), due: 0 } }

// Its name takes the seven columns round x, in rows y + 3 and y + 4.
fn named(x: Int, y: Int) -> Cubicle {
  station = Station { name: "You Too", topic: :aside(0, 0), platform: Point(x, y + 2) }
  Cubicle { ..plain(x, y), station }
}

test "a cubicle or its name may touch a wall, but not go through one" {
  fitting: List<Cubicle> = [plain(1, 1), plain(89, 53), named(3, 50)]
  too_far = [plain(0, 1), plain(1, 0), plain(90, 53), plain(89, 54), named(2, 50), named(3, 51)]
  expect (fitting + too_far + [plain(1000, 1000)]).filter(it => has_room(it, [])) == fitting
}

test "neither a cubicle nor its name may be on the kettle" {
  expect has_room(plain(78, 19), []) and not has_room(plain(78, 20), [])
  expect has_room(named(78, 16), []) and not has_room(named(78, 17), [])
}

test "two cubicles need an aisle between them, and keep off each other's names" {
  (other, fits) = each(
    (plain(49, 25), true),
    (plain(48, 25), false),
    (plain(45, 31), true),
    (plain(45, 30), false),
    (named(52, 25), true),
    (named(51, 25), false),
  )
  expect all_have_room([named(45, 25), other]) == fits
  expect all_have_room([other, named(45, 25)]) == fits
}
