import ./helpers { add, phrase, plate_of }

fn hanging(plate: Plate) -> Text {
  overhang = plate.overhang() else return "closed"
  "{overhang.end.name} {overhang.end.outward(overhang.letters).utf8_lossy()}"
}

test "a man, a plan, a canal: Panama" {
  var plate = plate_of("[c]anal")
  expect hanging(plate) == "right anal"
  plate = add(plate, :left, "a")
  expect hanging(plate) == "right nal"
  plate = add(plate, :left, "a plan")
  expect hanging(plate) == "left ap"
  plate = add(plate, :right, "Panama")
  expect hanging(plate) == "right nama"
  plate = add(plate, :left, "A man")
  expect hanging(plate) == "closed"
}

test "a word that doesn't mirror the hanging letters is refused" {
  expect plate_of("[]rats").extended(:left, phrase("stir")) is none
  expect plate_of("rats[]").extended(:right, phrase("rats")) is none
}

test "a word at the hanging end lengthens the overhang" {
  expect hanging(add(plate_of("[]rats"), :right, "live")) == "right ratslive"
}

test "the middle can only be where the letters mirror" {
  places = List.filled_by(20, at => at).filter(at => Plate.begin(phrase("eve's"), at) is not none)
  expect places == [0, 1, 3, 7, 8]
}

test "openings come with the fewest letters hanging first" {
  expect openings(phrase("eve's"), 9).map(hanging)
    == ["right s", "right ves", "left eve", "right eves", "left eves"]
  expect openings(phrase("level"), 2).map(hanging) == ["closed", "right evel"]
}
