// The scene that a first visit opens on.
import ../rules/geometry { Bounds }
import ../rules/scene { Scene }
import ../rules/stroke { Stroke }
import ./motifs {
  arc, block, disk, lamps, lancet, land, line, palace, placed, pole, shadow, shape, stone,
}

const black = 0x1d1a24

pub fn venice() -> Scene {
  var scene = Scene()
  add(edit scene, "Basilica", basilica())
  add(edit scene, "Bell tower", bell_tower())
  add(edit scene, "Bridge", bridge())
  add(edit scene, "Ochre house", ochre_house())
  add(edit scene, "Rose palace", rose_palace())
  add(edit scene, "Red palace", red_palace())
  add(edit scene, "Far gondola", placed(gondola(), 650, 404, -36))
  add(edit scene, "Street lamp", street_lamp())
  add(edit scene, "Blue pole", pole(0x2c5fa8, 278, 590, 150))
  add(edit scene, "Red pole", pole(0xc2372e, 196, 640, 190))
  add(edit scene, "Gondola", placed(gondola(), 590, 570, 100))
  scene.add_land(land(6, [(1200, 552), (940, 552), (968, 606), (1200, 606)]))
  scene.add_land(land(3, [(790, 372), (742, 372), (738, 390), (790, 390)]))
  scene
}

fn add(edit scene: Scene, name: Str, strokes: [Stroke]) {
  id = scene.add(strokes[0])
  for stroke in strokes[1..] { scene.join(id, scene.add(stroke)) }
  scene.rename(id, name)
}

fn ochre_house() -> List<Stroke> {
  palace(0xe0a058, Bounds { left: 232, top: 186, right: 372, bottom: 372 }, 3)
}

fn rose_palace() -> List<Stroke> {
  palace(0xe08f86, Bounds { left: 0, top: 126, right: 236, bottom: 408 }, 5)
    + [lamps(4, [(79, 352)]), lamps(4, [(158, 352)])]
}

fn red_palace() -> List<Stroke> {
  palace(0xb9523f, Bounds { left: 1010, top: 144, right: 1200, bottom: 414 }, 3)
    + [lamps(4, [(1081, 356)])]
}

fn basilica() -> List<Stroke> {
  (wall, dome, dark) = (u32(0xd9b3ab), u32(0xa895ad), u32(0x7d6888))
  var strokes: List<Stroke> = [
    block(0xb8909a, 384, 294, 668, 322),
    shape(dome, arc(602, 256, 27, 34)),
    line(dome, 2, [(602, 224), (602, 206)]),
    block(wall, 574, 256, 630, 322),
    shape(dome, arc(506, 222, 52, 64)),
    block(wall, 499, 140, 513, 160),
    shape(dome, arc(506, 140, 9, 12)),
    line(dome, 1, [(506, 130), (506, 114)]),
    block(wall, 452, 222, 560, 262),
    shape(0xe6c4b6, [
      (432, 322), (432, 266), (478, 266), (506, 250), (534, 266), (580, 266), (580, 322),
    ]),
    lancet(dark, 506, 320, 11, 44),
  ]

  for x in [468, 493, 519, 544] { strokes.push(lancet(dark, x, 248, 4, 19)) }
  for x in [450, 474, 538, 562, 604] { strokes.push(lancet(dark, x, 306, 4, 24)) }
  strokes + [lamps(2, [(402, 308)]), lamps(2, [(648, 308)])]
}

fn bell_tower() -> List<Stroke> {
  [
    block(0xb87a78, 700, 172, 728, 326),
    line(0x9c6570, 1, [(709, 182), (709, 316)]),
    line(0x9c6570, 1, [(719, 182), (719, 316)]),
    block(0xe6c4b6, 697, 146, 731, 172),
    shape(0x7f9c9c, [(700, 146), (714, 92), (728, 146)]),
    lancet(0x7d6888, 707, 167, 3, 15),
    lancet(0x7d6888, 721, 167, 3, 15),
  ]
}

fn bridge() -> List<Stroke> {
  rail: u32 = 0xa97f6c
  deck = [(762, 352), (850, 312), (892, 306), (934, 312), (1022, 352)]
  var strokes: List<Stroke> = [
    shape(0xc49a7c, deck + [(1022, 388)] + arc(892, 388, 94, 60).reversed() + [(762, 388)]),
    line(stone, 3, arc(892, 386, 96, 60)),
    line(stone, 2, deck),
    line(rail, 2, deck.map(((x, y)) => (x, y - 20))),
  ]

  for i in 1..deck.size {
    ((left, left_y), (right, right_y)) = (deck[i - 1], deck[i])
    for x in left..right by 11 {
      y = left_y + (right_y - left_y) * (x - left) / (right - left)
      strokes.push(line(rail, 1, [(x, y), (x, y - 20)]))
    }
  }

  strokes + [lamps(4, [(764, 325)]), lamps(4, [(850, 285)]), lamps(4, [(934, 285)])]
}

fn street_lamp() -> List<Stroke> {
  [
    line(black, 3, [(990, 572), (990, 464)]),
    shape(black, [(980, 578), (985, 552), (995, 552), (1000, 578)]),
    line(black, 1, [(984, 464), (978, 440), (1002, 440), (996, 464), (984, 464)]),
    shape(black, [(975, 440), (990, 426), (1005, 440)]),
    lamps(7, [(990, 451)]),
  ]
}

fn gondola() -> List<Stroke> {
  gunwale = [
    (452, 446), (474, 466), (510, 477), (560, 481), (640, 481), (690, 474), (724, 459), (742, 440),
  ]
  keel = [(736, 466), (716, 487), (684, 499), (600, 501), (520, 499), (484, 488), (462, 468)]
  [
    line(shadow, 3, [(497, 470), (503, 440), (512, 474)]),
    shape(stone, [(496, 442), (498, 414), (512, 414), (511, 442)]),
    line(0xc2372e, 1, [(497, 421), (512, 421)]),
    line(0xc2372e, 1, [(497, 428), (512, 428)]),
    line(0xc2372e, 2, [(496, 439), (511, 439)]),
    disk(0xe2ac86, 506, 406, 5),
    shape(0xe8c56a, [(495, 403), (501, 401), (502, 396), (511, 396), (512, 401), (518, 403)]),
    shape(0xa92b35, [(566, 482), (560, 456), (574, 454), (584, 472), (634, 472), (638, 482)]),
    shape(black, gunwale[..] + keel),
    line(0xd9a441, 1, gunwale.map(((x, y)) => (x, y + 4))[1..7]),
    line(0xd8dbe2, 2, [(739, 458), (743, 438), (741, 426), (752, 428)]),
    line(0xd8dbe2, 1, [(743, 438), (752, 438)]),
    line(0xd8dbe2, 1, [(742, 444), (751, 444)]),
    line(0xa9784a, 1, [(532, 420), (470, 508)]),
    line(0xe2ac86, 2, [(508, 417), (516, 428), (526, 427)]),
    line(black, 1, [(700, 470), (700, 446)]),
    lamps(5, [(700, 442)]),
  ]
}
