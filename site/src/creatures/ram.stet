import ../picture/drawing { Drawing }
import ./plate { Plate, coat }

pub fn drawing() -> Drawing {
  var plate = Plate(background: 0.26)
  fleece(edit plate)
  horns(edit plate)
  face(edit plate)
  eyes_and_nose(edit plate)
  plate.drawing()
}

fn fleece(edit plate: Plate) {
  plate.middle("0,0 32,4 46,40 60,76 64,125! 0,125!", 0.5)
  plate.curls("64,100 34,104 0,105", 6, 7.5, 0.64)
  plate.curls("63,87 34,92 0,94", 5, 7.5, 0.64)
  plate.curls("60,73 32,81 0,83", 6, 7.0, 0.62)
  plate.curls("54,60 30,70 0,73", 5, 7.0, 0.58)
  plate.curls("50,47 34,56 16,64", 4, 6.5, 0.54)
  plate.curls("44,34 32,44 20,53", 3, 6.5, 0.5)
  plate.curls("36,14 34,26 24,38", 3, 6.5, 0.46)
}

fn horns(edit plate: Plate) {
  horn = coat(
    "4,-50 26,-73 59,-74 85,-50 93,-14 81,17 59,27 45,14 47,-4",
    "22,-32 36,-47 53,-50 67,-37 73,-14 68,5 59,13 51,9 47,-4",
  )

  plate.patch("26,-36 52,-52 72,-30 70,6 48,16 30,6", 0.08)
  plate.patch("28,-30 44,-32 61,-21! 46,-16 30,-19", 0.7, edge: 1.1)
  plate.cut("34,-24 45,-25 56,-21.5", 3.0, tone: 0.1)
  plate.band(horn, 0.88, edge: 1.6)
  plate.shade("24,-37 37,-51 55,-54 71,-39 77,-14 71,8 59,17", 7.0, 0.4)
  plate.ribs(horn, 40, 1.0, bend: 0.12)
}

fn face(edit plate: Plate) {
  plate.middle("0,-48 18,-45 29,-28 32,-10 26,10 19,32 16,48 9,58 0,60", 0.95, edge: 1.5)
  plate.shade("29,-2 20,14 15,36", 7.0, 0.3)
  plate.fur(coat("28,-2 14,0", "18,36 12,30"), 34, 5.0, tone: 0.2)
  plate.fur(coat("1,-28 12,-28", "1,26 6,26"), 26, 4.0, tone: 0.35, width: 0.4)
  plate.cut("11,-20 12,-6 9.5,12 10,32", 1.1)
  plate.curls("0,-55 10,-54 20,-47", 3, 6.0, 0.9)
  plate.curls("0,-45 12,-44 27,-35", 3, 6.0, 0.92)
  plate.curls("0,-34 8,-35 17,-35", 2, 5.5, 0.94)
}

fn eyes_and_nose(edit plate: Plate) {
  plate.shade("13,-5 21,-13 32,-16", 9.0, 0.5)
  plate.patch("14,-6! 17,-15 24,-17.5 31,-15! 27,-8.5 20,-7", 0.02)
  plate.eyes("22,-12", 4.6)

  // A sheep's pupil is a level bar.
  plate.cut("18.2,-12 22,-12 25.8,-12", 3.4)
  plate.cut("15,-20 23,-22.5 30,-20", 0.9)
  plate.middle("0,37! 10.5,33! 7,40 0,45!", 0.15)
  plate.cut("12,31 7,38 0,44", 2.2)
  plate.cut("0,42 0,46 0,51", 1.8)
  plate.cut("-1,50 6,52 13.5,48", 2.0)
}
