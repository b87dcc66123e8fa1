import ../picture/drawing { Drawing }
import ./plate { Lock, Plate, coat }

pub fn drawing() -> Drawing {
  var plate = Plate(background: 0.7)
  mane(edit plate)
  ears(edit plate)
  face(edit plate)
  eyes(edit plate)
  muzzle(edit plate)
  plate.drawing()
}

fn mane(edit plate: Plate) {
  outer =
    coat("0,-58 28,-56 50,-36 58,0 50,34 26,56 0,62", "2,-90 54,-76 83,-34 87,24 66,66 32,88 0,96")
  middle =
    coat("0,-48 22,-48 40,-32 45,-2 38,26 20,46 0,50", "2,-80 46,-68 72,-28 74,22 54,58 26,78 0,85")
  inner =
    coat("0,-42 16,-42 32,-30 37,-6 32,20 18,40 0,46", "4,-69 38,-60 58,-20 59,20 42,50 20,68 0,75")
  plate.middle("0,-80 42,-70 68,-40 76,8 62,52 32,78 0,86", 0.1)
  plate.locks(outer, 24, Lock { width: 11.0, tone: 0.17, bend: 0.06, wave: 0.07 })
  plate.locks(middle, 21, Lock { width: 9.5, tone: 0.2, bend: 0.08, wave: 0.07 })
  plate.locks(inner, 19, Lock { width: 8.0, tone: 0.24, bend: 0.08, wave: 0.06 })
}

fn ears(edit plate: Plate) {
  plate.patch("30,-45 35,-56 46,-60 55,-53 54,-41 42,-32", 0.66, edge: 1.2)
  plate.patch("37,-43 40,-51 46,-54 50,-50 49,-43 42,-37", 0.08, softness: 0.8)
  plate.fur(coat("36,-46 43,-38", "42,-52 49,-44"), 12, 7.0, tone: 0.9)
}

fn face(edit plate: Plate) {
  plate.middle("0,-47! 14,-52 30,-46 41,-29 44,-7 39,15 30,33 21,48 0,56", 0.8, edge: 1.1)
  plate.shade("34,-40 41,-18 38,10 27,36", 9.0, 0.35)
  plate.shade("34,2 24,10 20,22", 8.0, 0.3)
  plate.shade("0,-47 0,-34 0,-18", 5.0, 0.22)
  plate.shade("10,-10 11,3 14,15", 6.0, 0.45)
  plate.fur(coat("2,-20 14,-26 28,-24", "3,-46 20,-49 37,-32"), 80, 5.0)
  plate.fur(coat("31,-18 26,2 21,16 25,28", "42,-18 42,6 36,22 28,36"), 90, 5.0)
  plate.fur(coat("1,10 9,10", "1,-16 6,-16"), 26, 3.0, width: 0.4)
  plate.cut("0,-46 0,-34 0,-22", 0.9)
  plate.cut("7,-16 7,-25 14,-31 24,-30", 1.1)
  plate.cut("35,1 27,8 22,16 22,24", 1.0)
}

fn eyes(edit plate: Plate) {
  plate.shade("13,-6 22,-4 31,-9", 5.0, 0.9, tone: 1.0)
  plate.shade("9,-12 17,-20 31,-17", 7.0, 0.55)
  plate.patch("11,-7! 14,-16 22,-18.5 31,-15! 26,-9 19,-7.5", 0.02)
  plate.eyes("20,-13", 4.6, pupil_share: 0.46)
  plate.cut("10,-9 14,-16.5 22,-18.5 35,-14", 2.6)
  plate.cut("12.5,-11 10.5,-4 11,6 14,15", 1.8)
  plate.cut("15,-3 23,-3 31,-8", 0.7)
}

fn muzzle(edit plate: Plate) {
  plate.middle("0,36 15,38 16,48 9,56 0,58", 0.96, edge: 1.0)
  plate.fur(coat("1,50 13,47", "1,58 13,53"), 16, 4.0, width: 0.4)
  plate.middle("0,33 21,36 13,42.5 0,42", 0.03)
  plate.patch("0,20! 14,16 23,23 26,33 20,40 10,40.5 0,35!", 0.98, edge: 1.2)
  plate.middle("0,16.5 8,14 15,15 14,21 6,25.5 0,31!", 0.05)
  plate.cut("0,17.8 6,16.3 12,16.4", 1.3, tone: 0.7)
  plate.cut("0,27 0,32 0,38", 2.0)
  plate.dots("10,28 14,26.5 18,25 9,32 13,31 17,29.8 21,28 12,35.5 16,34.5 20,33", 1.3)
  for whisker in ["20,27 38,25 56,31", "21,31 38,32 53,42", "20,34 34,39 45,51"] {
    plate.cut(whisker, 0.8, tone: 1.0)
  }
}
