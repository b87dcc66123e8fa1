import ../picture/drawing { Drawing }
import ./plate { Lock, Plate, coat }

pub fn drawing() -> Drawing {
  var plate = Plate(background: 0.76)
  ruff(edit plate)
  ears(edit plate)
  face(edit plate)
  eyes(edit plate)
  muzzle(edit plate)
  plate.drawing()
}

fn ruff(edit plate: Plate) {
  outer = coat("42,-38 50,-6 42,28 22,54 0,66", "66,-26 77,16 60,56 30,84 0,99")
  inner = coat("36,-34 42,-6 34,22 18,44 0,52", "60,-26 66,10 51,44 26,70 0,82")
  plate.middle("0,-50 44,-42 60,-4 52,38 26,70 0,82", 0.15)
  plate.locks(outer, 17, Lock { width: 12.0, tone: 0.18, wave: 0.03 })
  plate.locks(inner, 15, Lock { width: 10.0, tone: 0.26, wave: 0.03 })
}

fn ears(edit plate: Plate) {
  plate.patch("16,-52! 29,-76 50,-96! 57,-68 50,-34!", 0.14, edge: 1.3)
  plate.patch("28,-53! 36,-70 48,-84! 50,-64 46,-44!", 0.62, edge: 0.8)
  plate.shade("41,-48 43,-60 47,-76", 6.0, 0.8)
  plate.fur(coat("28,-52 33,-64 42,-77", "41,-53 43,-66 47,-79"), 20, 7.0, tone: 1.0)
}

fn face(edit plate: Plate) {
  cheek = coat("32,-12 28,4 18,18", "59,2 48,28 24,46")
  plate.middle("0,-59 20,-57 39,-45 48,-22 44,4 26,28 0,40", 0.3)
  plate.cut("-8,-58.5 0,-59 18,-57 30,-52", 1.4)
  plate.locks(cheek, 7, Lock { width: 10.0, tone: 0.92 })
  plate.patch("12,0 24,-5 38,-11 37,4 26,19 14,28", 0.92, softness: 1.0)
  plate.shade("0,-58 0,-36 0,-6", 12.0, 0.55)
  plate.shade("9,-21 17,-28 28,-27", 8.0, 0.9, tone: 1.0)
  plate.fur(coat("1,-16 14,-30 30,-24 36,-14", "1,-57 22,-55 42,-40 50,-16"), 110, 6.0, tone: 0.9)
  plate.fur(coat("1,-16 14,-24 30,-22", "1,-54 24,-52 44,-34"), 60, 6.0)
  plate.fur(coat("26,-4 19,4 17,14", "42,-4 38,12 26,26"), 32, 6.0, tone: 0.2)
}

fn eyes(edit plate: Plate) {
  plate.patch("10.5,-6! 15,-15 24,-18 35,-20! 28,-10 19,-6.5", 0.02)
  plate.eyes("20,-12.5", 4.4)
  plate.cut("9,-7 15,-15.5 24,-18 38,-21", 2.8)
  plate.cut("15,-4 24,-5 33,-12", 1.4, tone: 1.0)
}

fn muzzle(edit plate: Plate) {
  plate.middle("0,36 15,38 13,53 7,60 0,61", 0.9, edge: 1.2)
  plate.middle("0,36 17,38 11,50 0,53", 0.03)
  plate.patch("8,44! 12.5,43! 10,54.5!", 1.0, edge: 0.7)
  plate.middle("0,-2 9,2 15,16 19.5,32 16,43 7,46 0,43!", 0.94)
  plate.cut("11,-6 12,5 16,18 19.5,32 16,43 7,46 -1,42.5", 1.7)
  plate.middle("0,-14 7,-8 7.5,8 8,24 0,28", 0.42, softness: 1.5)
  plate.fur(coat("1,22 7,22", "1,-10 7,-8"), 26, 4.0)
  plate.middle("0,23.5 7,24 10.5,28 8,35 0,39", 0.03)
  plate.cut("-2,26 2,26 7,26.8", 1.4, tone: 0.85)
  plate.cut("0,36 0,40 0,45", 1.8)
  plate.dots("13,33 16,31 11,38 14.5,36.5", 1.0)
}
