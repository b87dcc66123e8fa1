import ../picture/drawing { Drawing }
import ./plate { Lock, Plate, coat }

pub fn drawing() -> Drawing {
  var plate = Plate(background: 0.56)
  shoulders_and_ears(edit plate)
  head(edit plate)
  eyes(edit plate)
  muzzle(edit plate)
  plate.drawing()
}

fn shoulders_and_ears(edit plate: Plate) {
  plate.middle("0,24 52,30 78,56 90,88 92,125! 0,125!", 0.1, edge: 1.2)
  plate.fur(coat("0,60 36,52 58,34", "0,104 56,104 88,84"), 170, 8.0, tone: 0.6)
  plate.patch("28,-58 33,-76 50,-83 66,-73 68,-55 54,-40", 0.06, edge: 1.2)
  plate.fur(coat("38,-62 45,-57 53,-50", "38,-76 56,-78 65,-58"), 40, 6.0, tone: 0.7)
  plate.cut("38,-64 43,-73 53,-74 60,-66 58,-55", 1.2, tone: 0.9)
}

fn head(edit plate: Plate) {
  cheek = coat("54,-30 57,-6 52,18 34,38 6,44", "67,-10 70,16 60,41 35,57 2,63")
  plate.locks(cheek, 13, Lock { width: 11.0, tone: 0.95, bend: 0.1 })
  plate.middle("0,-68 26,-64 48,-49 60,-24 63,2 55,26 34,45 0,53", 0.96)
  plate.cut("-10,-67.5 0,-68 26,-64 48,-49 60,-24 65,-10", 1.6)
  plate.shade("54,-30 59,4 52,28 30,47", 10.0, 0.2)
  plate.fur(coat("1,-30 20,-34 38,-24", "1,-64 30,-59 55,-30"), 100, 5.0, tone: 0.3)
  plate.fur(coat("42,-20 42,6 30,22 24,38", "57,-22 62,8 52,32 28,50"), 100, 5.0, tone: 0.3)
  plate.fur(coat("1,4 7,4", "1,-28 9,-28"), 16, 3.5, tone: 0.3)
}

fn eyes(edit plate: Plate) {
  plate.patch("11,-14 16,-25 27,-25 37,-13 40,1 32,8 21,3", 0.05, edge: 1.0)
  plate.fur(coat("24,-20 28,-10 22,-3", "31,-19 38,2 26,4"), 16, 3.5, tone: 0.6, width: 0.4)
  plate.dots("21,-13", 13.4, tone: 0.75)
  plate.eyes("21,-13", 5.0, pupil_share: 0.66)
}

fn muzzle(edit plate: Plate) {
  plate.shade("11,2 21,16 23,31 13,44 0,47", 6.0, 0.25)
  plate.cut("9,0 15,9 22,20 23,31 18,38", 1.1)
  plate.middle("0,10.5 8,11 13,14.5 10.5,21 4,24.5 0,25.5", 0.04)
  plate.cut("-3,13 2,13 8,13.8", 1.5, tone: 0.85)
  plate.cut("0,22 0,27 0,33", 1.9)
  plate.middle("0,31! 7,34 13,34! 7,39.5 0,41", 0.1)
  plate.cut("0,31 7,34 14,33.5 19,29", 2.1)
  plate.cut("-4,47 4,47 12,44 16,38", 1.1)
  plate.dots("9,28 13,26 16,23.5 13,29.5", 0.9, tone: 0.2)
}
