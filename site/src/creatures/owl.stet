import ../picture/drawing { Drawing }
import ./plate { Lock, Plate, coat }

pub fn drawing() -> Drawing {
  var plate = Plate(background: 0.74)
  breast(edit plate)
  crown(edit plate)
  discs(edit plate)
  eyes_and_beak(edit plate)
  plate.drawing()
}

fn breast(edit plate: Plate) {
  feather = Lock { width: 12.0, tone: 0.55, bend: 0.0 }
  wing = Lock { width: 15.0, tone: 0.24 }
  plate.middle("0,0 56,4 70,40 76,80 72,125! 0,125!", 0.25)
  plate.locks(coat("58,80 30,88 0,90", "60,106 30,114 0,116"), 6, feather)
  plate.locks(coat("58,62 30,72 0,75", "60,88 30,97 0,100"), 5, feather)
  plate.locks(coat("56,44 30,56 0,60", "60,70 30,81 0,85"), 6, feather)
  plate.locks(coat("54,24 30,40 0,44", "60,52 30,65 0,69"), 5, feather)
  plate.locks(coat("72,58 58,66", "80,112 54,116"), 2, wing)
  plate.locks(coat("68,36 56,44", "84,84 54,90"), 2, wing)
  plate.locks(coat("58,10 50,26", "80,56 56,64"), 2, wing)
  plate.locks(coat("52,2 38,22 16,30 0,32", "66,24 48,44 20,52 0,54"), 9, Lock {
    width: 10.0,
    tone: 0.3,
  })
}

fn crown(edit plate: Plate) {
  plume = Lock { width: 8.0, tone: 0.22, bend: 0.0 }
  plate.middle("0,-62 28,-60 52,-46 63,-16 58,14 34,34 0,38", 0.2, edge: 1.2)
  plate.locks(coat("0,-50 20,-50 38,-44", "0,-66 24,-65 46,-56"), 6, plume)
  plate.locks(coat("0,-39 12,-42 26,-42", "0,-55 15,-56 32,-55"), 4, plume)
  plate.locks(coat("0,-26 6,-31 14,-36", "0,-44 8,-46 18,-49"), 2, plume)
  plate.locks(coat("24,-42 36,-38 46,-32", "56,-92 67,-82 68,-58"), 5, Lock {
    width: 11.0,
    tone: 0.16,
    bend: -0.08,
  })
}

fn discs(edit plate: Plate) {
  rim = "3,-18 14,-34 34,-41 52,-28 56,-4 46,18 24,28 3,20"
  plate.patch(rim, 0.9, edge: 3.6)
  plate.shade("18,-34 34,-36 48,-26 52,-4 43,15 26,24", 6.0, 0.3)
  plate.ribs(coat("12,-16 18,-23 27,-24 34,-17 35,-7 30,1 22,3 13,0", rim), 46, 0.55, bend: 0.04)
  plate.cut("53,-30 59.5,-4 49,21 25,32 4,26", 1.6, tone: 1.0)
}

fn eyes_and_beak(edit plate: Plate) {
  plate.dots("22,-12", 30.0, tone: 0.04)
  plate.eyes("22,-12", 11.5, pupil_share: 0.66)
  plate.patch("1,-10! 10,-23 26,-31 50,-48! 28,-39 9,-30", 0.98, edge: 1.0)
  plate.cut("3,-9 12,-21 27,-29 44,-40", 2.6)
  plate.locks(coat("3,-8 4,0 3,8", "16,6 17,16 9,24"), 4, Lock { width: 5.0, tone: 0.96 })
  plate.middle("0,-7 5,-2 6.5,7 4,17 0,26!", 0.08, edge: 1.0)
  plate.cut("1.5,-3 2.5,6 0.8,18", 1.1, tone: 0.9)
}
