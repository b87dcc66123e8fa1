import ../picture/drawing { Drawing }
import ./plate { Lock, Plate, coat }

pub fn drawing() -> Drawing {
  var plate = Plate(background: 0.42)
  shoulders(edit plate)
  head(edit plate)
  eyes(edit plate)
  beak(edit plate)
  plate.drawing()
}

fn shoulders(edit plate: Plate) {
  lower = coat("84,62 64,80 34,92 0,96", "108,98 82,114 42,122 0,126")
  upper = coat("62,30 56,56 32,74 0,78", "98,66 76,96 40,108 0,112")
  plate.middle("0,30 58,32 84,58 100,92 104,125! 0,125!", 0.15)
  plate.locks(lower, 8, Lock { width: 15.0, tone: 0.22 })
  plate.locks(upper, 10, Lock { width: 14.0, tone: 0.22 })
}

fn head(edit plate: Plate) {
  hackle = Lock { width: 11.0, tone: 0.92, wave: 0.02 }
  plate.locks(coat("54,8 52,38 28,58 0,64", "76,46 64,74 34,90 0,99"), 12, hackle)
  plate.locks(coat("48,-26 46,8 28,38 0,46", "68,14 62,48 34,72 0,83"), 12, hackle)
  plate.middle("0,-74 24,-70 44,-55 54,-30 56,-4 46,26 22,48 0,56", 0.95)
  plate.cut("-8,-73.5 0,-74 24,-70 44,-55 54,-30 59,-2", 1.4)
  plate.locks(coat("42,-34 38,-4 26,24 6,40", "60,-8 54,28 32,56 3,70"), 12, hackle)

  plume = Lock { width: 8.0, tone: 0.96 }
  plate.locks(coat("0,-54 16,-53 32,-44 40,-32", "0,-75 26,-70 48,-53 58,-29"), 10, plume)
  plate.locks(coat("0,-41 12,-42 24,-38 34,-30", "0,-61 18,-60 38,-50 50,-33"), 8, plume)
  plate.fur(coat("1,-19 14,-24 28,-28", "1,-42 18,-43 38,-34"), 55, 6.0)
  plate.fur(coat("32,-8 26,2 20,9", "46,-4 42,8 34,12"), 20, 6.0)
}

fn eyes(edit plate: Plate) {
  plate.shade("8,-4 22,-12 42,-22", 15.0, 0.8)
  plate.patch("9,-7! 21,-18 36,-21! 31,-9 22,-3.5", 0.02)
  plate.eyes("21,-12", 6.0, pupil_share: 0.55)

  // The brow cuts across the top of the eye, which is what makes an eagle glare.
  plate.patch("5,-9! 21,-17 44,-24! 24,-26 8,-18", 0.97)
  plate.cut("4,-7 12,-12 23,-17.5 47,-24", 3.2)
  plate.cut("14,-1 24,0.5 34,-5 39,-14", 0.9)
}

fn beak(edit plate: Plate) {
  plate.shade("28,20 16,40 0,64", 9.0, 0.5)
  plate.middle("0,10 16,10 33,13! 23,25 13,38 0,44", 0.62, edge: 1.2)
  plate.cut("39,15 32,12.5 22,17 10,29", 2.6)
  plate.middle("0,-9 7,-8 13,1 16.5,13 14,29 7.5,45 0,61!", 0.42, edge: 2.0)
  plate.cut("11,1 14.2,13 12,29 6,44 0,56", 1.8, tone: 1.0)
  plate.shade("0,6 0,26 0,48", 4.0, 0.5, tone: 1.0)
  plate.cut("5,11 5.5,26 1.5,47", 0.6)
  plate.cut("9,13 8.5,28 3.5,45", 0.6)
  plate.cut("-2,5 6,6.5 15,11", 1.0)
  plate.patch("4,-2 7,-2 9.5,4 6.5,3", 0.02)
}
