// Each animal's portrait, and the blends that are made of them.
import ../picture/blend { Layers, Recipe }
import ../picture/drawing { Drawing }
import ../picture/plane { Plane }
import ../picture/raster
import ../rules/animals { Animal }
import ../rules/tuning
import ./eagle
import ./lion
import ./owl
import ./panda
import ./plate { eye_line }
import ./ram
import ./wolf

fn drawing_of(animal: Animal) -> Drawing {
  match animal {
    :eagle => eagle.drawing()
    :lion => lion.drawing()
    :owl => owl.drawing()
    :panda => panda.drawing()
    :wolf => wolf.drawing()
    :ram => ram.drawing()
  }
}

pub fn portrait(animal: Animal, side: Int) -> Plane {
  raster.render(drawing_of(animal).aligned(eye_line), side)
}

// The layers of the blend that has this animal in its lines, and its partner in its blur.
pub fn layers(fine: Animal, side: Int) -> Layers {
  // Every distance that the tuning promises rests on a run's blends having had this cutoff.
  claim before blend.separate(_, _, recipe) { recipe.cutoff == tuning.tested_cutoff }
  claim before blend.separate(lines, blur, recipe) {
    identical(lines, drawing_of(fine))
      and identical(blur, drawing_of(fine.partner()))
      and identical(recipe.anchors, eye_line)
  }

  claim any blend.separate returned separated { identical(result, separated) }

  recipe = Recipe { anchors: eye_line, cutoff: tuning.tested_cutoff, side }
  blend.separate(drawing_of(fine), drawing_of(fine.partner()), recipe) catch _ {
    panic("a creature is blank")
  }
}
