// The six animals, and the three pairs in which they're blended.
import json { Json }

pub table Animal | title: Str | noun: Str {
  eagle          | "Eagle"    | "an eagle"
  lion           | "Lion"     | "a lion"
  owl            | "Owl"      | "an owl"
  panda          | "Panda"    | "a panda"
  wolf           | "Wolf"     | "a wolf"
  ram            | "Ram"      | "a ram"
}

pub Animal is Json

pub table Pair | title: Str     | first: Animal | second: Animal {
  griffin      | "Griffin"      | :eagle        | :lion
  owlbear      | "Owlbear"      | :owl          | :panda
  woolf        | "Wolf in wool" | :wolf         | :ram
}

pub table Animal.pair(self) -> Pair {
  :eagle or :lion => :griffin
  :owl or :panda  => :owlbear
  :wolf or :ram   => :woolf
}

// The animal that this one is blended with.
pub fn Animal.partner(self) -> Animal {
  pair = @pair()
  if self == pair.first { pair.second } else { pair.first }
}

claim every animal: Animal {
  animal.partner() != animal and animal.partner().partner() == animal
}

// The two animals that are offered as answers are the two that are in the picture.
claim every animal: Animal {
  animal == animal.pair().first or animal == animal.pair().second
}
