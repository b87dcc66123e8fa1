// The pictures of the creatures, which are made once, as the page opens.
import worker
import ./press { Prints }
import ./rules/animals { Animal }

pub var prints = Map<Animal, Prints>()

task engrave {
  for animal in Animal.all {
    // If the worker can't be loaded, it's better to hold up the page than to show nothing.
    made = await worker.run(() => press.prints_of(animal)) else press.prints_of(animal)
    @prints[animal] = made
  }
}
