// Lists the models that the old module knows.
import ./legacy { Legacy }

fn main() {
  for name, _ in Legacy.catalog() { Console.print(name) }
}
