// Helpers for tests.
import ./order { File, Name }

// Sorts names that have spaces between them, by the real strverscmp.
pub fn batch(names: Str) -> List<File> {
  order.sort(names.words().map(name => Name(copy name.bytes))) catch _ {
    panic("the real strverscmp is consistent")
  }
}
