// Turns a test's generated numbers into a sequence of things to try.
pub type Choices = List<u8> where it.size <= 40

pub fn chosen_from<T: Copy>(options: [T], choices: [u8]) -> List<T> {
  choices.map(choice => options[choice % options.size])
}
