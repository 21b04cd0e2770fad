// Eight Arms, Eight Opinions: a game of wishes and bickering, played a line at a time.
import ./arms { Arm }

fn main() -> u8 {
  for arm in Arm.all { Console.print("{arm.label} {arm.nature}.") }
  0
}
