// One pairing: the sentences of the left text and of the right that should say the same thing.

pub type Side = left | right

pub fn Side.other(self) -> Side {
  if self is :left { :right } else { :left }
}

// `space` is the spacing before the sentence in its file.
pub data Sentence { space: Text, text: Text }

pub type Pairing { pub readonly left: List<Sentence>, pub readonly right: List<Sentence> }
  // One side may be empty, but not both.
  claim @left.size + @right.size > 0

pub fn Pairing.of(left: [Sentence], right: [Sentence]) -> Pairing {
  require left.size + right.size > 0
  claim result.left == left and result.right == right

  Pairing { left, right }
}

pub fn Pairing.on(self, side: Side) -> [Sentence] {
  if side is :left { @left } else { @right }
}
