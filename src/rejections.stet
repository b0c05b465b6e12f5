// The connections that staff have ruled out, by the names of their source and target series.
import json { Json }

pub type Rejections { pub readonly pairs: Set<(Text, Text)> }
  // Nothing withdraws a rejection.
  claim every method {
    every pair in old @pairs { @pairs.has(pair) }
  }

pub Rejections is Json { is_saved = true }

pub fn Rejections.new() -> Rejections { Rejections { pairs: Set() } }

pub fn Rejections.add(edit self, pair: (Text, Text)) {
  claim @pairs.has(pair)

  @pairs.add(pair)
}
