// What each cat looks like.
import ../rules/cats { Cat }

pub type Pattern = plain | striped | spotted

pub data Coat {
  fur: Literal,
  // For the outline, and for stripes or spots.
  dark: Literal,
  light: Literal,
  // For the muzzle, the paws and the tip of the tail.
  trim: Literal,
  eyes: Literal,
  // For closed eyes and the name, which have to stand out from the fur.
  ink: Literal,
  pattern: Pattern = :plain,
}

pub fn coat_of(cat: Cat) -> Coat {
  match cat {
    :mango => Coat {
      fur: "#f5953a",
      dark: "#c4611a",
      light: "#ffc27d",
      trim: "#fff0d9",
      eyes: "#9ccc5a",
      ink: "#5a2a08",
      pattern: :striped,
    }
    :soot => Coat {
      fur: "#35323d",
      dark: "#1a181f",
      light: "#625e70",
      trim: "#f4f1ee",
      eyes: "#f7d046",
      ink: "#e6e1ee",
    }
    :tofu => Coat {
      fur: "#fbf5ea",
      dark: "#c2ae96",
      light: "#ffffff",
      trim: "#ecd9c2",
      eyes: "#74bdf0",
      ink: "#5f4d3c",
    }
    :earl => Coat {
      fur: "#8fa3bd",
      dark: "#5c6f8c",
      light: "#c0cee0",
      trim: "#e8eef6",
      eyes: "#f5a93c",
      ink: "#1f2b3e",
      pattern: :striped,
    }
    :cocoa => Coat {
      fur: "#85503a",
      dark: "#522c1e",
      light: "#b37c60",
      trim: "#ecccae",
      eyes: "#8fdcb0",
      ink: "#ffeedd",
      pattern: :spotted,
    }
  }
}
