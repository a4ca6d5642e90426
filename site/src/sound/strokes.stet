// The two birds.

pub table Bird | label: Str {
  woodpecker   | "The woodpecker, on the left tree"
  you          | "Your bird, on the right tree"
}
