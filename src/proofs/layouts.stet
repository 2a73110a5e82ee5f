// The terms and lemmas that only the proofs in layouts.stet use.
part of layouts
