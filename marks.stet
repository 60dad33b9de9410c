// What a form needs to know about the type of a field, for each kind of number.

part of form

// The type of a form's field. Every type has this, so that one which isn't a number can be refused
// by its field's name.
trait Mark reads, builds {
  is_number() -> Bool uses nothing { true }
  float_bits() -> Int? uses nothing { none }
  limits() -> List<Limit> uses nothing { [] }

  // Reads an end of a range. This has to round as `mark` does, or a mark at that end would miss it.
  read_end(number: Str) -> F64? uses nothing { number.to_float() }

  // Ranks number a type's values in order, with no gaps. A whole number is its own rank.
  rank_of(number: Str) -> i128? uses nothing {
    i128.parse(number) catch _ { return none }
  }

  // Takes the ranks of a value and a step.
  is_multiple(rank: i128, step: i128) -> Bool uses nothing { rank % step == 0 }

  // Returns the value that has this rank, or none if the type doesn't allow it.
  at_rank(rank: i128) -> Self? uses nothing

  mark(self) -> F64? uses nothing
}

Int is Mark {
  fn at_rank(rank: i128) -> Int? { Int.of(rank) }
  fn mark(self) -> F64? { F64(self) }
}

i8 is Mark {
  fn at_rank(rank: i128) -> i8? { i8.of(rank) }
  fn mark(self) -> F64? { F64(self) }
}

i16 is Mark {
  fn at_rank(rank: i128) -> i16? { i16.of(rank) }
  fn mark(self) -> F64? { F64(self) }
}

i32 is Mark {
  fn at_rank(rank: i128) -> i32? { i32.of(rank) }
  fn mark(self) -> F64? { F64(self) }
}

i128 is Mark {
  fn at_rank(rank: i128) -> i128? { rank }
  fn mark(self) -> F64? { F64(self) }
}

u8 is Mark {
  fn at_rank(rank: i128) -> u8? { u8.of(rank) }
  fn mark(self) -> F64? { F64(self) }
}

u16 is Mark {
  fn at_rank(rank: i128) -> u16? { u16.of(rank) }
  fn mark(self) -> F64? { F64(self) }
}

u32 is Mark {
  fn at_rank(rank: i128) -> u32? { u32.of(rank) }
  fn mark(self) -> F64? { F64(self) }
}

u64 is Mark {
  fn at_rank(rank: i128) -> u64? { u64.of(rank) }
  fn mark(self) -> F64? { F64(self) }
}

// Size, SafeInt and Ascii are wrappers with ranges of their own, which aren't rating scales. Their
// three lines leave those ranges out, where the line for every wrapper would read them.
Size is Mark {
  fn at_rank(rank: i128) -> Size? { Size.of(try Int.of(rank)) }
  fn mark(self) -> F64? { F64(self) }
}

SafeInt is Mark {
  fn at_rank(rank: i128) -> SafeInt? { SafeInt.of(try Int.of(rank)) }
  fn mark(self) -> F64? { F64(self) }
}

Ascii is Mark {
  fn at_rank(rank: i128) -> Ascii? { Ascii.of(rank) }
  fn mark(self) -> F64? { F64(self) }
}

F32 is Mark {
  fn float_bits() -> Int? { 32 }
  fn read_end(number: Str) -> F64? { F64(try number.to_f32()) }
  fn rank_of(number: Str) -> i128? { i128((try number.to_f32()).ordered_bits()) }

  fn is_multiple(rank: i128, step: i128) -> Bool {
    F32.from_ordered_bits(u32(rank)) % F32.from_ordered_bits(u32(step)) == 0.0
  }

  fn at_rank(rank: i128) -> F32? { F32.from_ordered_bits(try u32.of(rank)) }
  fn mark(self) -> F64? { F64(self) }
}

F64 is Mark {
  fn float_bits() -> Int? { 64 }
  fn rank_of(number: Str) -> i128? { i128((try number.to_float()).ordered_bits()) }

  fn is_multiple(rank: i128, step: i128) -> Bool {
    F64.from_ordered_bits(u64(rank)) % F64.from_ordered_bits(u64(step)) == 0.0
  }

  fn at_rank(rank: i128) -> F64? { F64.from_ordered_bits(try u64.of(rank)) }
  fn mark(self) -> F64? { self }
}

Optional<T: Mark> is Mark {
  fn is_number() -> Bool { T.is_number() }
  fn float_bits() -> Int? { T.float_bits() }
  fn limits() -> List<Limit> { T.limits() }
  fn read_end(number: Str) -> F64? { T.read_end(number) }
  fn rank_of(number: Str) -> i128? { T.rank_of(number) }
  fn is_multiple(rank: i128, step: i128) -> Bool { T.is_multiple(rank, step) }
  fn at_rank(rank: i128) -> Self? { some(some(try T.at_rank(rank))) }
  fn mark(self) -> F64? { (try self).mark() }
}

every Decimal is Mark {
  fn read_end(number: Str) -> F64? { F64(try Self.read(number)) }
  fn rank_of(number: Str) -> i128? { i128((try Self.read(number)).units) }
  fn at_rank(rank: i128) -> Self? { Self.units(try Int.of(rank)) }
  fn mark(self) -> F64? { F64(self) }
}

// A wrapper has exactly one part.
every wrapper of Mark is Mark {
  fn is_number() -> Bool {
    for _<T> in Self { return T.is_number() }
    never
  }

  fn float_bits() -> Int? {
    for _<T> in Self { return T.float_bits() }
    never
  }

  fn limits() -> List<Limit> {
    for _<T> in Self { return T.limits() + limits.of_type(Self.facts.rules) }
    never
  }

  fn read_end(number: Str) -> F64? {
    for _<T> in Self { return T.read_end(number) }
    never
  }

  fn rank_of(number: Str) -> i128? {
    for _<T> in Self { return T.rank_of(number) }
    never
  }

  fn is_multiple(rank: i128, step: i128) -> Bool {
    for _<T> in Self { return T.is_multiple(rank, step) }
    never
  }

  fn at_rank(rank: i128) -> Self? {
    Self { for _<T> => try T.at_rank(rank) } catch _ { return none }
  }

  fn mark(self) -> F64? {
    for part in Self { return self[part].mark() }
    never
  }
}

every other type is Mark {
  fn is_number() -> Bool { false }
  fn at_rank(_rank: i128) -> Self? { none }
  fn mark(self) -> F64? { none }
}
