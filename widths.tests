import ./limits { Origin }

// Here speed and match are the record's F32s.
fn is_uncertain_for(is_f32: Bool, number: Str, origin: Origin) -> Bool {
  is_uncertain(End { number, is_open: false, origin }, is_f32, ["speed", "match"])
}

test is_uncertain_for {
  false, "1.1", :literal([])                 => false
  false, "1.1", :constant                    => true
  true, "1.1", :constant                     => true
  true, "0.5", :constant                     => false
  false, "1.1", :distant_literal             => true
  false, "10.0", :distant_literal            => false
  true, "1.1", :literal(["1.0"])             => false
  true, "1.1", :literal(["speed", "@match"]) => false
  true, "1.1", :literal(["speed", "vision"]) => true
  false, "1.1", :literal(["vision"])         => false
}
