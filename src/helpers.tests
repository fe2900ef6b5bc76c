import ./garments { Color, Garment, Kind, Outfit, Trim }

pub fn outfit(color: Color, kinds: [Kind], trim: Trim = :plain) -> Outfit {
  Outfit.of(kinds.map(kind => Garment { kind, color, trim }))
}
