// Well-known hands, which a calligrapher can start an empty book with.
import ../share/lettering {
  Flourishes, Ink, Sample, SampleName, SampleNumber, Slant, Style, Weight,
}

pub const samples: List<Sample> = [
  hand(1, "Copperplate", :steep, :fine, :modest, :black),
  hand(2, "Foundational", :upright, :medium, :plain, :black),
  hand(3, "Modern brush", :gentle, :bold, :plain, :navy),
  hand(4, "Spencerian", :steep, :fine, :lavish, :gold),
  hand(5, "Garden script", :gentle, :fine, :modest, :sage),
  hand(6, "Chancery", :gentle, :medium, :modest, :walnut),
  hand(7, "Engrosser's", :steep, :medium, :lavish, :burgundy),
  hand(8, "Round hand", :upright, :bold, :modest, :navy),
  hand(9, "Evening script", :steep, :fine, :modest, :navy),
  hand(10, "Ledger hand", :steep, :medium, :plain, :walnut),
  hand(11, "French ronde", :upright, :medium, :lavish, :gold),
  hand(12, "Velvet brush", :gentle, :bold, :modest, :burgundy),
  hand(13, "Monoline", :upright, :fine, :plain, :sage),
  hand(14, "Gilded italic", :gentle, :medium, :modest, :gold),
  hand(15, "Royal script", :steep, :bold, :lavish, :black),
  hand(16, "Midnight italic", :gentle, :medium, :modest, :navy),
]

fn hand(
  number: SampleNumber,
  name: SampleName,
  slant: Slant,
  weight: Weight,
  flourishes: Flourishes,
  ink: Ink,
) -> Sample {
  Sample { number, name, style: Style { slant, weight, flourishes, ink } }
}
