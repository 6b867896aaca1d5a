// Why what the canvas keeps for its travelers holds of the caller's passages.

part of labelmap

spec fn Passage.has_traveler(self, traveler: Traveler, labels: [Label]) -> Bool {
  opaque

  traveler.width_percent == @width_percent
    and traveler.usable == labels.map(label => @labels.has(label))
}

proof fn travelers_keep_passages<Label: Key + Copy + Owned>(
  map: Enlarged<Label>,
  labels: [Label],
  passages: [Passage<Label>],
  travelers: [Traveler],
  scale: Int,
) {
  require map.regions.size == labels.size,
    every id, region in map.regions { identical(region.label, labels[id]) }
  require travelers.size == passages.size
  require every at, passage in passages { passage.has_traveler(travelers[at], labels) }
  require every traveler in travelers {
    traveler.is_suited_by(map.painted_region_ids, map.region_ids, scale)
  }

  claim every at, passage in passages { map.keeps_passage(passage, scale) } by {
    prove travelers[at].usable == map.regions.map(region => passage.labels.has(region.label))
  }
}
