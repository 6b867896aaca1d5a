// What the claims on `enlarge` mean. These speak only of its arguments and its result.

part of labelmap

// The areas that are reported are the true counts of cells, and each is in its label's range.
// `growth` is how many fine cells there are for each painted one.
pub spec fn Enlarged.keeps_areas<Label: Key + Copy + Owned>(
  self,
  options: Options<Label>,
  growth: Int,
) -> Bool {
  every id, region in @regions {
    region.area == area_of(@region_ids, id)
      and region.painted_area == area_of(@painted_region_ids, id)
      and is_within(
        options.area_by_label.get(region.label) else options.area,
        region.area,
        region.painted_area * growth,
      )
  }
}
