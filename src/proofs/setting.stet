part of setting

proof fn counts_one_group(
  groups: Map<Source?, List<Satellite>>,
  source: Source?,
  satellite: Satellite,
  count: Int,
) {
  require groups.has(source) or count == 0
  require every key, group in groups {
    group.count_of(satellite) == if key == source { count } else { 0 }
  }

  claim times_in(groups.values(), satellite) == count
}
