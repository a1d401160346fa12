part of setting

proof fn counts_one_group(
  groups: Map<List<Source?>?, List<Satellite>>,
  sources: List<Source?>?,
  satellite: Satellite,
  count: Int,
) {
  require groups.has(sources) or count == 0
  require every key, group in groups {
    group.count_of(satellite) == if key == sources { count } else { 0 }
  }

  claim times_in(groups.values(), satellite) == count
}

proof fn sources_decide<T: Owned>(
  setting: Setting<T>,
  modes: [Mode?],
  one: Satellite,
  other: Satellite,
) {
  claim (setting.own_sources(one, modes) == setting.own_sources(other, modes))
    == setting.is_same_in(modes, one, other)

  prove every mode in modes {
    setting.is_same_for(one, other, mode)
      == (setting.resolve(one, mode)?.source == setting.resolve(other, mode)?.source)
  }
}
