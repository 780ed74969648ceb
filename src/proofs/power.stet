// Lemmas for the claims in power.stet.
part of power

proof fn defrost_is_in_a_spell(meter: Meter, spells: [Span], first: Int, end: Int) {
  require are_spells(meter, spells, meter.log.readings.size - 1), meter.is_defrost(first, end)
  claim any spell in spells {
    spell.first <= first and end <= spell.end and meter.is_defrost(spell.first, spell.end)
  }

  times_rise(meter.log)
  prove covers(spells, first) and covers(spells, end - 1)
  if spells.find_where(spell => spell.holds(first)) is some(at) {
    if at + 1 < spells.size {
      prove meter.is_heater_off(spells[at].end, spells[at + 1].first)
      prove end <= spells[at + 1].first
    }

    prove end <= spells[at].end
    prove meter.is_defrost(spells[at].first, spells[at].end)
  }
}

proof fn brief_pause_joins(meter: Meter, spell: Span, surge: Span) {
  require meter.is_heating(spell.first, spell.end), meter.is_heating(surge.first, surge.end)
  require spell.end <= surge.first,
    meter.log.elapsed(spell.end, surge.first) < meter.signature.min_rest
  claim meter.is_heating(spell.first, surge.end)

  times_rise(meter.log)
}
