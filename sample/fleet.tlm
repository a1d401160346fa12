# A small fleet, with some faults left in to be found.
satellites aurora-1 aurora-2 aurora-3 aurora-4
modes nominal eclipse safe

packet power
  field page
    bits 0..1 unsigned

  field battery
    bits 4..15 unsigned
    convert polynomial 0 0.0085
    unit V
    warn below 24
    warn below 22 in eclipse
    warn above 33.6
    critical below 21

  # These two take turns in the same bits.
  field panel_current
    bits 16..25 signed
    sent when page = 0
    convert polynomial 0 0.02
    unit A
    warn above 9.5

  field heater_duty
    bits 16..23 unsigned
    sent when page = 1 2 in eclipse safe

packet thermal
  field tank
    bits 0..9 unsigned
    convert table 0:95 200:48 500:18 \
      800:-12 1023:-55
    unit °C
    warn below 5
    warn above 40
    critical below -5
    critical above 50
