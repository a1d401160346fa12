override power.battery for aurora-2 aurora-3
  convert polynomial 0 0.008

override power.heater_duty for aurora-4
  sent when page = 0..2 in eclipse safe

override thermal.tank for aurora-1
  convert polynomial 96 -0.26 1.4e-4

override thermal.tank for aurora-3
  warn below 45 in safe

override thermal.tank for aurora-4
  warn above 55 in safe
