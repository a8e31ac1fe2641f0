# Energies are in femtojoules.
core        30000   # each cycle, apart from the four units

# unit      leak per cycle   cycles to wake   energy of a sleep and wake
multiplier  2500             6                90000
divider     1800             10               120000
vector      6000             16               600000
checksum    900              4                40000
