# Disk Wear Predictor
`diskwear` keeps a daily history of each disk's health counters, and lists the disks that are likely
to fail soon.
