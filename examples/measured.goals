# Positions that were measured in transfer.beam, with both kickers off.
BPM[1] seen=3.3mm weight=3  # The gap is narrow here.
BPM[2] seen=-1.7mm
BPM[3] seen=-0.2mm
