# A transfer line: two steering magnets and a matching quadrupole, then an arc and its mirror image.

drift gap  length=250mm
drift long length=2m
quad  QF   length=500mm k=0.9
quad  QD   length=500mm k=-0.9
bend  B    length=1.5m angle=3deg edge=1.5deg

adjustable kicker H1 length=200mm kick=0mrad limit=2mrad
adjustable kicker H2 length=200mm kick=0mrad limit=2mrad
adjustable quad   QM length=600mm k=0.2

monitor BPM
monitor SCREEN at=3.5m  # This one splits the second long drift.

line cell length=5m (QF gap B gap QD gap B gap)
line arc (4*cell BPM 2*cell)

beamline transfer length=67m (H1 long H2 long QM arc -arc long BPM)
