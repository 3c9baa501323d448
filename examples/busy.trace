# Two tasks take turns of 125 ticks, and spend most of each in poll.
0 switch sensor
2 enter poll
122 exit poll
125 switch radio
127 enter poll
247 exit poll
250 switch sensor
252 enter poll
372 exit poll
375 switch radio
377 enter poll
497 exit poll
500 switch sensor
502 enter poll
622 exit poll
625 switch radio
627 enter poll
747 exit poll
750 switch sensor
752 enter poll
872 exit poll
875 switch radio
877 enter poll
997 exit poll
1000 switch sensor
1002 enter poll
1122 exit poll
1125 switch radio
1127 enter poll
1247 exit poll
1250 switch sensor
1252 enter poll
1372 exit poll
1375 switch radio
1377 enter poll
1497 exit poll
1500 switch sensor
1502 enter poll
1622 exit poll
1625 switch radio
1627 enter poll
1747 exit poll
1750 switch sensor
1752 enter poll
1872 exit poll
1875 switch radio
1877 enter poll
1997 exit poll
2000 switch idle
